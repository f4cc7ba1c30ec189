test "one page's stretch is exactly what it gets with the rest" (gaps: List<u8>, overlap: u8) {
  var joins = Joins { places: [], overlap: F64(overlap) * 0.3 }, join = F64(overlap) * 0.15
  for gap in gaps {
    join += F64(gap) * 0.7
    joins.places.push(join)
  }

  for page, stretch in joins.stretches(join + 100.0) {
    (from, to) = (joins.places.get(page - 1), joins.places.get(page))
    expect stretch_between(from, to, joins.overlap, join + 100.0) == stretch
  }
}
