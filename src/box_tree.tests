import ./geometry { direction_of, point }
import ./route { Route }

test "the tree finds what a plain scan does" (rest: List<(i8, i8)>, x: i8, y: i8, reach: u8) {
  route = Route.new([point(0.0, 0.0)] + rest.map(pair => point(F64(pair.0), F64(pair.1))))
  area = Bounds.at(point(F64(x), F64(y))).padded(F64(reach))
  var expected = List<Int>()
  for index in 0..route.points.size - 1 {
    box = Bounds.at(route.points[index]).including(route.points[index + 1])
    if box.meets(area) { expected.push(index) }
  }

  upright = TurnedBox.around([area.center()], direction_of(0.0), F64(reach))
  expect BoxTree.new(route.segment_boxes()).near(upright).list() == expected
}
