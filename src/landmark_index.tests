import random

import ./geometry { point }

test "the index finds every landmark whose clearance meets an area, once and in order" (seed: u64) {
  var rng = random.new(seed)
  landmarks = List.filled_by(rng.below(700), _ => {
    unit = if rng.below(50) == 0 { 1e306 } else { 1.0 }
    at = point(F64(rng.below(200) - 100), F64(rng.below(200) - 100)) * unit
    Landmark { at, clearance: F64(rng.below(if rng.below(50) == 0 { 150 } else { 4 })) * unit }
  })

  area = Bounds.at(point(F64(rng.below(100)), F64(-rng.below(100)))).padded(F64(rng.below(30)))
  var expected = List<Entry>()
  for index, landmark in landmarks {
    if reaches(landmark, area) { expected.push(Entry { index, landmark }) }
  }

  found = LandmarkIndex.new(landmarks, 2.0).near(area)
  expect found.filter(entry => reaches(entry.landmark, area)) == expected
}

fn reaches(landmark: Landmark, area: Bounds) -> Bool {
  Bounds.at(landmark.at).padded(landmark.clearance).meets(area)
}

test "the index finds few distant landmarks, in any direction and in any order" {
  step = each(point(12.0, 0.0), point(0.0, -12.0), point(-9.0, 8.0))
  var landmarks = List.filled_by(5000, at => Landmark { at: step * F64(at), clearance: 2.0 })
  var rng = random.new(1)
  rng.shuffle(edit landmarks)
  index = LandmarkIndex.new(landmarks, 20.0)

  // The order can jump at each of the 12 doublings from a cell to the line's length, and a run that
  // spans a jump has a long box.
  expect landmarks.all(landmark => 1 <= index.near(Bounds.at(landmark.at)).size <= 12 * branching)
}
