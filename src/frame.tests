import ./geometry { distance_between }

fn frame_turned(rotation: F64) -> Frame {
  size = Dimensions { width: 20.0, height: 10.0 }
  Frame { center: point(1000.0, 500.0), rotation, size, scale: 5.0 }
}

test "a page that's turned a quarter has north on its right" {
  frame = frame_turned(90.0)
  expect frame.to_paper(point(1000.0, 550.0)) == point(20.0, 5.0)
  expect frame.corners()
    == [point(1025.0, 450.0), point(1025.0, 550.0), point(975.0, 550.0), point(975.0, 450.0)]
}

test "any rotation keeps the scale, and can be undone" (degrees: i16, x: i8, y: i8) {
  frame = frame_turned(F64(degrees) / 7.0)
  paper = point(F64(x), F64(y))
  ground = frame.to_ground(paper)
  expect distance_between(frame.to_paper(ground), paper) < 1e-9
  expect distance_between(ground, frame.corners()[0]).is_near(paper.length() * 5.0, 1e-9)
}
