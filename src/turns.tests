import ./geometry { point }

const east = point(1.0, 0.0)
const north = point(0.0, 1.0)

test "every page can choose among the rotations" {
  turns = Turns.among([0.0, 90.0])
  expect turns.axes_of(each(0, 7)).sorted_by(axis => axis.y) == [east, north]
}

test "a page that was given a rotation has no other" {
  turns = Turns.one_each([east, north])
  expect turns.axes_of(0) == [east] and turns.axes_of(1) == [north]
}
