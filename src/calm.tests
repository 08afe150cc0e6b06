import ./helpers { arrow }

test "winds that surround a calm point, and winds that don't" {
  expect has_calm_point(arrow(2, 0), arrow(-1, 1), arrow(-1, -1))
  expect not has_calm_point(arrow(2, 0), arrow(-1, 1), arrow(0, 1))
  expect not has_calm_point(arrow(5, -1), arrow(-1, 5), arrow(3, 3))
}

test "a calm point on an edge or a corner counts" {
  expect has_calm_point(arrow(2, 1), arrow(-4, -2), arrow(0, 7))
  expect has_calm_point(arrow(0, 0), arrow(1, 2), arrow(2, 1))
}

test "winds in one line are calm somewhere only if they oppose or stop" {
  expect not has_calm_point(arrow(3, 0), arrow(3, 0), arrow(3, 0))
  expect not has_calm_point(arrow(1, -2), arrow(2, -4), arrow(3, -6))
  expect has_calm_point(arrow(1, -2), arrow(2, -4), arrow(-3, 6))
  expect has_calm_point(arrow(0, 0), arrow(0, 0), arrow(0, 0))
}

// In floats, the two halves of the first cross product round to the same number.
test "the largest winds are told apart by their last digit" {
  a = arrow(999_999_999, 999_999_998)
  b = arrow(-999_999_998, -999_999_997)
  expect cross(a, b) == 1
  expect has_calm_point(a, b, arrow(1, -1))
  expect not has_calm_point(a, b, arrow(-1, 1))
}
