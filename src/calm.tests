fn at(u: Int, v: Int) -> Wind { Wind { u: i32(u), v: i32(v) } }

test "winds that surround a calm point, and winds that don't" {
  expect has_calm_point(at(2, 0), at(-1, 1), at(-1, -1))
  expect not has_calm_point(at(2, 0), at(-1, 1), at(0, 1))
  expect not has_calm_point(at(5, -1), at(-1, 5), at(3, 3))
}

test "a calm point on an edge or a corner counts" {
  expect has_calm_point(at(2, 1), at(-4, -2), at(0, 7))
  expect has_calm_point(at(0, 0), at(1, 2), at(2, 1))
}

test "winds in one line are calm somewhere only if they oppose or stop" {
  expect not has_calm_point(at(3, 0), at(3, 0), at(3, 0))
  expect not has_calm_point(at(1, -2), at(2, -4), at(3, -6))
  expect has_calm_point(at(1, -2), at(2, -4), at(-3, 6))
  expect has_calm_point(at(0, 0), at(0, 0), at(0, 0))
}

// In floats, the two halves of the first cross product round to the same number.
test "the largest winds are told apart by their last digit" {
  a = at(999_999_999, 999_999_998)
  b = at(-999_999_998, -999_999_997)
  expect cross(a, b) == 1
  expect has_calm_point(a, b, at(1, -1))
  expect not has_calm_point(a, b, at(-1, 1))
}
