import ./helpers { Breeze, arrow }

test "a steady wind may slow until just before it stops" {
  expect leeway(arrow(10, 0), arrow(10, 0), arrow(10, 0)) == 9
  expect leeway(arrow(1, -30), arrow(-1, -2), arrow(0, -1)) == 29
}

test "a wind may turn until just before it opposes a neighbor" {
  // No component has one sign. A move of 6 would reach (4, -4), which is opposite (-2, 2).
  expect leeway(arrow(10, 2), arrow(-2, 2), arrow(-2, 2)) == 5
  expect leeway(arrow(20, -8), arrow(-2, 2), arrow(1, 5)) == 5
  expect has_calm_point(arrow(14, -14), arrow(-2, 2), arrow(1, 5))
}

test "the corners of a calm point can't move, even if it's borderline" {
  expect leeway(arrow(200, 0), arrow(-100, 100), arrow(-100, -100)) == 0
  expect leeway(arrow(200, 100), arrow(-400, -200), arrow(0, 700)) == 0
  expect leeway(arrow(500, 500), arrow(0, 0), arrow(500, 400)) == 0
}

// The claims would also hold of a leeway that was always 0.
test "the leeway is as large as it can be" (a: Breeze, b: Breeze, c: Breeze) {
  // A component of 0 has no sign to keep, and can make the leeway smaller than it need be.
  if [b.u, b.v, c.u, c.v].has(0) { return }

  // The moves are tried in twelfths of a unit, so that they can land on any line through b or c.
  reach = 12 * (leeway(a.wind(), b.wind(), c.wind()) + 1)
  var is_stopped = has_calm_point(a.wind(), b.wind(), c.wind())
  for along in -reach..=reach {
    for (du, dv) in [(along, reach), (along, -reach), (reach, along), (-reach, along)] {
      if has_calm_point(arrow(12 * a.u + du, 12 * a.v + dv), b.wind(), c.wind()) {
        is_stopped = true
      }
    }
  }

  expect is_stopped
}
