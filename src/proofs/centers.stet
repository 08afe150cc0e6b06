part of centers

// How fast the wind blows outward, or around, is a quadratic form in the offset.
spec fn form(a: Int, b: Int, c: Int, x: Int, y: Int) -> Int {
  opaque
  a * x * x + b * x * y + c * y * y
}

proof fn completes_the_square(a: Int, b: Int, c: Int, x: Int, y: Int) {
  claim 4 * a * form(a, b, c, x, y)
    == (2 * a * x + b * y) * (2 * a * x + b * y) + (4 * a * c - b * b) * (y * y)
}

proof fn is_always_positive(a: Int, b: Int, c: Int, x: Int, y: Int) {
  require a > 0, b * b < 4 * a * c, x != 0 or y != 0
  claim form(a, b, c, x, y) > 0

  completes_the_square(a, b, c, x, y)
  square_is_positive(2 * a * x + b * y)
}

proof fn square_is_positive(x: Int) { claim x * x >= Int(x != 0) }

// An offset at which the form is as far below 0 as its discriminant allows.
spec fn low_point(a: Int, b: Int, c: Int) -> (Int, Int) {
  claim result.0 != 0 or result.1 != 0
  claim result.0.abs() <= b.abs() + c.abs() + 1, result.1.abs() <= 2 * a.abs() + 1
  claim if a <= 0 or b * b >= 4 * a * c { form(a, b, c, result.0, result.1) <= 0 }
  claim if b * b > 4 * a * c { form(a, b, c, result.0, result.1) < 0 }

  if a > 0 { return (-b, 2 * a) }
  if a < 0 or b == 0 { return (1, 0) }
  (if b > 0 { -c.abs() - 1 } else { c.abs() + 1 }, 1)
}

// The Jacobian, as du/deast, du/dnorth, dv/deast and dv/dnorth.
spec fn jacobian(corners: Corners, half: Half) -> (Int, Int, Int, Int) {
  (a, c) = corners.wind_at(half, 1, 0)
  (b, d) = corners.wind_at(half, 0, 1)
  (a, b, c, d)
}

proof fn flows_are_forms(corners: Corners, half: Half, way: Int, x: Int, y: Int) {
  j = jacobian(corners, half)
  (a, b, c, d) = (j.0, j.1, j.2, j.3)

  require way == 1 or way == -1

  claim way * corners.outward(half, x, y) == form(way * a, way * (b + c), way * d, x, y)
  claim way * corners.around(half, x, y) == form(way * c, way * (d - a), -way * b, x, y)
}

proof fn saddles_approach_and_depart(corners: Corners, half: Half) {
  j = jacobian(corners, half)
  (a, b, c, d) = (j.0, j.1, j.2, j.3)
  claim if a * d < b * c { corners.approaches(half) and corners.departs(half) }

  if a * d >= b * c { return }
  inward = low_point(a, b + c, d)
  outward = low_point(-a, -(b + c), -d)
  flows_are_forms(corners, half, 1, inward.0, inward.1)
  flows_are_forms(corners, half, -1, outward.0, outward.1)
}

proof fn swirls_pass_on_one_side(corners: Corners, half: Half) {
  j = jacobian(corners, half)
  (a, b, c, d) = (j.0, j.1, j.2, j.3)
  swirls = (d - a) * (d - a) + 4 * b * c < 0
  claim corners.always_passes(half, 1) == (swirls and c > 0)
  claim corners.always_passes(half, -1) == (swirls and c < 0)
  claim if swirls { c != 0 and (c > 0) == (c > b) and a * d > b * c }

  passes_one_way(corners, half, 1)

  // Clockwise is the same argument, with the signs turned over.
  passes_one_way(corners, half, -1)
}

proof fn passes_one_way(corners: Corners, half: Half, way: Int) {
  j = jacobian(corners, half)
  (a, b, c, d) = (j.0, j.1, j.2, j.3)
  is_definite = way * c > 0 and (d - a) * (d - a) + 4 * b * c < 0

  require way == 1 or way == -1

  claim corners.always_passes(half, way) == is_definite

  (p, q, r) = (way * c, way * (d - a), -way * b)
  if is_definite {
    prove every x: Int, y: Int {
      if x != 0 or y != 0 { way * corners.around(half, x, y) > 0 }
    } by {
      is_always_positive(p, q, r, x, y)
    }
  } else {
    (x, y) = low_point(p, q, r)
    flows_are_forms(corners, half, way, x, y)
  }
}
