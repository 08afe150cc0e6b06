// How far a wind may move before one of its triangles could gain or lose a calm point.
import ./calm { has_calm_point, have_one_sign }
import ./wind { Component, Wind, cross, distance }

// Returns how far each component of `a` may move, while the triangle's other corners stay as they
// are. Several sign tests may each rule out a calm point, and only one of them has to keep its
// answer.
pub fn leeway(a: Wind, b: Wind, c: Wind) -> Int {
  claim result >= 0

  // The corners of a calm point can't move, so its place and its type can't change.
  claim if has_calm_point(a, b, c) { result == 0 }

  // No move within the leeway makes a new calm point.
  claim every moved: Wind {
    if distance(moved, a) <= result { has_calm_point(moved, b, c) == has_calm_point(a, b, c) }
  }

  // Nor does a side cross a calm as its end moves.
  claim every moved: Wind {
    if b == c and 0 < distance(moved, a) <= result { not has_calm_point(a, moved, b) }
  }

  ab = cross(a, b)
  bc = cross(b, c)
  ca = cross(c, a)
  room_b = room_to_turn(a, b)
  room_c = room_to_turn(a, c)

  var room = max(room_to_slow(a.u, b.u, c.u), room_to_slow(a.v, b.v, c.v))
  if are_opposite(ab, bc) { room = max(room, room_b) }
  if are_opposite(ca, bc) { room = max(room, room_c) }
  if are_opposite(ab, ca) { room = max(room, min(room_b, room_c)) }
  room
}

// How far `a` may move while all three components keep one sign.
fn room_to_slow(a: Component, b: Component, c: Component) -> Int {
  if have_one_sign(a, b, c) { Int(a).abs() - 1 } else { 0 }
}

// How far `a` may move while its cross product with `other` keeps its sign. A move of 1 in each
// component changes the product by at most the sum of other's components.
fn room_to_turn(a: Wind, other: Wind) -> Int {
  claim result >= 0
  claim every moved: Wind {
    if distance(moved, a) <= result { cross(moved, other).sign() == cross(a, other).sign() }
  }

  product = cross(a, other)
  if product == 0 { return 0 }
  (product.abs() - 1) / (Int(other.u).abs() + Int(other.v).abs())
}

fn are_opposite(x: Int, y: Int) -> Bool { (x > 0 and y < 0) or (x < 0 and y > 0) }
