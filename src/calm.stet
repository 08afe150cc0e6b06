// The exact sign tests that say whether a triangle has a calm point.
//
// The wind inside a triangle is a weighted average of the winds at its corners. It's calm where
// each corner's weight is in proportion to the cross product of the other two winds. That place is
// in the triangle unless one of those products is positive and another is negative.
import ./wind { Wind, cross }

part proofs/calm

// Whether some place in the triangle, or on its border, has no wind at all.
pub fn has_calm_point(a: Wind, b: Wind, c: Wind) -> Bool {
  // This is what a calm point is, with no cross products.
  claim result == any x: Int, y: Int, z: Int { cancel_out(a, b, c, x, y, z) }

  proof signs_find_a_calm_point(a, b, c)
  proof signs_miss_no_calm_point(a, b, c)
  not blow_one_way(a, b, c) and not have_mixed_signs(cross(a, b), cross(b, c), cross(c, a))
}

// Whether x, y and z are weights that average the three winds to nothing.
spec fn cancel_out(a: Wind, b: Wind, c: Wind, x: Int, y: Int, z: Int) -> Bool {
  x >= 0
    and y >= 0
    and z >= 0
    and x + y + z > 0
    and x * a.u + y * b.u + z * c.u == 0
    and x * a.v + y * b.v + z * c.v == 0
}

// This settles most triangles with no multiplying. It also settles a steady wind, whose cross
// products are all 0.
fn blow_one_way(a: Wind, b: Wind, c: Wind) -> Bool {
  have_one_sign(a.u, b.u, c.u) or have_one_sign(a.v, b.v, c.v)
}

pub fn have_one_sign(x: Int, y: Int, z: Int) -> Bool {
  (x > 0 and y > 0 and z > 0) or (x < 0 and y < 0 and z < 0)
}

fn have_mixed_signs(x: Int, y: Int, z: Int) -> Bool {
  (x > 0 or y > 0 or z > 0) and (x < 0 or y < 0 or z < 0)
}
