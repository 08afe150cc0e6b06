part of calm

// Where the sign tests don't rule a calm point out, this gives the weights of one.
proof fn signs_find_a_calm_point(a: Wind, b: Wind, c: Wind) {
  claim if not blow_one_way(a, b, c)
      and not have_mixed_signs(cross(a, b), cross(b, c), cross(c, a)) {
    any x: Int, y: Int, z: Int { cancel_out(a, b, c, x, y, z) }
  }

  if blow_one_way(a, b, c) or have_mixed_signs(cross(a, b), cross(b, c), cross(c, a)) { return }
  if cross(a, b) > 0 or cross(b, c) > 0 or cross(c, a) > 0 {
    found(a, b, c, cross(b, c), cross(c, a), cross(a, b))
  } else if cross(a, b) < 0 or cross(b, c) < 0 or cross(c, a) < 0 {
    found(a, b, c, -cross(b, c), -cross(c, a), -cross(a, b))
  } else if length(a) == 0 {
    found(a, b, c, 1, 0, 0)
  } else if are_opposed(a, b) {
    found(a, b, c, length(b), length(a), 0)
  } else {
    found(a, b, c, length(c), 0, length(a))
  }
}

proof fn found(a: Wind, b: Wind, c: Wind, x: Int, y: Int, z: Int) {
  require cancel_out(a, b, c, x, y, z), x < 1 << 62, y < 1 << 62, z < 1 << 62
  claim any i: Int, j: Int, k: Int { cancel_out(a, b, c, i, j, k) }
}

spec fn length(a: Wind) -> Int { Int(a.u).abs() + Int(a.v).abs() }

spec fn are_opposed(a: Wind, b: Wind) -> Bool {
  cross(a, b) == 0 and a.u * b.u <= 0 and a.v * b.v <= 0
}

proof fn signs_miss_no_calm_point(a: Wind, b: Wind, c: Wind) {
  claim every x: Int, y: Int, z: Int {
    if cancel_out(a, b, c, x, y, z) {
      not blow_one_way(a, b, c) and not have_mixed_signs(cross(a, b), cross(b, c), cross(c, a))
    }
  } by {
    weights_follow_the_products(a, b, c, x, y, z)
  }
}

proof fn weights_follow_the_products(a: Wind, b: Wind, c: Wind, x: Int, y: Int, z: Int) {
  require cancel_out(a, b, c, x, y, z)
  claim not blow_one_way(a, b, c), not have_mixed_signs(cross(a, b), cross(b, c), cross(c, a))

  prove x * cross(c, a) == y * cross(b, c)
  prove y * cross(a, b) == z * cross(c, a)
  prove z * cross(b, c) == x * cross(a, b)
}
