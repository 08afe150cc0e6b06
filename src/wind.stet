// A wind arrow, in whole numbers of its grid's last decimal place.

// Nine digits keep every cross product inside 64 bits.
pub const max_component = 999_999_999

pub type Component = i32 where -max_component <= it <= max_component

// u blows toward the east, and v toward the north.
pub data Wind { u: Component, v: Component }

// Positive if b points to the left of a, negative if to the right, and 0 if they're in line.
pub fn cross(a: Wind, b: Wind) -> Int { Int(a.u) * Int(b.v) - Int(a.v) * Int(b.u) }

// The larger of the changes in the two components.
pub fn distance(a: Wind, b: Wind) -> Int {
  claim -result <= a.u - b.u <= result, -result <= a.v - b.v <= result
  claim result == (a.u - b.u).abs() or result == (a.v - b.v).abs()

  max((Int(a.u) - Int(b.u)).abs(), (Int(a.v) - Int(b.v)).abs())
}
