// What a grid has at one place: a wind, or a gap where the wind is missing.
import ./wind { Wind, max_component }

// A gap has this for both components. A `Wind?` would say the same, but it takes nine bytes, and
// loops over those can't use vectors.
pub const missing = max_component + 1

type Part = i32 where -max_component <= it <= missing

pub data Sample { u: Part, v: Part } where (u == missing) == (v == missing)

pub inline fn Sample.of(wind: Wind) -> Sample {
  claim result.wind() == wind

  Sample { u: wind.u, v: wind.v }
}

pub inline fn Sample.gap() -> Sample {
  claim result.is_gap()

  Sample { u: missing, v: missing }
}

pub inline fn Sample.is_gap(self) -> Bool { @u == missing }

pub inline fn Sample.wind(self) -> Wind? {
  if @is_gap() { none } else { Wind { u: @u, v: @v } }
}

// Whether this is a wind with `value` for either component.
pub inline fn Sample.has(self, value: Int?) -> Bool {
  value is some(number) and not @is_gap() and (@u == number or @v == number)
}

// The larger of the changes in the two components. It's only meant for two winds, or two gaps.
pub inline fn Sample.distance(self, other: Sample) -> Int {
  claim if @wind() is some(a) and other.wind() is some(b) { result == wind.distance(a, b) }
  claim if @is_gap() and other.is_gap() { result == 0 }

  max((Int(@u) - Int(other.u)).abs(), (Int(@v) - Int(other.v)).abs())
}
