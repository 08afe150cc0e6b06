// The step sizes that winds are rounded to. Level 0 has the widest step that meets the error limit.
// Each level halves it, until it's 1, which holds any wind exactly.
import ./wind { max_component }

pub type MaxError = Int where 0 <= it <= max_component

// Even the largest limit has a step of 1 by this level.
pub const finest_level = 30
pub const level_count = finest_level + 1

pub type Level = Int where 0 <= it <= finest_level

pub type Step = Int where 1 <= it <= 2 * max_component + 1

pub fn step_at(level: Level, max_error: MaxError) -> Step { 2 * (max_error >> level) + 1 }

// Returns the number of steps that comes closest to `value`. Steps are odd, so there are no ties.
pub inline fn nearest_count(value: i32, step: Step) -> Int {
  claim result.abs() <= Int(value).abs()
  claim never panics

  // A 32-bit division is quicker than a 64-bit one.
  count = Int(u32(Int(value).abs() + step / 2) / u32(step))
  if value < 0 { -count } else { count }
}
