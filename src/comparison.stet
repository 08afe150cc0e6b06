// Compares the calm points of two grids, triangle by triangle.
import parallel
import ./centers { Corners, Half, Kind, Triangle }
import ./grid { Grid }
import ./wind { Wind, distance }

// What became of a triangle that has a calm point in either grid.
pub table Outcome | title: Str {
  kept            | "kept exactly"
  disturbed       | "disturbed"  // It has the same type, but a corner's wind has changed.
  changed         | "changed in type"
  created         | "created"
  erased          | "erased"
}

pub data Comparison {
  // Each count is at the position of its Kind or Outcome.
  kinds_before: [Int; Kind.all.size] = [0; Kind.all.size],
  kinds_after: [Int; Kind.all.size] = [0; Kind.all.size],
  outcomes: [Int; Outcome.all.size] = [0; Outcome.all.size],
  largest_error: Int = 0,

  // Every triangle that was counted, in order. Flat calms that were kept are left out, since a calm
  // sea may have millions.
  triangles: List<Triangle> = [],
}

pub fn Comparison.keeps_every_center(self) -> Bool {
  Outcome.all.all(outcome => outcome is :kept or @outcomes[Int(outcome)] == 0)
}

const parallel_parts = 64

pub fn compare(before: Grid, after: Grid) -> Comparison {
  require before.width == after.width, before.height == after.height

  parallel.fold(
    before.height,
    parallel_parts,
    Comparison {},
    (edit found, y) => found.add_row(before, after, y),
    (edit found, take later) => found.join(later),
  )
}

// Adds a row of winds, and the cells just south of it.
fn Comparison.add_row(edit self, before: Grid, after: Grid, y: Int) {
  @largest_error = max(@largest_error, largest_distance(before.row(y), after.row(y)))
  if y + 1 == before.height { return }

  signs = shared_signs(before.row(y), before.row(y + 1), after.row(y), after.row(y + 1))
  for x in 0..before.width - 1 {
    // Most cells have a component with one sign at every corner, and so no calm point.
    if signs[x] & signs[x + 1] != 0 { continue }
    for half in Half.all {
      triangle = Triangle { x: u32(x), y: u32(y), half }
      @add_triangle(triangle, triangle.corners(before), triangle.corners(after))
    }
  }
}

fn Comparison.add_triangle(edit self, triangle: Triangle, before: Corners, after: Corners) {
  kind_before = before.kind(triangle.half)
  kind_after = after.kind(triangle.half)
  outcome: Outcome = match (kind_before, kind_after) {
    (none, none) => return
    (none, some(_)) => :created
    (some(_), none) => :erased
    (some(_), some(_)) if kind_before != kind_after => :changed
    (some(_), some(_)) => if before == after { :kept } else { :disturbed }
  }

  if kind_before is some(kind) { @kinds_before[Int(kind)] += 1 }
  if kind_after is some(kind) { @kinds_after[Int(kind)] += 1 }
  @outcomes[Int(outcome)] += 1
  if outcome is not :kept or kind_before != :flat { @triangles.push(triangle) }
}

fn Comparison.join(edit self, later: Comparison) {
  for i, count in later.kinds_before { @kinds_before[i] += count }
  for i, count in later.kinds_after { @kinds_after[i] += count }
  for i, count in later.outcomes { @outcomes[i] += count }
  @largest_error = max(@largest_error, later.largest_error)
  @triangles.extend(later.triangles)
}

simd fn largest_distance(before: [Wind], after: [Wind]) -> Int {
  require before.size == after.size

  var largest = 0
  for x in 0..before.size { largest = max(largest, distance(before[x], after[x])) }
  largest
}

// Returns the signs that all four rows have in each column.
simd fn shared_signs(a: [Wind], b: [Wind], c: [Wind], d: [Wind]) -> List<u8> {
  require b.size == a.size, c.size == a.size, d.size == a.size

  var shared = List.filled(a.size, u8(0))
  for x in 0..a.size {
    shared[x] = signs(a[x]) & signs(b[x]) & signs(c[x]) & signs(d[x])
  }

  shared
}

// One bit each for blowing east, west, north and south.
fn signs(wind: Wind) -> u8 {
  u8(wind.u > 0) | (u8(wind.u < 0) << 1) | (u8(wind.v > 0) << 2) | (u8(wind.v < 0) << 3)
}
