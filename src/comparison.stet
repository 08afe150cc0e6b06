// Compares the calm points of two grids, triangle by triangle and hole by hole.
import parallel
import ./centers { Corners, Half, Kind, Triangle }
import ./grid { Grid, Side }
import ./hole_comparison { ListedHole }
import ./holes
import ./promises {
  is_on_east_edge, keeps_cell, keeps_cell_types, keeps_centers, keeps_every_center, keeps_gaps,
  keeps_types,
}
import ./sample { Sample }

part proofs/comparison

// What became of a triangle or a hole that has a center in either grid.
pub table Outcome | title: Str {
  kept            | "kept exactly"
  disturbed       | "disturbed"  // It has the same type, but a wind around it has changed.
  changed         | "changed in type"
  created         | "created"
  erased          | "erased"
}

pub data Comparison {
  // These count triangles alone. Each count is at the position of its Kind or Outcome.
  kinds_before: [Int; Kind.all.size] = [0; Kind.all.size],
  kinds_after: [Int; Kind.all.size] = [0; Kind.all.size],
  outcomes: [Int; Outcome.all.size] = [0; Outcome.all.size],
  largest_error: Int = 0,

  // Every triangle that was counted, in order. Flat calms that were kept are left out, since a calm
  // sea may have millions.
  triangles: List<Triangle> = [],

  holes: List<ListedHole> = [],
  missing: Size = 0,
}

// Counts both triangles and holes.
pub fn Comparison.count(self, outcome: Outcome) -> Int {
  proved require @has_room()

  @outcomes[Int(outcome)] + @holes.count(hole => hole.outcome() == outcome)
}

pub fn Comparison.keeps_every_center(self) -> Bool {
  @keeps_every_triangle() and @holes.all(hole => hole.outcome() is :kept)
}

fn Comparison.keeps_every_triangle(self) -> Bool {
  Outcome.all.all(outcome => outcome is :kept or @outcomes[Int(outcome)] == 0)
}

pub fn compare(before: Grid, after: Grid) -> Comparison {
  require before.width == after.width, before.height == after.height
  proved require keeps_gaps(before.winds, after.winds)

  // Its counts and its lists are those of all the triangles and holes, though it skips most cells.
  claim result.describes(pairs_in_rows(before, after, 0, before.height))
  claim hole_comparison.lists(
    result.holes,
    before,
    after,
    holes.find(before),
    holes.find(before).count(),
  )
  claim result.missing == before.winds.count(sample => sample.is_gap())
  claim is_largest_error(result.largest_error, before.winds, after.winds, 0, before.winds.size)

  // It neither misses a broken promise nor raises a false alarm.
  claim result.keeps_every_center() == keeps_every_center(before, after)
  claim if result.keeps_every_center() { keeps_types(before, after) }
  claim result.fits(before)
  claim never panics
  claim terminates

  var found = compare_triangles(before, after)
  all_holes = holes.find(before)
  found.holes = hole_comparison.compare(before, after, all_holes)
  found.missing = all_holes.missing
  found
}

const parallel_parts = 64

fn compare_triangles(before: Grid, after: Grid) -> Comparison {
  require before.width == after.width, before.height == after.height
  claim result.describes(pairs_in_rows(before, after, 0, before.height))
  claim is_largest_error(result.largest_error, before.winds, after.winds, 0, before.winds.size)
  claim result.keeps_every_triangle() == keeps_centers(before.winds, after.winds, 0, before.width)
  claim if result.keeps_every_triangle() { keeps_types(before, after) }
  claim result.fits(before)
  claim never panics
  claim terminates

  rows = before.height.ceil_div(parallel_parts)
  parts = parallel.filled_by(parallel_parts, i => {
    compare_rows(before, after, min(i * rows, before.height), min((i + 1) * rows, before.height))
  })

  var found = Comparison {}
  for i, later in parts {
    spec done = min(i * rows, before.height)

    spec next = min((i + 1) * rows, before.height)
    spec earlier = found
    proof rows_leave_room(found, before, after, 0, done)
    found.join(later)
    proof joins_rows(found, earlier, later, before, after, 0, done, next)
  }

  proof verdict_is_right(found, before, after)
  proof whole_grid_fits(found, before, after)
  found
}

// What a report needs: the triangles are in the grid, and the counts can be added up.
pub spec fn Comparison.fits(self, grid: Grid) -> Bool {
  @has_room()
    and 0 <= @largest_error <= 1 << 31
    and every triangle in @triangles { triangle.is_in(grid) }
}

// A triangle, with its corners in each grid.
pub spec data Pair { triangle: Triangle, before: Corners?, after: Corners? }

// The triangles whose northwest corners are in the rows from `first` up to `end`, in order.
pub spec fn pairs_in_rows(before: Grid, after: Grid, first: Int, end: Int) -> [Pair] {
  require before.width == after.width, before.height == after.height
  require 0 <= first <= end <= before.height
  decreases end
  claim result.size <= 2 * (end - first) * (before.width - 1)
  claim every pair in result { pair.triangle.is_in(before) }

  if end == first { return [] }
  cells = if end == before.height {
    []
  } else {
    pairs_in_cells(before, after, end - 1, before.width - 1)
  }

  pairs_in_rows(before, after, first, end - 1) + cells
}

// The triangles of the first `count` cells in row y.
spec fn pairs_in_cells(before: Grid, after: Grid, y: Int, count: Int) -> [Pair] {
  require before.width == after.width, before.height == after.height
  require 0 <= y < before.height - 1, 0 <= count < before.width
  decreases count
  claim result.size == 2 * count, every pair in result { pair.triangle.is_in(before) }

  if count == 0 { return [] }
  pairs_in_cells(before, after, y, count - 1)
    + [pair_at(before, after, count - 1, y, :upper)]
    + [pair_at(before, after, count - 1, y, :lower)]
}

spec fn pair_at(before: Grid, after: Grid, x: Int, y: Int, half: Half) -> Pair {
  require before.width == after.width, before.height == after.height
  require 0 <= x < before.width - 1, 0 <= y < before.height - 1

  triangle = Triangle { x: u32(x), y: u32(y), half }
  Pair { triangle, before: triangle.corners(before), after: triangle.corners(after) }
}

spec fn Pair.kind_before(self) -> Kind? { @before?.kind(@triangle.half) }

spec fn Pair.kind_after(self) -> Kind? { @after?.kind(@triangle.half) }

spec fn Pair.has(self, outcome: Outcome) -> Bool {
  (was, now) = (@kind_before(), @kind_after())
  match outcome {
    :kept => was is not none and @after == @before
    :disturbed => was is not none and now == was and @after != @before
    :changed => was is not none and now is not none and now != was
    :created => was is none and now is not none
    :erased => was is not none and now is none
  }
}

spec fn Pair.is_listed(self) -> Bool {
  (@kind_before() is not none or @kind_after() is not none)
    and not (@has(:kept) and @kind_before() == :flat)
}

pub spec fn Comparison.describes(self, pairs: [Pair]) -> Bool {
  (every kind: Kind {
    @kinds_before[Int(kind)] == pairs.count(pair => pair.kind_before() == kind)
  })
    and (every kind: Kind {
      @kinds_after[Int(kind)] == pairs.count(pair => pair.kind_after() == kind)
    })
    and (every outcome: Outcome {
      @outcomes[Int(outcome)] == pairs.count(pair => pair.has(outcome))
    })
    and @triangles == pairs.filter(pair => pair.is_listed()).map(pair => pair.triangle)
}

// Whether no wind from `first` up to `end` is further off than `error`, and one is that far off.
pub spec fn is_largest_error(
  error: Int,
  before: [Sample],
  after: [Sample],
  first: Int,
  end: Int,
) -> Bool {
  0 <= first <= end <= before.size
    and after.size == before.size
    and error >= 0
    and (every i in first..end { after[i].distance(before[i]) <= error })
    and (error == 0 or any i in first..end { after[i].distance(before[i]) == error })
}

// Compares the winds in some rows, and the cells just south of them.
fn compare_rows(before: Grid, after: Grid, first: Int, end: Int) -> Comparison {
  require before.width == after.width, before.height == after.height
  require 0 <= first <= end <= before.height
  claim result.covers(before, after, first, end)
  claim never panics

  var found = Comparison {}
  for y in first..end {
    // It's the whole comparison of the rows so far.
    invariant found.covers(before, after, first, y)

    spec earlier = found
    row = compare_row(before, after, y)
    proof rows_leave_room(found, before, after, first, y)
    found.join(row)
    proof joins_rows(found, earlier, row, before, after, first, y, y + 1)
  }

  found
}

fn compare_row(before: Grid, after: Grid, y: Int) -> Comparison {
  require before.width == after.width, before.height == after.height, 0 <= y < before.height
  claim result.covers(before, after, y, y + 1)
  claim never panics

  largest_error = largest_distance(before.row(y), after.row(y))
  proof error_in_row(largest_error, before, after, y)
  var found = Comparison { largest_error }
  if y + 1 == before.height { return found }

  signs = shared_signs(before.row(y), before.row(y + 1), after.row(y), after.row(y + 1))
  for x in 0..before.width - 1 {
    spec done = pairs_in_cells(before, after, y, x)

    invariant found.describes(done), found.largest_error == largest_error

    // Most cells have a component with one sign at every corner, and so no calm point.
    if signs[x] & signs[x + 1] != 0 {
      proof skips_cell(found, before, after, x, y)
      continue
    }

    spec west = found
    proof pairs_leave_room(found, done)
    upper = Triangle { x: u32(x), y: u32(y), half: :upper }
    found.add_triangle(upper, upper.corners(before), upper.corners(after))
    proof adds_pair(found, west, done, pair_at(before, after, x, y, :upper))

    proof pairs_leave_room(found, done + [pair_at(before, after, x, y, :upper)])
    lower = Triangle { x: u32(x), y: u32(y), half: :lower }
    found.add_triangle(lower, lower.corners(before), lower.corners(after))
  }

  found
}

fn Comparison.add_triangle(edit self, triangle: Triangle, before: Corners?, after: Corners?) {
  proved require @has_room()
  claim @is_one_more(old self, Pair { triangle, before, after })
  claim never panics

  kind_before = before?.kind(triangle.half)
  kind_after = after?.kind(triangle.half)
  outcome: Outcome = match (kind_before, kind_after) {
    (none, none) => return
    (none, some(_)) => :created
    (some(_), none) => :erased
    (some(_), some(_)) if kind_before != kind_after => :changed
    (some(_), some(_)) => if before == after { :kept } else { :disturbed }
  }

  if kind_before is some(kind) { @kinds_before[Int(kind)] += 1 }
  if kind_after is some(kind) { @kinds_after[Int(kind)] += 1 }
  @outcomes[Int(outcome)] += 1
  if outcome is not :kept or kind_before != :flat { @triangles.push(triangle) }
}

fn Comparison.join(edit self, later: Comparison) {
  proved require @has_room(), later.has_room()
  claim @is_sum_of(old self, later)
  claim never panics

  for i, count in later.kinds_before { @kinds_before[i] += count }
  for i, count in later.kinds_after { @kinds_after[i] += count }
  for i, count in later.outcomes { @outcomes[i] += count }
  @largest_error = max(@largest_error, later.largest_error)
  @triangles.extend(later.triangles)
}

simd fn largest_distance(before: [Sample], after: [Sample]) -> Int {
  require before.size == after.size
  claim is_largest_error(result, before, after, 0, before.size)

  var largest = 0
  for x in 0..before.size { largest = max(largest, after[x].distance(before[x])) }

  largest
}

// Returns the signs that all four rows have in each column.
simd fn shared_signs(a: [Sample], b: [Sample], c: [Sample], d: [Sample]) -> List<u8> {
  require b.size == a.size, c.size == a.size, d.size == a.size
  claim result.size == a.size
  claim every x in 0..a.size {
    result[x] == signs(a[x]) & signs(b[x]) & signs(c[x]) & signs(d[x])
  }

  var shared = List.filled(a.size, u8(0))
  for x in 0..a.size {
    shared[x] = signs(a[x]) & signs(b[x]) & signs(c[x]) & signs(d[x])
  }

  shared
}

// One bit each for blowing east, west, north and south. Any bits would do for a gap, since its
// triangles have no calm point to miss.
fn signs(wind: Sample) -> u8 {
  u8(wind.u > 0) | (u8(wind.u < 0) << 1) | (u8(wind.v > 0) << 2) | (u8(wind.v < 0) << 3)
}
