part of comparison

// Whether this is the comparison of the rows from `first` up to `end`.
spec fn Comparison.covers(self, before: Grid, after: Grid, first: Int, end: Int) -> Bool {
  before.width == after.width
    and before.height == after.height
    and 0 <= first <= end <= before.height
    and @describes(pairs_in_rows(before, after, first, end))
    and is_largest_error(
      @largest_error,
      before.winds,
      after.winds,
      first * before.width,
      end * before.width,
    )
}

spec fn Comparison.is_sum_of(self, a: Comparison, b: Comparison) -> Bool {
  (every i in 0..Kind.all.size { @kinds_before[i] == a.kinds_before[i] + b.kinds_before[i] })
    and (every i in 0..Kind.all.size { @kinds_after[i] == a.kinds_after[i] + b.kinds_after[i] })
    and (every i in 0..Outcome.all.size { @outcomes[i] == a.outcomes[i] + b.outcomes[i] })
    and @largest_error == max(a.largest_error, b.largest_error)
    and @triangles == a.triangles + b.triangles
}

spec fn Comparison.is_one_more(self, earlier: Comparison, pair: Pair) -> Bool {
  (every kind: Kind {
    @kinds_before[Int(kind)] == earlier.kinds_before[Int(kind)] + Int(pair.kind_before() == kind)
  })
    and (every kind: Kind {
      @kinds_after[Int(kind)] == earlier.kinds_after[Int(kind)] + Int(pair.kind_after() == kind)
    })
    and (every outcome: Outcome {
      @outcomes[Int(outcome)] == earlier.outcomes[Int(outcome)] + Int(pair.has(outcome))
    })
    and @largest_error == earlier.largest_error
    and @triangles
      == if pair.is_listed() { earlier.triangles + [pair.triangle] } else { earlier.triangles }
}

proof fn adds_pair(found: Comparison, earlier: Comparison, done: [Pair], pair: Pair) {
  require earlier.describes(done), found.is_one_more(earlier, pair)
  claim found.describes(done + [pair])
}

// A grid has too few triangles for a count to overflow.
const max_count = 1 << 58

pub spec fn Comparison.has_room(self) -> Bool {
  (every i in 0..Kind.all.size {
    0 <= @kinds_before[i] <= max_count and 0 <= @kinds_after[i] <= max_count
  }) and every i in 0..Outcome.all.size { 0 <= @outcomes[i] <= max_count }
}

proof fn pairs_leave_room(found: Comparison, pairs: [Pair]) {
  require found.describes(pairs), pairs.size <= max_count
  claim found.has_room()
}

proof fn rows_leave_room(found: Comparison, before: Grid, after: Grid, first: Int, end: Int) {
  require found.covers(before, after, first, end)
  claim found.has_room()

  pairs_leave_room(found, pairs_in_rows(before, after, first, end))
}

proof fn joins_rows(
  sum: Comparison,
  a: Comparison,
  b: Comparison,
  before: Grid,
  after: Grid,
  first: Int,
  middle: Int,
  end: Int,
) {
  require a.covers(before, after, first, middle), b.covers(before, after, middle, end)
  require sum.is_sum_of(a, b)
  claim sum.covers(before, after, first, end)

  rows_split(before, after, first, middle, end)
  joins_pairs(
    sum,
    a,
    b,
    pairs_in_rows(before, after, first, middle),
    pairs_in_rows(before, after, middle, end),
  )
}

proof fn rows_split(before: Grid, after: Grid, first: Int, middle: Int, end: Int) {
  require before.width == after.width, before.height == after.height
  require 0 <= first <= middle <= end <= before.height
  claim pairs_in_rows(before, after, first, end)
    == pairs_in_rows(before, after, first, middle) + pairs_in_rows(before, after, middle, end)

  if end > middle { rows_split(before, after, first, middle, end - 1) }
}

proof fn joins_pairs(
  sum: Comparison,
  a: Comparison,
  b: Comparison,
  earlier: [Pair],
  later: [Pair],
) {
  require a.describes(earlier), b.describes(later), sum.is_sum_of(a, b)
  claim sum.describes(earlier + later)
}

proof fn error_in_row(error: Int, before: Grid, after: Grid, y: Int) {
  require before.width == after.width, before.height == after.height, 0 <= y < before.height
  require is_largest_error(error, before.row(y), after.row(y), 0, before.width)
  claim is_largest_error(error, before.winds, after.winds, y * before.width, (y + 1) * before.width)
}

spec fn column_signs(before: Grid, after: Grid, x: Int, y: Int) -> u8 {
  require before.width == after.width, before.height == after.height
  require 0 <= x < before.width, 0 <= y < before.height - 1

  signs(before.row(y)[x])
    & signs(before.row(y + 1)[x])
    & signs(after.row(y)[x])
    & signs(after.row(y + 1)[x])
}

proof fn skips_cell(found: Comparison, before: Grid, after: Grid, x: Int, y: Int) {
  require before.width == after.width, before.height == after.height
  require 0 <= x < before.width - 1, 0 <= y < before.height - 1
  require column_signs(before, after, x, y) & column_signs(before, after, x + 1, y) != 0
  require found.describes(pairs_in_cells(before, after, y, x))
  claim found.describes(pairs_in_cells(before, after, y, x + 1))

  upper = pair_at(before, after, x, y, :upper)
  lower = pair_at(before, after, x, y, :lower)
  prove upper.kind_before() is none, upper.kind_after() is none
  prove lower.kind_before() is none, lower.kind_after() is none
  skips_pair(found, pairs_in_cells(before, after, y, x), upper)
}

proof fn skips_pair(found: Comparison, done: [Pair], pair: Pair) {
  require found.describes(done), pair.kind_before() is none, pair.kind_after() is none
  claim found.describes(done + [pair])
}

spec fn Pair.is_intact(self) -> Bool {
  if @kind_before() is none { @kind_after() is none } else { @after == @before }
}

spec fn cell_is_intact(before: Grid, after: Grid, x: Int, y: Int) -> Bool {
  opaque

  require before.width == after.width, before.height == after.height
  require 0 <= x < before.width - 1, 0 <= y < before.height - 1

  pair_at(before, after, x, y, :upper).is_intact()
    and pair_at(before, after, x, y, :lower).is_intact()
}

spec fn count_broken(pairs: [Pair]) -> Int { pairs.count(pair => not pair.is_intact()) }

proof fn verdict_is_right(found: Comparison, before: Grid, after: Grid) {
  require found.covers(before, after, 0, before.height)
  claim found.keeps_every_triangle() == keeps_centers(before.winds, after.winds, 0, before.width)
  claim if found.keeps_every_triangle() { keeps_types(before, after) }

  verdict_counts_the_broken(found, pairs_in_rows(before, after, 0, before.height))
  intact_rows(before, after, before.height)
  if found.keeps_every_triangle() {
    prove every i in 0..before.winds.size - before.width - 1 {
      if not is_on_east_edge(i, before.width) {
        keeps_cell(before.winds, after.winds, i, before.width)
      }
    } by {
      intact_is_kept(before, after, i % before.width, i / before.width)
    }

    prove every y in 0..before.height - 1 {
      every x in 0..before.width - 1 { keeps_cell_types(before, after, x, y) }
    } by {
      intact_is_kept(before, after, x, y)
    }
  } else if keeps_centers(before.winds, after.winds, 0, before.width) {
    prove every y in 0..before.height - 1 {
      every x in 0..before.width - 1 { cell_is_intact(before, after, x, y) }
    } by {
      numbers_cell(x, y, before.width, before.height)
    }
  }
}

proof fn verdict_counts_the_broken(found: Comparison, pairs: [Pair]) {
  require found.describes(pairs)
  claim found.keeps_every_triangle() == (count_broken(pairs) == 0)

  broken_outcomes(pairs)
}

proof fn broken_outcomes(pairs: [Pair]) {
  claim count_broken(pairs)
    == pairs.count(pair => pair.has(:disturbed))
      + pairs.count(pair => pair.has(:changed))
      + pairs.count(pair => pair.has(:created))
      + pairs.count(pair => pair.has(:erased))
}

proof fn intact_rows(before: Grid, after: Grid, end: Int) {
  require before.width == after.width, before.height == after.height, 0 <= end <= before.height
  claim (count_broken(pairs_in_rows(before, after, 0, end)) == 0)
    == every y in 0..min(end, before.height - 1) {
      every x in 0..before.width - 1 { cell_is_intact(before, after, x, y) }
    }

  if end == 0 { return }
  intact_rows(before, after, end - 1)
  if end < before.height { intact_cells(before, after, end - 1, before.width - 1) }
}

proof fn intact_cells(before: Grid, after: Grid, y: Int, count: Int) {
  require before.width == after.width, before.height == after.height
  require 0 <= y < before.height - 1, 0 <= count < before.width
  claim (count_broken(pairs_in_cells(before, after, y, count)) == 0)
    == every x in 0..count { cell_is_intact(before, after, x, y) }

  if count == 0 { return }
  intact_cells(before, after, y, count - 1)
  unfold cell_is_intact(before, after, count - 1, y)
}

proof fn intact_is_kept(before: Grid, after: Grid, x: Int, y: Int) {
  require before.width == after.width, before.height == after.height
  require 0 <= x < before.width - 1, 0 <= y < before.height - 1
  claim cell_is_intact(before, after, x, y)
    == keeps_cell(before.winds, after.winds, y * before.width + x, before.width)
  claim if cell_is_intact(before, after, x, y) { keeps_cell_types(before, after, x, y) }
}

proof fn numbers_cell(x: Int, y: Int, width: Side, height: Side) {
  require 0 <= x < width - 1, 0 <= y < height - 1
  claim 0 <= y * width + x < width * height - width - 1, not is_on_east_edge(y * width + x, width)
}

proof fn whole_grid_fits(found: Comparison, before: Grid, after: Grid) {
  require found.covers(before, after, 0, before.height)
  claim found.fits(before)

  rows_leave_room(found, before, after, 0, before.height)
}
