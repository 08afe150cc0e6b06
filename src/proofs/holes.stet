part of holes

// Whether every gap beside this one has a number.
spec fn is_surrounded(grid: Grid, numbers: [Size], place: Int) -> Bool {
  numbers.size == grid.winds.size and every next in 0..numbers.size {
    if are_neighboring_gaps(grid, place, next) { numbers[next] != 0 }
  }
}

// Whether only neighbors of `place` have been numbered, and just those have begun to wait.
spec fn has_spread(
  grid: Grid,
  before: [Size],
  after: [Size],
  place: Int,
  number: Int,
  waited: [Size],
  waiting: [Size],
) -> Bool {
  after.size == before.size
    and (every next in 0..before.size {
      after[next] == before[next]
        or (before[next] == 0
          and after[next] == number
          and are_neighboring_gaps(grid, place, next)
          and waiting.has(next))
    })
    and (every next in waited { waiting.has(next) })
    and every next in waiting {
      waited.has(next) or (next < before.size and before[next] == 0 and after[next] == number)
    }
}

// Whether only gaps that are joined to `first` have been numbered, and each is waiting or done.
spec fn is_flooded(
  grid: Grid,
  before: [Size],
  after: [Size],
  first: Int,
  number: Int,
  waiting: [Size],
) -> Bool {
  before.size == grid.winds.size
    and after.size == before.size
    and 0 <= first < before.size
    and after[first] == number
    and (every place in 0..before.size {
      after[place] == before[place]
        or (before[place] == 0
          and after[place] == number
          and grid.winds[place].is_gap()
          and are_joined(grid, first, place)
          and (waiting.has(place) or is_surrounded(grid, after, place)))
    })
    and every place in waiting {
      place < before.size and before[place] == 0 and after[place] == number
    }
}

proof fn floods_on(
  grid: Grid,
  start: [Size],
  before: [Size],
  after: [Size],
  first: Int,
  number: Int,
  place: Size,
  rest: [Size],
  waiting: [Size],
) {
  require number > 0, is_flooded(grid, start, before, first, number, rest + [place])
  require has_spread(grid, before, after, place, number, rest, waiting),
    is_surrounded(grid, after, place)
  claim is_flooded(grid, start, after, first, number, waiting)
}

// Whether every hole that begins before `end` is numbered, and no other.
spec fn is_numbered_up_to(grid: Grid, firsts: [Size], numbers: [Size], end: Int) -> Bool {
  keeps_neighbors_together(grid, numbers)
    and begins_holes(firsts, numbers)
    and (every first in firsts { first < end })
    and every place in 0..numbers.size {
      if numbers[place] == 0 {
        place >= end or not grid.winds[place].is_gap()
      } else {
        grid.winds[place].is_gap()
          and numbers[place] <= firsts.size
          and are_joined(grid, firsts[numbers[place] - 1], place)
      }
    }
}
