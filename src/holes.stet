// Finds a grid's holes. Missing winds that are joined by triangles' sides make one hole.
//
// A place is a position in the grid's list. Stepping east from the last column is allowed to wrap
// around to the first. That only joins holes which are both on the grid's edge, and hide nothing.
import parallel
import ./grid { Grid, Side }
import ./sample { Sample }

part proofs/holes

// The steps to a place's six neighbors, counterclockwise from the east. Each makes a triangle with
// the next.
pub inline fn step(way: Int, width: Side) -> Int {
  require 0 <= way <= 6

  [1, -width, -width - 1, -1, width, width + 1, 1][way]
}

// The holes are counted from 0, in reading order of their first missing winds.
pub type Holes {
  pub readonly missing: Size,
  pub readonly firsts: List<Size>,

  // One more than each place's hole, or 0 for a wind. Memory that stays 0 costs nothing.
  numbers: List<Size>,
}

pub fn Holes.count(self) -> Size { @firsts.size }

// The hole that a place is in, if its wind is missing.
pub inline fn Holes.at(self, place: Int) -> Size? {
  require 0 <= place < @numbers.size

  if @numbers[place] == 0 { none } else { @numbers[place] - 1 }
}

// Whether the places that are in holes are just the grid's gaps, and neighbors are in the same one.
pub spec fn Holes.fits(self, grid: Grid) -> Bool {
  keeps_neighbors_together(grid, @numbers)
    and (every place in 0..grid.winds.size {
      (@numbers[place] != 0) == grid.winds[place].is_gap() and @numbers[place] <= @firsts.size
    })
    and begins_holes(@firsts, @numbers)
}

spec fn keeps_neighbors_together(grid: Grid, numbers: [Size]) -> Bool {
  numbers.size == grid.winds.size and every a in 0..numbers.size {
    every b in 0..numbers.size {
      if are_neighboring_gaps(grid, a, b) { numbers[a] == numbers[b] }
    }
  }
}

spec fn are_neighboring_gaps(grid: Grid, a: Int, b: Int) -> Bool {
  apart = (a - b).abs()
  0 <= a < grid.winds.size
    and 0 <= b < grid.winds.size
    and (apart == 1 or apart == grid.width or apart == grid.width + 1)
    and grid.winds[a].is_gap()
    and grid.winds[b].is_gap()
}

// Whether no numbering can part two places without parting some neighboring gaps.
spec fn are_joined(grid: Grid, a: Int, b: Int) -> Bool {
  opaque
  0 <= a < grid.winds.size and 0 <= b < grid.winds.size and every numbers: List<Size> {
    if keeps_neighbors_together(grid, numbers) { numbers[a] == numbers[b] }
  }
}

// Whether `firsts` has the first place of each hole, in order.
spec fn begins_holes(firsts: [Size], numbers: [Size]) -> Bool {
  (every hole in 0..firsts.size {
    firsts[hole] < numbers.size and numbers[firsts[hole]] == hole + 1
  })
    and (every hole in 1..firsts.size { firsts[hole - 1] < firsts[hole] })
    and every place in 0..numbers.size {
      if 0 < numbers[place] <= firsts.size { firsts[numbers[place] - 1] <= place }
    }
}

pub fn find(grid: Grid) -> Holes {
  // No hole is split in two, and no two are taken for one.
  claim result.fits(grid)
  claim every place in 0..grid.winds.size {
    if result.at(place) is some(hole) { are_joined(grid, result.firsts[hole], place) }
  }

  claim result.missing == grid.winds.count(sample => sample.is_gap())
  claim never panics
  claim terminates

  missing = count_gaps(grid)
  var firsts = List<Size>(), numbers = List.filled(grid.winds.size, Size(0))
  if missing == 0 { return Holes { missing, firsts, numbers } }

  var waiting = List<Size>()
  for place, sample in grid.winds {
    invariant is_numbered_up_to(grid, firsts, numbers, place), waiting.size == 0

    if not sample.is_gap() or numbers[place] != 0 { continue }
    firsts.push(place)
    flood(grid, place, firsts.size, edit numbers, edit waiting)
  }

  Holes { missing, firsts, numbers }
}

// Numbers every gap that's joined to `first`. `waiting` has those whose neighbors are still to be
// looked at, and is only passed in to save making a list for each hole.
fn flood(grid: Grid, first: Size, number: Size, edit numbers: [Size], edit waiting: List<Size>) {
  proved require numbers.size == grid.winds.size, first < numbers.size, waiting.size == 0
  proved require grid.winds[first].is_gap(), numbers[first] == 0, number > 0
  claim is_flooded(grid, old numbers, numbers, first, number, []), waiting.size == 0
  claim never panics
  claim terminates

  numbers[first] = number
  waiting.push(first)
  while waiting.pop() is some(place) {
    invariant is_flooded(grid, old numbers, numbers, first, number, waiting)
    decreases numbers.count(n => n == 0) + waiting.size

    spec earlier = numbers
    spec rest = waiting
    spread(grid, place, number, edit numbers, edit waiting)
    proof floods_on(grid, old numbers, earlier, numbers, first, number, place, rest, waiting)
  }
}

inline fn spread(
  grid: Grid,
  place: Size,
  number: Size,
  edit numbers: [Size],
  edit waiting: List<Size>,
) {
  proved require numbers.size == grid.winds.size, place < numbers.size
  proved require grid.winds[place].is_gap(), number > 0
  claim has_spread(grid, old numbers, numbers, place, number, old waiting, waiting)
  claim is_surrounded(grid, numbers, place)
  claim numbers.count(n => n == 0) + waiting.size
    == (old numbers).count(n => n == 0) + (old waiting).size
  claim never panics

  // East comes last and so is followed first, which is kindest to the cache.
  for way in reverse 0..6 {
    invariant every done in way..6 {
      seen = place + step(done, grid.width)
      if 0 <= seen < numbers.size and grid.winds[seen].is_gap() { numbers[seen] != 0 }
    }

    next = place + step(way, grid.width)
    if 0 <= next < numbers.size and grid.winds[next].is_gap() and numbers[next] == 0 {
      numbers[next] = number
      waiting.push(next)
    }
  }
}

fn count_gaps(grid: Grid) -> Size {
  claim result == grid.winds.count(sample => sample.is_gap())
  claim never panics

  var total = 0
  for y, count in parallel.filled_by(grid.height, y => gaps_in(grid.row(y))) {
    invariant total == grid.winds[..y * grid.width].count(sample => sample.is_gap())

    total += count
  }

  total
}

simd fn gaps_in(row: [Sample]) -> Size { row.count(sample => sample.is_gap()) }

// The smallest box around a hole's missing winds, by its first and last columns and rows.
pub data Bounds { west: u32, north: u32, east: u32, south: u32 }

// Whether every gap of the hole before `end` is in the box, and each of its four sides touches one.
pub spec fn Holes.is_bounded_by(self, grid: Grid, hole: Int, box: Bounds, end: Int) -> Bool {
  require @fits(grid), 0 <= end <= grid.winds.size

  width = grid.width
  (every place in 0..end {
    if @at(place) == hole {
      box.west <= place % width <= box.east and box.north <= place / width <= box.south
    }
  })
    and (any place in 0..grid.winds.size { @at(place) == hole and place % width == box.west })
    and (any place in 0..grid.winds.size { @at(place) == hole and place % width == box.east })
    and (any place in 0..grid.winds.size { @at(place) == hole and place / width == box.north })
    and (any place in 0..grid.winds.size { @at(place) == hole and place / width == box.south })
}

pub fn Holes.bounds(self, grid: Grid) -> List<Bounds> {
  proved require @fits(grid)
  claim result.size == @count()
  claim every hole in 0..@count() { @is_bounded_by(grid, hole, result[hole], grid.winds.size) }
  claim never panics

  var found = @firsts.map(first => {
    (x, y) = (u32(first % grid.width), u32(first / grid.width))
    Bounds { west: x, north: y, east: x, south: y }
  })

  for place in 0..grid.winds.size {
    invariant found.size == @count()

    hole = @at(place) else continue
    (x, y) = (u32(place % grid.width), u32(place / grid.width))
    edit box = found[hole]
    box = Bounds {
      west: min(box.west, x),
      north: min(box.north, y),
      east: max(box.east, x),
      south: max(box.south, y),
    }
  }

  found
}
