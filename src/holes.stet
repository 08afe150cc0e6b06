// Finds a grid's holes. Missing winds that are joined by triangles' sides make one hole.
//
// A place is a position in the grid's list. Stepping east from the last column is allowed to wrap
// around to the first. That only joins holes which are both on the grid's edge, and hide nothing.
import parallel
import ./grid { Grid, Side }
import ./sample { Sample }

// The steps to a place's six neighbors, counterclockwise from the east. Each makes a triangle with
// the next.
pub inline fn step(way: Int, width: Side) -> Int {
  require 0 <= way <= 6

  [1, -width, -width - 1, -1, width, width + 1, 1][way]
}

// The holes are counted from 0, in reading order of their first missing winds.
pub type Holes {
  pub readonly missing: Size,
  pub readonly firsts: List<Size>,

  // One more than each place's hole, or 0 for a wind. Memory that stays 0 costs nothing.
  numbers: List<Size>,
}

pub fn Holes.count(self) -> Size { @firsts.size }

// The hole that a place is in, if its wind is missing.
pub inline fn Holes.at(self, place: Int) -> Size? {
  require 0 <= place < @numbers.size

  if @numbers[place] == 0 { none } else { @numbers[place] - 1 }
}

pub fn find(grid: Grid) -> Holes {
  missing = count_gaps(grid)
  var firsts = List<Size>(), numbers = List.filled(grid.winds.size, Size(0))
  if missing == 0 { return Holes { missing, firsts, numbers } }

  var waiting = List<Size>()
  for place, sample in grid.winds {
    if not sample.is_gap() or numbers[place] != 0 { continue }
    firsts.push(place)
    flood(grid, place, firsts.size, edit numbers, edit waiting)
  }

  Holes { missing, firsts, numbers }
}

// Numbers every gap that's joined to `first`. `waiting` has those whose neighbors are still to be
// looked at, and is only passed in to save making a list for each hole.
fn flood(grid: Grid, first: Size, number: Size, edit numbers: [Size], edit waiting: List<Size>) {
  numbers[first] = number
  waiting.push(first)
  while waiting.pop() is some(place) {
    // East comes last and so is followed first, which is kindest to the cache.
    for way in reverse 0..6 {
      next = place + step(way, grid.width)
      if 0 <= next < numbers.size and grid.winds[next].is_gap() and numbers[next] == 0 {
        numbers[next] = number
        waiting.push(next)
      }
    }
  }
}

fn count_gaps(grid: Grid) -> Size {
  parallel.filled_by(grid.height, y => gaps_in(grid.row(y))).sum()
}

simd fn gaps_in(row: [Sample]) -> Size { row.count(sample => sample.is_gap()) }

// The smallest box around a hole's missing winds, by its first and last columns and rows.
pub data Bounds { west: u32, north: u32, east: u32, south: u32 }

pub fn Holes.bounds(self, grid: Grid) -> List<Bounds> {
  var found = @firsts.map(first => {
    (x, y) = (u32(first % grid.width), u32(first / grid.width))
    Bounds { west: x, north: y, east: x, south: y }
  })

  for place in 0..grid.winds.size {
    hole = @at(place) else continue
    (x, y) = (u32(place % grid.width), u32(place / grid.width))
    edit box = found[hole]
    box = Bounds { west: min(box.west, x), north: box.north, east: max(box.east, x), south: y }
  }

  found
}
