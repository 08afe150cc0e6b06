// Says what each hole hides, from the winds on its rim.
//
// Walking a rim with the hole on your left takes each of its sides counterclockwise around the gap
// that it's opposite. Their turns can be added up in any order, so no rim has to be followed.
import ./calm { has_calm_point }
import ./grid { Grid, Side }
import ./holes { Holes, step }
import ./sample { Sample }
import ./wind { Wind, cross }

pub type Reading = nothing | borderline | index(Int)

pub fn Reading.hides_center(self) -> Bool { self is not :nothing }

// Whether the wind is calm anywhere along a side, ends included.
pub fn is_calm(from: Wind, to: Wind) -> Bool { has_calm_point(from, to, to) }

// 1 if the wind swings counterclockwise past due east along a side, -1 if it swings back, and
// otherwise 0. Around a closed walk, these add up to the count of counterclockwise turns.
pub fn passes(from: Wind, to: Wind) -> Int {
  if from.v <= 0 < to.v and cross(from, to) > 0 { return 1 }
  if to.v <= 0 < from.v and cross(from, to) < 0 { return -1 }
  0
}

// The winds at the ends of one of the six sides that are opposite a gap, if it's part of a rim.
inline fn side(winds: [Sample], width: Side, gap: Size, way: Int) -> (Wind, Wind)? {
  require 0 <= way < 6

  from = try winds.get(gap + step(way, width))
  to = try winds.get(gap + step(way + 1, width))
  (try from.wind(), try to.wind())
}

fn is_on_edge(grid: Grid, place: Size) -> Bool {
  x = place % grid.width
  x == 0 or x == grid.width - 1 or place < grid.width or place >= grid.winds.size - grid.width
}

// What's known of a hole from some of its gaps.
data Tally { is_on_edge: Bool = false, is_calm: Bool = false, turns: Int = 0 }

// Returns a reading for each hole.
pub fn readings(grid: Grid, holes: Holes) -> List<Reading> {
  tally_holes(grid, holes).map(tally => tally.reading())
}

// What packing has to keep of a hole's rim.
pub type Care =
  | nothing  // The hole is on the grid's edge, and can't come to hide a center.
  | turns    // It hides no center, and mustn't gain one.
  | winds    // It hides a center.

// Returns the care that each gap's hole needs, by the gap's place.
pub fn cares(grid: Grid, holes: Holes) -> List<Care> {
  var needed = List.filled(grid.winds.size, Care.nothing)
  if holes.count() == 0 { return needed }

  tallies = tally_holes(grid, holes)
  for place in 0..grid.winds.size {
    hole = holes.at(place) else continue
    needed[place] = tallies[hole].care()
  }

  needed
}

fn tally_holes(grid: Grid, holes: Holes) -> List<Tally> {
  var tallies = List.filled(holes.count(), Tally {})
  for place in 0..grid.winds.size {
    hole = holes.at(place) else continue
    tallies[hole].add_gap(grid, place)
  }

  tallies
}

inline fn Tally.add_gap(edit self, grid: Grid, gap: Size) {
  if is_on_edge(grid, gap) { @is_on_edge = true }
  for way in 0..6 {
    (from, to) = side(grid.winds, grid.width, gap, way) else continue
    if is_calm(from, to) { @is_calm = true }
    @turns += passes(from, to)
  }
}

fn Tally.reading(self) -> Reading {
  if @is_on_edge { return :nothing }
  if @is_calm { return :borderline }
  if @turns == 0 { :nothing } else { :index(@turns) }
}

fn Tally.care(self) -> Care {
  if @is_on_edge { :nothing } else if @reading().hides_center() { :winds } else { :turns }
}

// Returns whether any wind has changed on each hole's rim.
pub fn changes(before: Grid, after: Grid, holes: Holes) -> List<Bool> {
  var changed = List.filled(holes.count(), false)
  for place in 0..before.winds.size {
    hole = holes.at(place) else continue
    if has_changed_around(before.winds, after.winds, before.width, place) { changed[hole] = true }
  }

  changed
}

inline fn has_changed_around(before: [Sample], after: [Sample], width: Side, gap: Size) -> Bool {
  for way in 0..6 {
    if side(after, width, gap, way) != side(before, width, gap, way) { return true }
  }

  false
}
