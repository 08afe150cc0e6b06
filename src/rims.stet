// Says what each hole hides, from the winds on its rim.
//
// Walking a rim with the hole on your left takes each of its sides counterclockwise around the gap
// that it's opposite. Their turns can be added up in any order, so no rim has to be followed.
import ./calm { has_calm_point }
import ./grid { Grid, Side }
import ./holes { Holes, step }
import ./promises { keeps_gaps, keeps_hole, keeps_holes }
import ./sample { Sample }
import ./wind { Wind, cross }

part proofs/rims, proofs/turns

pub type Reading = nothing | borderline | index(Int)

pub fn Reading.hides_center(self) -> Bool { self is not :nothing }

// Whether the wind is calm anywhere along a side, ends included.
pub fn is_calm(from: Wind, to: Wind) -> Bool {
  claim result == (cross(from, to) == 0 and from.u * to.u <= 0 and from.v * to.v <= 0)

  has_calm_point(from, to, to)
}

// 1 if the wind swings counterclockwise past due east along a side, -1 if it swings back, and
// otherwise 0. Around a closed walk, these add up to the count of counterclockwise turns.
pub fn passes(from: Wind, to: Wind) -> Int {
  claim -1 <= result <= 1

  if from.v <= 0 < to.v and cross(from, to) > 0 { return 1 }
  if to.v <= 0 < from.v and cross(from, to) < 0 { return -1 }
  0
}

// The winds at the ends of one of the six sides that are opposite a gap, if it's part of a rim.
inline fn side(winds: [Sample], width: Side, gap: Size, way: Int) -> (Wind, Wind)? {
  require 0 <= way < 6

  from = try winds.get(gap + step(way, width))
  to = try winds.get(gap + step(way + 1, width))
  (try from.wind(), try to.wind())
}

fn is_on_edge(grid: Grid, place: Size) -> Bool {
  claim if place < grid.winds.size {
    result
      == not (0 < place % grid.width < grid.width - 1 and 0 < place / grid.width < grid.height - 1)
  }

  x = place % grid.width
  x == 0 or x == grid.width - 1 or place < grid.width or place >= grid.winds.size - grid.width
}

// What a hole hides, by its gaps and its rim.
pub spec fn reading_of(grid: Grid, holes: Holes, hole: Int) -> Reading {
  opaque

  require holes.fits(grid)

  end = grid.winds.size
  turns = turns_of(grid, holes, hole, end)
  if reaches_edge(grid, holes, hole, end) { return :nothing }
  if has_calm_rim(grid, holes, hole, end) { return :borderline }
  if turns == 0 { :nothing } else { :index(turns) }
}

// These four look at the hole's gaps before `end`.
spec fn reaches_edge(grid: Grid, holes: Holes, hole: Int, end: Int) -> Bool {
  require holes.fits(grid), end <= grid.winds.size

  any gap in 0..end { holes.at(gap) == hole and is_on_edge(grid, gap) }
}

spec fn has_calm_rim(grid: Grid, holes: Holes, hole: Int, end: Int) -> Bool {
  require holes.fits(grid), end <= grid.winds.size

  any gap in 0..end { holes.at(gap) == hole and is_calm_around(grid, gap, 6) }
}

spec fn turns_of(grid: Grid, holes: Holes, hole: Int, end: Int) -> Int {
  require holes.fits(grid), 0 <= end <= grid.winds.size
  decreases end
  claim -6 * end <= result <= 6 * end

  if end == 0 { return 0 }
  earlier = turns_of(grid, holes, hole, end - 1)
  if holes.at(end - 1) == hole { earlier + turns_around(grid, end - 1, 6) } else { earlier }
}

pub spec fn has_rim_changed(before: Grid, after: Grid, holes: Holes, hole: Int, end: Int) -> Bool {
  require holes.fits(before), end <= before.winds.size

  any gap in 0..end {
    holes.at(gap) == hole and any way in 0..6 {
      side(after.winds, before.width, gap, way) != side(before.winds, before.width, gap, way)
    }
  }
}

// These two look at the first `ways` sides that are opposite a gap.
spec fn is_calm_around(grid: Grid, gap: Size, ways: Int) -> Bool {
  require ways <= 6

  any way in 0..ways {
    side(grid.winds, grid.width, gap, way) is some((a, b)) and is_calm(a, b)
  }
}

spec fn turns_around(grid: Grid, gap: Size, ways: Int) -> Int {
  require 0 <= ways <= 6
  decreases ways
  claim -ways <= result <= ways

  if ways == 0 { return 0 }
  earlier = turns_around(grid, gap, ways - 1)
  if side(grid.winds, grid.width, gap, ways - 1) is some((a, b)) {
    earlier + passes(a, b)
  } else {
    earlier
  }
}

// What's known of a hole from some of its gaps.
data Tally { is_on_edge: Bool = false, is_calm: Bool = false, turns: Int = 0 }

// Returns a reading for each hole.
pub fn readings(grid: Grid, holes: Holes) -> List<Reading> {
  proved require holes.fits(grid)
  claim result.size == holes.count()
  claim every hole in 0..holes.count() { result[hole] == reading_of(grid, holes, hole) }
  claim never panics

  tally_holes(grid, holes).map(tally => tally.reading())
}

// What packing has to keep of a hole's rim.
pub type Care =
  | nothing  // The hole is on the grid's edge, and can't come to hide a center.
  | turns    // It hides no center, and mustn't gain one.
  | winds    // It hides a center.

// Whether each side that's opposite a gap has had the gap's care. This is all that rounding has to
// see to, and `care_keeps_holes` shows that it's enough.
pub spec fn has_had_care(before: [Sample], after: [Sample], cares: [Care], width: Side) -> Bool {
  after.size == before.size and cares.size == before.size and every gap in 0..before.size {
    every from in 0..before.size {
      every to in 0..before.size {
        if before[gap].is_gap() and is_opposite(from - gap, to - gap, width) {
          keeps_side(cares[gap], before[from], before[to], after[from], after[to])
        }
      }
    }
  }
}

// Returns the care that each gap's hole needs, by the gap's place.
pub fn cares(grid: Grid, holes: Holes) -> List<Care> {
  proved require holes.fits(grid)
  claim are_enough(result, grid, holes)
  claim never panics

  var needed = List.filled(grid.winds.size, Care.nothing)
  if holes.count() == 0 { return needed }

  tallies = tally_holes(grid, holes)
  for place in 0..grid.winds.size {
    invariant every gap in 0..place {
      if holes.at(gap) is some(hole) { needed[gap] == care_of(grid, holes, hole) }
    }

    hole = holes.at(place) else continue
    needed[place] = tallies[hole].care()
  }

  needed
}

fn tally_holes(grid: Grid, holes: Holes) -> List<Tally> {
  proved require holes.fits(grid)
  claim result.size == holes.count()
  claim every hole in 0..holes.count() { result[hole].is_of(grid, holes, hole, grid.winds.size) }
  claim never panics

  var tallies = List.filled(holes.count(), Tally {})
  for place in 0..grid.winds.size {
    invariant every hole in 0..holes.count() { tallies[hole].is_of(grid, holes, hole, place) }

    hole = holes.at(place) else continue
    tallies[hole].add_gap(grid, place)
  }

  tallies
}

inline fn Tally.add_gap(edit self, grid: Grid, gap: Size) {
  proved require @turns.abs() <= 6 * gap
  claim @is_on_edge == (old @is_on_edge or is_on_edge(grid, gap))
  claim @is_calm == (old @is_calm or is_calm_around(grid, gap, 6))
  claim @turns == old @turns + turns_around(grid, gap, 6)
  claim never panics

  if is_on_edge(grid, gap) { @is_on_edge = true }
  for way in 0..6 {
    invariant @turns == old @turns + turns_around(grid, gap, way)

    (from, to) = side(grid.winds, grid.width, gap, way) else continue
    if is_calm(from, to) { @is_calm = true }
    @turns += passes(from, to)
  }
}

fn Tally.reading(self) -> Reading {
  if @is_on_edge { return :nothing }
  if @is_calm { return :borderline }
  if @turns == 0 { :nothing } else { :index(@turns) }
}

fn Tally.care(self) -> Care {
  if @is_on_edge { :nothing } else if @reading().hides_center() { :winds } else { :turns }
}

// Returns whether any wind has changed on each hole's rim.
pub fn changes(before: Grid, after: Grid, holes: Holes) -> List<Bool> {
  proved require holes.fits(before)
  claim result.size == holes.count()
  claim every hole in 0..holes.count() {
    result[hole] == has_rim_changed(before, after, holes, hole, before.winds.size)
  }

  claim never panics

  var changed = List.filled(holes.count(), false)
  for place in 0..before.winds.size {
    invariant every hole in 0..holes.count() {
      changed[hole] == has_rim_changed(before, after, holes, hole, place)
    }

    hole = holes.at(place) else continue
    if has_changed_around(before.winds, after.winds, before.width, place) { changed[hole] = true }
  }

  changed
}

inline fn has_changed_around(before: [Sample], after: [Sample], width: Side, gap: Size) -> Bool {
  claim result == any way in 0..6 {
    side(after, width, gap, way) != side(before, width, gap, way)
  }

  for way in 0..6 {
    if side(after, width, gap, way) != side(before, width, gap, way) { return true }
  }

  false
}
