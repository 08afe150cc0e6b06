part of rims

// Why rounding keeps a hole's index. Moving a wind may change the passes on each side that it ends,
// but only by its own swing past due east. It begins as many sides of a rim as it ends, so all the
// swings cancel.

// Whether these are the steps from a gap to the ends of a side that's opposite it.
pub spec fn is_opposite(from: Int, to: Int, width: Side) -> Bool {
  (from == 1 and to == -width)
    or (from == -width and to == -width - 1)
    or (from == -width - 1 and to == -1)
    or (from == -1 and to == width)
    or (from == width and to == width + 1)
    or (from == width + 1 and to == 1)
}

pub spec fn keeps_side(
  care: Care,
  from: Sample,
  to: Sample,
  new_from: Sample,
  new_to: Sample,
) -> Bool {
  if from.is_gap() or to.is_gap() { return true }
  match care {
    :nothing => true
    :turns => is_calm_side(from, to)
      or (not is_calm_side(new_from, new_to)
        and swing(new_from, new_to) - swing(from, to) == swing(to, new_to) - swing(from, new_from))
    :winds => new_from == from and new_to == to
  }
}

spec fn is_calm_side(from: Sample, to: Sample) -> Bool {
  opaque
  from.wind() is some(a) and to.wind() is some(b) and is_calm(a, b)
}

spec fn swing(from: Sample, to: Sample) -> Int {
  opaque

  claim if from == to { result == 0 }

  if from.wind() is some(a) and to.wind() is some(b) { passes(a, b) } else { 0 }
}

// Whether a side is kept when one end moves, whichever way it's walked.
pub spec fn may_move(wind: Wind, moved: Wind, other: Wind, care: Care) -> Bool {
  (a, b, c) = (Sample.of(wind), Sample.of(moved), Sample.of(other))
  keeps_side(care, a, c, b, c) and keeps_side(care, c, a, c, b)
}

proof fn no_calm_means_no_turn(a: Wind, b: Wind, c: Wind) {
  require not has_calm_point(a, b, c)
  claim passes(a, b) + passes(b, c) + passes(c, a) == 0
  claim not is_calm(b, c), not is_calm(c, b)

  // This ties the signs of the cross products to those of the northward components.
  prove a.v * cross(b, c) + b.v * cross(c, a) + c.v * cross(a, b) == 0
}

// A wind may move if it sweeps its side across no calm.
pub proof fn sweeps(wind: Wind, moved: Wind, other: Wind) {
  require moved == wind or not has_calm_point(wind, moved, other)
  claim may_move(wind, moved, other, :turns)

  if moved == wind { return }
  no_calm_means_no_turn(wind, moved, other)
  prove passes(other, wind) == -passes(wind, other), passes(other, moved) == -passes(moved, other)
}

// Two rounds of care make one, so long as no wind moves in both.
pub proof fn care_adds_up(
  first: [Sample],
  second: [Sample],
  third: [Sample],
  cares: [Care],
  width: Side,
) {
  require has_had_care(first, second, cares, width), has_had_care(second, third, cares, width)
  require keeps_gaps(first, second),
    every i in 0..first.size { second[i] == first[i] or third[i] == second[i] }
  claim has_had_care(first, third, cares, width)
}

// One hole, and the winds before and after rounding.
spec data Moves { before: Grid, after: Grid, holes: Holes, hole: Int }

spec fn Moves.has(self, place: Int) -> Bool {
  @holes.fits(@before) and 0 <= place < @before.winds.size and @holes.at(place) == @hole
}

spec fn Moves.swing_at(self, place: Int) -> Int {
  if 0 <= place < @before.winds.size and place < @after.winds.size {
    swing(@before.winds[place], @after.winds[place])
  } else {
    0
  }
}

// A line from a gap to a neighbor, with the third corners of the triangles to its left and right.
spec data Link { ahead: Int, left: Int, right: Int }

spec fn eastward(width: Side) -> Link { Link { ahead: 1, left: -width, right: width + 1 } }

spec fn southward(width: Side) -> Link { Link { ahead: width, left: width + 1, right: -1 } }

spec fn along_cut(width: Side) -> Link { Link { ahead: width + 1, left: 1, right: width } }

// The swing that a gap leaves for its neighbor to cancel, if both are in the hole.
spec fn Moves.handed_on(self, link: Link, gap: Int) -> Int {
  if @has(gap) and @has(gap + link.ahead) {
    @swing_at(gap + link.right) - @swing_at(gap + link.left)
  } else {
    0
  }
}

spec fn Moves.handed_on_before(self, link: Link, end: Int) -> Int {
  decreases max(end, 0)

  if end <= 0 { 0 } else { @handed_on_before(link, end - 1) + @handed_on(link, end - 1) }
}

// What the gaps before `end` have handed on to the later ones.
spec fn Moves.owed(self, link: Link, end: Int) -> Int {
  @handed_on_before(link, end) - @handed_on_before(link, end - link.ahead)
}

spec fn Moves.balance(self, link: Link, gap: Int) -> Int {
  @handed_on(link, gap) - @handed_on(link, gap - link.ahead)
}

proof fn owes_one_more(moves: Moves, link: Link, gap: Int) {
  claim moves.owed(link, gap + 1) == moves.owed(link, gap) + moves.balance(link, gap)
}

proof fn owes_nothing_at_last(moves: Moves, link: Link, count: Int) {
  require 0 <= count <= link.ahead
  decreases count

  end = moves.before.winds.size
  claim moves.handed_on_before(link, end - count) == moves.handed_on_before(link, end)

  if count > 0 { owes_nothing_at_last(moves, link, count - 1) }
}

// Whether both grids fit the holes, and the rims have had enough care.
spec fn Moves.are_careful(self, cares: [Care]) -> Bool {
  @before.width == @after.width
    and @holes.fits(@before)
    and @holes.fits(@after)
    and are_enough(cares, @before, @holes)
    and has_had_care(@before.winds, @after.winds, cares, @before.width)
}

spec fn Moves.side_change(self, gap: Int, way: Int) -> Int {
  require 0 <= way < 6

  (from, to) = (gap + step(way, @before.width), gap + step(way + 1, @before.width))
  if @has(from) or @has(to) { 0 } else { @swing_at(to) - @swing_at(from) }
}

proof fn turns_on_side(moves: Moves, cares: [Care], gap: Size, way: Int) {
  (before, after) = (moves.before, moves.after)

  require moves.are_careful(cares), moves.has(gap), cares[gap] is :turns, 0 <= way < 6
  require not is_on_edge(before, gap), not is_calm_around(before, gap, 6)

  claim turns_around(after, gap, way + 1) - turns_around(after, gap, way)
    == turns_around(before, gap, way + 1)
      - turns_around(before, gap, way)
      + moves.side_change(gap, way)
  claim not (side(after.winds, after.width, gap, way) is some((a, b)) and is_calm(a, b))
  claim if moves.has(gap + step(way, before.width)) {
    moves.swing_at(gap + step(way, before.width)) == 0
  }

  (from, to) = (gap + step(way, before.width), gap + step(way + 1, before.width))
  prove before.width < gap < before.winds.size - before.width - 1
  prove is_opposite(from - gap, to - gap, before.width)
  prove moves.has(from) == before.winds[from].is_gap(), moves.has(to) == before.winds[to].is_gap()
  prove keeps_side(:turns, before.winds[from], before.winds[to], after.winds[from], after.winds[to])
}

proof fn turns_around_gap(moves: Moves, cares: [Care], gap: Size) {
  (before, after) = (moves.before, moves.after)

  require moves.are_careful(cares), moves.has(gap), cares[gap] is :turns
  require not is_on_edge(before, gap), not is_calm_around(before, gap, 6)

  claim turns_around(after, gap, 6) - turns_around(before, gap, 6)
    == moves.balance(eastward(before.width), gap)
      + moves.balance(southward(before.width), gap)
      + moves.balance(along_cut(before.width), gap)
  claim not is_calm_around(after, gap, 6)

  turns_on_side(moves, cares, gap, 0)
  turns_on_side(moves, cares, gap, 1)
  turns_on_side(moves, cares, gap, 2)
  turns_on_side(moves, cares, gap, 3)
  turns_on_side(moves, cares, gap, 4)
  turns_on_side(moves, cares, gap, 5)
}

proof fn turns_up_to(moves: Moves, cares: [Care], end: Int) {
  (before, after, holes, hole) = (moves.before, moves.after, moves.holes, moves.hole)

  require moves.are_careful(cares), 0 <= end <= before.winds.size
  require care_of(before, holes, hole) is :turns
  decreases end

  claim turns_of(after, holes, hole, end) - turns_of(before, holes, hole, end)
    == moves.owed(eastward(before.width), end)
      + moves.owed(southward(before.width), end)
      + moves.owed(along_cut(before.width), end)
  claim not has_calm_rim(after, holes, hole, end)

  if end == 0 { return }
  turns_up_to(moves, cares, end - 1)
  owes_one_more(moves, eastward(before.width), end - 1)
  owes_one_more(moves, southward(before.width), end - 1)
  owes_one_more(moves, along_cut(before.width), end - 1)
  if moves.has(end - 1) {
    prove not reaches_edge(before, holes, hole, before.winds.size)
    turns_around_gap(moves, cares, end - 1)
  }
}

proof fn care_keeps_hole(moves: Moves, cares: [Care]) {
  (before, after, holes, hole) = (moves.before, moves.after, moves.holes, moves.hole)

  require moves.are_careful(cares)

  claim keeps_hole(before, after, holes, hole)

  (width, end) = (before.width, before.winds.size)
  match care_of(before, holes, hole) {
    :nothing => {}
    :turns => {
      turns_up_to(moves, cares, end)
      owes_nothing_at_last(moves, eastward(width), 1)
      owes_nothing_at_last(moves, southward(width), width)
      owes_nothing_at_last(moves, along_cut(width), width + 1)
    }
    :winds => {
      prove every gap in 0..end {
        every way in 0..6 {
          if holes.at(gap) == hole {
            side(after.winds, width, gap, way) == side(before.winds, width, gap, way)
          }
        }
      }

      same_rims_read_alike(before, after, holes, hole)
    }
  }
}

pub proof fn care_keeps_holes(before: Grid, after: Grid, found: Holes, cares: [Care]) {
  require before.width == after.width, keeps_gaps(before.winds, after.winds)
  require are_enough(cares, before, found),
    has_had_care(before.winds, after.winds, cares, before.width)
  claim keeps_holes(before, after, found)

  prove every hole in 0..found.count() { keeps_hole(before, after, found, hole) } by {
    care_keeps_hole(Moves { before, after, holes: found, hole }, cares)
  }
}
