// Rounds every wind as coarsely as the error limit and its six triangles allow, including those
// that put it on a hole's rim. This is the only step that loses anything.
//
// Winds are rounded in place, one at a time. So each one's leeway is measured against what its
// neighbors are now, and it may use all of it.
import ./grid { Grid, Side, avoids }
import ./holes
import ./leeway { leeway }
import ./promises { is_on_east_edge, is_within, keeps_cell, keeps_centers, keeps_gaps, keeps_holes }
import ./rims { Care, has_had_care, is_opposite, keeps_side, may_move }
import ./sample { Sample, missing }
import ./steps { MaxError, finest_level, nearest_count, step_at }
import ./wind { Component, Wind, distance }

part proofs/rounding

pub fn round(grid: Grid, max_error: MaxError) -> Grid {
  claim result.width == grid.width, result.height == grid.height, result.decimals == grid.decimals
  claim result.fill == grid.fill
  claim keeps_gaps(grid.winds, result.winds)
  claim keeps_centers(grid.winds, result.winds, 0, grid.width)
  claim keeps_holes(grid, result, holes.find(grid))
  claim is_within(grid.winds, result.winds, max_error)
  claim never panics
  claim terminates

  // This doesn't depend on the count of cores, so neither does the result.
  round_in_stretches(grid, max_error, max(128 * grid.width, 1 << 16))
}

// All that it takes to round a list of winds, which may be only a part of the grid's.
data Plan {
  width: Side,
  max_error: MaxError,
  fill: Int?,
  cares: [Care],  // One for each wind in the list.
  offset: Size,   // How many of the grid's winds come before the list.
}

// The plan for `size` of the whole grid's winds, from `offset` on.
inline fn Plan.for_part(self, offset: Size, size: Size) -> Plan {
  require offset + size <= @cares.size

  Plan { ..self, cares: @cares[offset..offset + size], offset }
}

// `stretch` is how many winds a core takes at a time.
fn round_in_stretches(grid: Grid, max_error: MaxError, stretch: Int) -> Grid {
  require stretch > 0
  claim result.width == grid.width, result.height == grid.height, result.decimals == grid.decimals
  claim result.fill == grid.fill
  claim keeps_gaps(grid.winds, result.winds)
  claim keeps_centers(grid.winds, result.winds, 0, grid.width)
  claim keeps_holes(grid, result, holes.find(grid))
  claim is_within(grid.winds, result.winds, max_error)

  // A wind's neighbors are no further than this from it in the list.
  reach = grid.width + 1
  found = holes.find(grid)
  cares = rims.cares(grid, found)
  plan = Plan { width: grid.width, max_error, fill: grid.fill, cares, offset: 0 }

  // Each core leaves the ends of its stretch alone, so that no two of them share a triangle.
  var winds = copy grid.winds
  winds.parallel_chunks(stretch, (start, edit part) => {
    invariant has_had_care(grid.winds, winds, cares, grid.width), avoids(winds, grid.fill)
    invariant every i in 0..winds.size {
      if i >= start or is_near_an_end(i, winds.size, stretch, reach) { winds[i] == grid.winds[i] }
    }

    round_range(edit part, plan.for_part(start, part.size), reach, part.size - reach)
  })

  // The ends are then rounded by one core.
  for index in 0..winds.size.ceil_div(stretch) {
    invariant has_had_care(grid.winds, winds, cares, grid.width), avoids(winds, grid.fill)
    invariant every i in index * stretch..winds.size {
      if is_near_an_end(i, winds.size, stretch, reach) { winds[i] == grid.winds[i] }
    }

    start = index * stretch
    end = min(start + stretch, winds.size)
    spec untouched = winds
    round_range(edit winds, plan, start, min(start + reach, end))
    proof rims.care_adds_up(grid.winds, untouched, winds, cares, grid.width)
    spec half_done = winds
    round_range(edit winds, plan, max(start + reach, end - reach), end)
    proof rims.care_adds_up(grid.winds, half_done, winds, cares, grid.width)
  }

  rounded = Grid {
    width: grid.width,
    height: grid.height,
    decimals: grid.decimals,
    fill: grid.fill,
    winds,
  }

  proof rims.care_keeps_holes(grid, rounded, found, cares)
  rounded
}

// Whether the wind at i is left for the second pass.
spec fn is_near_an_end(i: Int, size: Int, stretch: Int, reach: Int) -> Bool {
  require stretch > 0

  i % stretch < reach or i % stretch >= stretch - reach or i >= size - reach
}

// Rounds the winds from `first` up to `end`.
fn round_range(edit winds: [Sample], plan: Plan, first: Size, end: Int) {
  require end <= winds.size, plan.cares.size == winds.size
  claim keeps_gaps(old winds, winds)
  claim keeps_centers(old winds, winds, plan.offset, plan.width)
  claim has_had_care(old winds, winds, plan.cares, plan.width)
  claim if avoids(old winds, plan.fill) { avoids(winds, plan.fill) }
  claim is_within(old winds, winds, plan.max_error)
  claim every k in 0..winds.size {
    if k < first or k >= end { winds[k] == (old winds)[k] }
  }

  for i in first..end {
    // A triangle that each move keeps is kept by them all.
    invariant keeps_centers(old winds, winds, plan.offset, plan.width)

    // No wind moves twice.
    invariant is_within(old winds, winds, plan.max_error)
    invariant has_had_care(old winds, winds, plan.cares, plan.width)
    invariant if avoids(old winds, plan.fill) { avoids(winds, plan.fill) }

    spec before = winds
    round_one(edit winds, plan, i)

    // Without this step, the search is long, and its result has to be saved.
    proof rims.care_adds_up(old winds, before, winds, plan.cares, plan.width)
  }
}

inline fn round_one(edit winds: [Sample], plan: Plan, i: Int) {
  require 0 <= i < winds.size, plan.cares.size == winds.size
  claim keeps_gaps(old winds, winds)
  claim keeps_centers(old winds, winds, plan.offset, plan.width)
  claim has_had_care(old winds, winds, plan.cares, plan.width)
  claim if avoids(old winds, plan.fill) { avoids(winds, plan.fill) }
  claim winds[i].distance((old winds)[i]) <= plan.max_error
  claim every k in 0..winds.size {
    if k != i { winds[k] == (old winds)[k] }
  }

  Plan { width, max_error, fill, cares, offset } = plan
  wind = winds[i].wind() else return
  room = if is_steady(winds, width, i, max_error) {
    max_error
  } else {
    min(
      max_error,
      min(
        room_in_triangles(wind, winds, offset, width, i),
        room_on_rims(wind, winds, cares, width, i),
      ),
    )
  }

  spec before = winds
  winds[i] = Sample.of(round_within(wind, room, max_error, fill))
  proof move_keeps_centers(before, winds, offset, width, i, room)
  proof moves_with_care(before, winds, cares, width, i, room)
}

// The common case, which needs no cross products: a component has the same sign at all six
// neighbors, none of which is missing, and no move within the error limit can change it.
inline fn is_steady(winds: [Sample], width: Side, i: Int, max_error: MaxError) -> Bool {
  claim if result {
    every way in 0..6 {
      winds.get(i + holes.step(way, width)) is some(next) and not next.is_gap()
    }
  }

  if i <= width or i + width + 1 >= winds.size { return false }

  wind = winds[i]
  var low_u = wind.u, high_u = wind.u, low_v = wind.v, high_v = wind.v
  for step in [-width - 1, -width, -1, 1, width, width + 1] {
    other = winds[i + step]
    (low_u, high_u) = (min(low_u, other.u), max(high_u, other.u))
    (low_v, high_v) = (min(low_v, other.v), max(high_v, other.v))
  }

  is_one_way = ((low_u > 0) & (wind.u > max_error))
    | ((high_u < 0) & (wind.u < -max_error))
    | ((low_v > 0) & (wind.v > max_error))
    | ((high_v < 0) & (wind.v < -max_error))

  // A gap's u is `missing`, which is above every component, so any gap would be the highest.
  is_one_way & (high_u < missing)
}

// The least leeway that the wind has in any of its triangles.
fn room_in_triangles(wind: Wind, winds: [Sample], offset: Size, width: Side, i: Int) -> Int {
  (north, south) = (i - width, i + width)
  var room = Int.max_value()
  if is_cell(i, winds.size, offset, width) {
    room = min(room, room_between(wind, winds[south + 1], winds[i + 1]))
    room = min(room, room_between(wind, winds[south + 1], winds[south]))
  }

  if is_cell(north - 1, winds.size, offset, width) {
    room = min(room, room_between(wind, winds[north - 1], winds[north]))
    room = min(room, room_between(wind, winds[north - 1], winds[i - 1]))
  }

  if is_cell(i - 1, winds.size, offset, width) {
    room = min(room, room_between(wind, winds[i - 1], winds[south]))
  }

  if is_cell(north, winds.size, offset, width) {
    room = min(room, room_between(wind, winds[north], winds[i + 1]))
  }

  room
}

// A triangle with a missing corner has no calm point, wherever its winds go.
inline fn room_between(wind: Wind, b: Sample, c: Sample) -> Int {
  if b.wind() is some(second) and c.wind() is some(third) {
    leeway(wind, second, third)
  } else {
    Int.max_value()
  }
}

// The least leeway that the wind has on any side of a rim.
fn room_on_rims(wind: Wind, winds: [Sample], cares: [Care], width: Side, i: Int) -> Int {
  require 0 <= i < winds.size, cares.size == winds.size
  claim result >= 0
  claim every way in 0..6 { has_room_beside(result, wind, winds, cares, width, i, way) }

  var room = Int.max_value()
  for way in 0..6 {
    invariant room >= 0,
      every done in 0..way { has_room_beside(room, wind, winds, cares, width, i, done) }

    gap = i + holes.step(way, width)
    if not (0 <= gap < winds.size and winds[gap].is_gap()) { continue }

    // The neighbors on either side of the gap each make a triangle with it and this wind, so the
    // sides to them are on its rim. Five sixths of a turn is one sixth the other way.
    for turn in [1, 5] {
      other = winds.get(i + holes.step((way + turn) % 6, width))?.wind() else continue
      room = min(room, room_on_side(wind, other, cares[gap]))
    }
  }

  room
}

// If no side of a rim is ever calm as its ends move, the wind makes as many turns around it as
// before. A side is calm just when a triangle that's squashed onto it is.
fn room_on_side(wind: Wind, other: Wind, care: Care) -> Int {
  claim result >= 0
  claim every moved: Wind {
    if distance(moved, wind) <= result { may_move(wind, moved, other, care) }
  } by {
    if care is :turns { rims.sweeps(wind, moved, other) }
  }

  match care {
    :nothing => Int.max_value()
    :turns => leeway(wind, other, other)
    :winds => 0
  }
}

// Whether the wind at i is a cell's northwest corner.
fn is_cell(i: Int, size: Size, offset: Size, width: Side) -> Bool {
  i >= 0 and i + width + 1 < size and (offset + i + 1) % width != 0
}

// Rounds a wind to the widest step that moves it no further than `room`, and puts neither component
// on the fill, where it would read as missing.
inline fn round_within(wind: Wind, room: Int, max_error: MaxError, fill: Int?) -> Wind {
  require room >= 0
  claim distance(result, wind) <= room
  claim if Sample.of(result).has(fill) { result == wind }

  for level in 0..finest_level {
    step = step_at(level, max_error)
    u = Component.of(nearest_count(wind.u, step) * step) else continue
    v = Component.of(nearest_count(wind.v, step) * step) else continue
    if fill == u or fill == v { continue }
    if distance(Wind { u, v }, wind) <= room { return Wind { u, v } }
  }

  // The finest step is 1, which moves nothing.
  wind
}
