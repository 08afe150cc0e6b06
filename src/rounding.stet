// Rounds every wind as coarsely as the error limit and its six triangles allow. This is the only
// step that loses anything.
//
// Winds are rounded in place, one at a time. So each one's leeway is measured against what its
// neighbors are now, and it may use all of it.
import ./grid { Grid, Side }
import ./leeway { leeway }
import ./steps { MaxError, nearest_count, step_at }
import ./wind { Component, Wind, distance }

pub fn round(grid: Grid, max_error: MaxError) -> Grid {
  // This doesn't depend on the count of cores, so neither does the result.
  round_in_stretches(grid, max_error, max(128 * grid.width, 1 << 16))
}

// `stretch` is how many winds a core takes at a time.
fn round_in_stretches(grid: Grid, max_error: MaxError, stretch: Int) -> Grid {
  require stretch > 0

  // A wind's neighbors are no further than this from it in the list.
  reach = grid.width + 1

  // Each core leaves the ends of its stretch alone, so that no two of them share a triangle.
  var winds = copy grid.winds
  winds.parallel_chunks(stretch, (start, edit part) => {
    for i in reach..part.size - reach { round_one(edit part, start, grid.width, i, max_error) }
  })

  for start in 0..winds.size by stretch {
    end = min(start + stretch, winds.size)
    for i in start..min(start + reach, end) { round_one(edit winds, 0, grid.width, i, max_error) }
    for i in max(start + reach, end - reach)..end {
      round_one(edit winds, 0, grid.width, i, max_error)
    }
  }

  Grid { width: grid.width, height: grid.height, decimals: grid.decimals, winds }
}

// `winds` is the part of a grid's list that begins at `start`.
inline fn round_one(edit winds: [Wind], start: Size, width: Side, i: Int, max_error: MaxError) {
  room = if is_steady(winds, width, i, max_error) {
    max_error
  } else {
    min(max_error, room_in_triangles(winds, start, width, i))
  }

  winds[i] = round_within(winds[i], room, max_error)
}

// The common case, which needs no cross products: a component has the same sign at all six
// neighbors, and no move within the error limit can change it.
inline fn is_steady(winds: [Wind], width: Side, i: Int, max_error: MaxError) -> Bool {
  if i <= width or i + width + 1 >= winds.size { return false }

  var low = winds[i], high = winds[i]
  for offset in [-width - 1, -width, -1, 1, width, width + 1] {
    other = winds[i + offset]
    low = Wind { u: min(low.u, other.u), v: min(low.v, other.v) }
    high = Wind { u: max(high.u, other.u), v: max(high.v, other.v) }
  }

  wind = winds[i]
  ((low.u > 0) & (wind.u > max_error))
    | ((high.u < 0) & (wind.u < -max_error))
    | ((low.v > 0) & (wind.v > max_error))
    | ((high.v < 0) & (wind.v < -max_error))
}

// The least leeway that the wind has in any of its triangles.
fn room_in_triangles(winds: [Wind], start: Size, width: Side, i: Int) -> Int {
  wind = winds[i]
  (north, south) = (i - width, i + width)
  var room = Int.max_value()
  if is_cell(i, winds.size, start, width) {
    room = min(room, leeway(wind, winds[south + 1], winds[i + 1]))
    room = min(room, leeway(wind, winds[south + 1], winds[south]))
  }

  if is_cell(north - 1, winds.size, start, width) {
    room = min(room, leeway(wind, winds[north - 1], winds[north]))
    room = min(room, leeway(wind, winds[north - 1], winds[i - 1]))
  }

  if is_cell(i - 1, winds.size, start, width) {
    room = min(room, leeway(wind, winds[i - 1], winds[south]))
  }

  if is_cell(north, winds.size, start, width) {
    room = min(room, leeway(wind, winds[north], winds[i + 1]))
  }

  room
}

// Whether the wind at i is a cell's northwest corner.
fn is_cell(i: Int, size: Size, start: Size, width: Side) -> Bool {
  i >= 0 and i + width + 1 < size and (start + i + 1) % width != 0
}

// Rounds a wind to the widest step that moves it no further than `room`.
inline fn round_within(wind: Wind, room: Int, max_error: MaxError) -> Wind {
  for level in 0..30 {
    step = step_at(level, max_error)
    u = Component.of(nearest_count(wind.u, step) * step) else continue
    v = Component.of(nearest_count(wind.v, step) * step) else continue
    if distance(Wind { u, v }, wind) <= room { return Wind { u, v } }
  }

  wind
}
