part of rounding

// Whether `room` suits both sides from the wind at i that are opposite its neighbor in one way.
spec fn has_room_beside(
  room: Int,
  wind: Wind,
  winds: [Sample],
  cares: [Care],
  width: Side,
  i: Int,
  way: Int,
) -> Bool {
  require 0 <= way < 6, cares.size == winds.size

  gap = i + holes.step(way, width)
  if not (0 <= gap < winds.size and winds[gap].is_gap()) { return true }
  has_room_toward(room, wind, winds, cares[gap], i + holes.step((way + 1) % 6, width))
    and has_room_toward(room, wind, winds, cares[gap], i + holes.step((way + 5) % 6, width))
}

spec fn has_room_toward(room: Int, wind: Wind, winds: [Sample], care: Care, at: Int) -> Bool {
  if 0 <= at < winds.size and winds[at].wind() is some(other) {
    room <= room_on_side(wind, other, care)
  } else {
    true
  }
}

proof fn moves_with_care(
  before: [Sample],
  after: [Sample],
  cares: [Care],
  width: Side,
  i: Int,
  room: Int,
) {
  require 0 <= i < before.size, cares.size == before.size, after.size == before.size
  require every k in 0..before.size { k == i or after[k] == before[k] }
  require not after[i].is_gap(), after[i].distance(before[i]) <= room
  require before[i].wind() is some(wind)
    and every way in 0..6 { has_room_beside(room, wind, before, cares, width, i, way) }
  claim has_had_care(before, after, cares, width)
}

// Whether only the wind at i has moved, and no further than its triangles allow.
spec fn is_safe_move(
  before: [Sample],
  after: [Sample],
  offset: Size,
  width: Side,
  i: Int,
  room: MaxError,
) -> Bool {
  0 <= i < before.size <= Size.max_items()
    and after.size == before.size
    and (every k in 0..before.size { k == i or after[k] == before[k] })
    and not after[i].is_gap()
    and after[i].distance(before[i]) <= room
    and before[i].wind() is some(wind)
    and (is_steady(before, width, i, room)
      or room <= room_in_triangles(wind, before, offset, width, i))
}

proof fn move_keeps_cell(
  before: [Sample],
  after: [Sample],
  offset: Size,
  width: Side,
  i: Int,
  room: MaxError,
  cell: Int,
) {
  require is_safe_move(before, after, offset, width, i, room)
  require 0 <= cell < before.size - width - 1, not is_on_east_edge(offset + cell, width)
  claim keeps_cell(before, after, cell, width)

  // The wind may be at any of the cell's four corners.
  prove if i == cell { keeps_cell(before, after, cell, width) } by {
    cases is_steady(before, width, i, room)
  }

  prove if i == cell + 1 { keeps_cell(before, after, cell, width) } by {
    cases is_steady(before, width, i, room)
  }

  prove if i == cell + width { keeps_cell(before, after, cell, width) } by {
    cases is_steady(before, width, i, room)
  }

  prove if i == cell + width + 1 { keeps_cell(before, after, cell, width) } by {
    cases is_steady(before, width, i, room)
  }
}

proof fn move_keeps_centers(
  before: [Sample],
  after: [Sample],
  offset: Size,
  width: Side,
  i: Int,
  room: MaxError,
) {
  require is_safe_move(before, after, offset, width, i, room)
  claim keeps_centers(before, after, offset, width)

  prove every cell in 0..before.size - width - 1 {
    if not is_on_east_edge(offset + cell, width) { keeps_cell(before, after, cell, width) }
  } by {
    if not is_on_east_edge(offset + cell, width) {
      move_keeps_cell(before, after, offset, width, i, room, cell)
    }
  }
}
