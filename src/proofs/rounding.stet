part of rounding

// Whether `room` suits both sides from the wind at i that are opposite its neighbor in one way.
spec fn has_room_beside(
  room: Int,
  wind: Wind,
  winds: [Sample],
  cares: [Care],
  width: Side,
  i: Int,
  way: Int,
) -> Bool {
  require 0 <= way < 6, cares.size == winds.size

  gap = i + holes.step(way, width)
  if not (0 <= gap < winds.size and winds[gap].is_gap()) { return true }
  has_room_toward(room, wind, winds, cares[gap], i + holes.step((way + 1) % 6, width))
    and has_room_toward(room, wind, winds, cares[gap], i + holes.step((way + 5) % 6, width))
}

spec fn has_room_toward(room: Int, wind: Wind, winds: [Sample], care: Care, at: Int) -> Bool {
  if 0 <= at < winds.size and winds[at].wind() is some(other) {
    room <= room_on_side(wind, other, care)
  } else {
    true
  }
}

proof fn moves_with_care(
  before: [Sample],
  after: [Sample],
  cares: [Care],
  width: Side,
  i: Int,
  room: Int,
) {
  require 0 <= i < before.size, cares.size == before.size, after.size == before.size
  require every k in 0..before.size { k == i or after[k] == before[k] }
  require not after[i].is_gap(), after[i].distance(before[i]) <= room
  require before[i].wind() is some(wind)
    and every way in 0..6 { has_room_beside(room, wind, before, cares, width, i, way) }
  claim has_had_care(before, after, cares, width)
}
