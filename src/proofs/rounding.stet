part of rounding

// Whether `room` suits both sides from the wind at i that are opposite its neighbor in one way.
spec fn has_room_beside(
  room: Int,
  wind: Wind,
  winds: [Sample],
  cares: [Care],
  width: Side,
  i: Int,
  way: Int,
) -> Bool {
  require 0 <= way < 6, cares.size == winds.size

  gap = i + holes.step(way, width)
  if not (0 <= gap < winds.size and winds[gap].is_gap()) { return true }
  has_room_toward(room, wind, winds, cares[gap], i + holes.step((way + 1) % 6, width))
    and has_room_toward(room, wind, winds, cares[gap], i + holes.step((way + 5) % 6, width))
}

spec fn has_room_toward(room: Int, wind: Wind, winds: [Sample], care: Care, at: Int) -> Bool {
  if 0 <= at < winds.size and winds[at].wind() is some(other) {
    room <= room_on_side(wind, other, care)
  } else {
    true
  }
}

proof fn moves_with_care(
  before: [Sample],
  after: [Sample],
  cares: [Care],
  width: Side,
  i: Int,
  room: Int,
) {
  require 0 <= i < before.size, cares.size == before.size, after.size == before.size
  require every k in 0..before.size { k == i or after[k] == before[k] }
  require not after[i].is_gap(), after[i].distance(before[i]) <= room
  require before[i].wind() is some(wind)
    and every way in 0..6 { has_room_beside(room, wind, before, cares, width, i, way) }
  claim has_had_care(before, after, cares, width)

  wind = before[i].wind() else return
  moved = after[i].wind() else return
  prove every gap in 0..before.size {
    every from in 0..before.size {
      every to in 0..before.size {
        if before[gap].is_gap() and is_opposite(from - gap, to - gap, width) {
          keeps_side(cares[gap], before[from], before[to], after[from], after[to])
        }
      }
    }
  } by {
    if from == i or to == i {
      at = if from == i { to } else { from }
      finds_side(room, wind, before, cares, width, i, gap, at)
      if before[at].wind() is some(other) {
        prove distance(moved, wind) <= room_on_side(wind, other, cares[gap])
        prove may_move(wind, moved, other, cares[gap])
      }
    }
  }
}

proof fn finds_side(
  room: Int,
  wind: Wind,
  winds: [Sample],
  cares: [Care],
  width: Side,
  i: Int,
  gap: Int,
  at: Int,
) {
  require cares.size == winds.size, 0 <= gap < winds.size, winds[gap].is_gap()
  require every way in 0..6 { has_room_beside(room, wind, winds, cares, width, i, way) }
  require is_opposite(i - gap, at - gap, width) or is_opposite(at - gap, i - gap, width)
  claim has_room_toward(room, wind, winds, cares[gap], at)

  prove has_room_beside(room, wind, winds, cares, width, i, 0)
  prove has_room_beside(room, wind, winds, cares, width, i, 1)
  prove has_room_beside(room, wind, winds, cares, width, i, 2)
  prove has_room_beside(room, wind, winds, cares, width, i, 3)
  prove has_room_beside(room, wind, winds, cares, width, i, 4)
  prove has_room_beside(room, wind, winds, cares, width, i, 5)
}
