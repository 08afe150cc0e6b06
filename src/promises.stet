// What packing promises, in the words that its claims use. None of this is ever run.
import ./calm { has_calm_point }
import ./centers { Half, Triangle }
import ./grid { Grid, Side }
import ./holes { Holes }
import ./rims { has_rim_changed, reading_of }
import ./sample { Sample }
import ./steps { MaxError }

// All that SPEC.md promises of an unpacked grid.
pub spec fn is_faithful(original: Grid, unpacked: Grid, max_error: MaxError) -> Bool {
  opaque
  unpacked.width == original.width
    and unpacked.height == original.height
    and unpacked.decimals == original.decimals
    and unpacked.fill == original.fill
    and keeps_gaps(original.winds, unpacked.winds)
    and keeps_every_center(original, unpacked)
    and keeps_types(original, unpacked)
    and is_within(original.winds, unpacked.winds, max_error)
}

// Whether every gap is still a gap, and every wind a wind.
pub spec fn keeps_gaps(before: [Sample], after: [Sample]) -> Bool {
  after.size == before.size
    and every i in 0..before.size { after[i].is_gap() == before[i].is_gap() }
}

// Both those in triangles, and those that holes hide.
pub spec fn keeps_every_center(before: Grid, after: Grid) -> Bool {
  keeps_centers(before.winds, after.winds, 0, before.width)
    and keeps_holes(before, after, holes.find(before))
}

// Whether both triangles of every cell are kept. The lists are the part of a grid's that begins at
// `offset`.
pub spec fn keeps_centers(before: [Sample], after: [Sample], offset: Size, width: Side) -> Bool {
  after.size == before.size and every i in 0..before.size - width - 1 {
    if not is_on_east_edge(offset + i, width) { keeps_cell(before, after, i, width) }
  }
}

// The cell's northwest corner is the wind at i.
pub spec fn keeps_cell(before: [Sample], after: [Sample], i: Int, width: Side) -> Bool {
  require after.size == before.size, 0 <= i < before.size - width - 1

  keeps_triangle(before, after, i, i + width + 1, i + 1)
    and keeps_triangle(before, after, i, i + width + 1, i + width)
}

// A triangle with a calm point has exactly the same corners as before, and one without has gained
// none.
spec fn keeps_triangle(before: [Sample], after: [Sample], a: Int, b: Int, c: Int) -> Bool {
  require after.size == before.size,
    0 <= a < before.size,
    0 <= b < before.size,
    0 <= c < before.size

  if is_calm_between(before[a], before[b], before[c]) {
    after[a] == before[a] and after[b] == before[b] and after[c] == before[c]
  } else {
    not is_calm_between(after[a], after[b], after[c])
  }
}

// A triangle with a missing corner has no calm point.
spec fn is_calm_between(a: Sample, b: Sample, c: Sample) -> Bool {
  a.wind() is some(x) and b.wind() is some(y) and c.wind() is some(z) and has_calm_point(x, y, z)
}

pub spec fn is_on_east_edge(i: Int, width: Side) -> Bool { (i + 1) % width == 0 }

// Whether each triangle has the same type of center in both grids, or has none in either.
pub spec fn keeps_types(before: Grid, after: Grid) -> Bool {
  before.width == after.width
    and before.height == after.height
    and every y in 0..before.height - 1 {
      every x in 0..before.width - 1 { keeps_cell_types(before, after, x, y) }
    }
}

pub spec fn keeps_cell_types(before: Grid, after: Grid, x: Int, y: Int) -> Bool {
  require before.width == after.width, before.height == after.height
  require 0 <= x < before.width - 1, 0 <= y < before.height - 1

  every half: Half {
    triangle = Triangle { x: u32(x), y: u32(y), half }
    triangle.corners(after)?.kind(half) == triangle.corners(before)?.kind(half)
  }
}

pub spec fn keeps_holes(before: Grid, after: Grid, found: Holes) -> Bool {
  found.fits(before)
    and found.fits(after)
    and every hole in 0..found.count() { keeps_hole(before, after, found, hole) }
}

// A hole reads the same as before, and if it hides a center, no wind on its rim has changed.
pub spec fn keeps_hole(before: Grid, after: Grid, found: Holes, hole: Int) -> Bool {
  require found.fits(before), found.fits(after)

  was = reading_of(before, found, hole)
  reading_of(after, found, hole) == was
    and (was is :nothing or not has_rim_changed(before, after, found, hole, before.winds.size))
}

pub spec fn is_within(before: [Sample], after: [Sample], max_error: MaxError) -> Bool {
  after.size == before.size
    and every i in 0..before.size { after[i].distance(before[i]) <= max_error }
}
