part of rims

spec fn Tally.is_of(self, grid: Grid, holes: Holes, hole: Int, end: Int) -> Bool {
  require holes.fits(grid), 0 <= end <= grid.winds.size

  @is_on_edge == reaches_edge(grid, holes, hole, end)
    and @is_calm == has_calm_rim(grid, holes, hole, end)
    and @turns == turns_of(grid, holes, hole, end)
}

spec fn care_of(grid: Grid, holes: Holes, hole: Int) -> Care {
  require holes.fits(grid)

  if reaches_edge(grid, holes, hole, grid.winds.size) { return :nothing }
  if reading_of(grid, holes, hole) is :nothing { :turns } else { :winds }
}

// Whether each gap has the care that its hole needs.
pub spec fn are_enough(cares: [Care], grid: Grid, holes: Holes) -> Bool {
  holes.fits(grid) and cares.size == grid.winds.size and every gap in 0..cares.size {
    if holes.at(gap) is some(hole) { cares[gap] == care_of(grid, holes, hole) }
  }
}

pub proof fn same_rims_read_alike(before: Grid, after: Grid, holes: Holes, hole: Int) {
  require holes.fits(before), holes.fits(after), before.width == after.width

  end = before.winds.size
  claim has_rim_changed(before, after, holes, hole, end)
    or reading_of(after, holes, hole) == reading_of(before, holes, hole)

  if has_rim_changed(before, after, holes, hole, end) { return }
  same_rims_tally_alike(before, after, holes, hole, end)
}

proof fn same_rims_tally_alike(before: Grid, after: Grid, holes: Holes, hole: Int, end: Int) {
  require holes.fits(before), holes.fits(after), before.width == after.width
  require 0 <= end <= before.winds.size, not has_rim_changed(before, after, holes, hole, end)
  decreases end
  claim reaches_edge(after, holes, hole, end) == reaches_edge(before, holes, hole, end)
  claim has_calm_rim(after, holes, hole, end) == has_calm_rim(before, holes, hole, end)
  claim turns_of(after, holes, hole, end) == turns_of(before, holes, hole, end)

  if end == 0 { return }
  same_rims_tally_alike(before, after, holes, hole, end - 1)
  if holes.at(end - 1) == hole { same_sides_tally_alike(before, after, end - 1, 6) }
}

proof fn same_sides_tally_alike(before: Grid, after: Grid, gap: Size, ways: Int) {
  require before.width == after.width, 0 <= ways <= 6
  require every way in 0..ways {
    side(after.winds, before.width, gap, way) == side(before.winds, before.width, gap, way)
  }

  decreases ways
  claim is_calm_around(after, gap, ways) == is_calm_around(before, gap, ways)
  claim turns_around(after, gap, ways) == turns_around(before, gap, ways)

  if ways > 0 { same_sides_tally_alike(before, after, gap, ways - 1) }
}
