// Compares what the holes of two grids hide. The grids have the same gaps.
import parallel
import ./comparison { Outcome }
import ./grid { Grid }
import ./holes { Bounds, Holes }
import ./promises { keeps_hole, keeps_holes }
import ./rims { Reading }

// A hole that hides a center in either grid.
pub data ListedHole { bounds: Bounds, before: Reading, after: Reading, has_rim_changed: Bool }

pub fn ListedHole.outcome(self) -> Outcome {
  if not @has_rim_changed { return :kept }
  if @after == @before { return :disturbed }
  if not @before.hides_center() { return :created }
  if @after.hides_center() { :changed } else { :erased }
}

// Whether `listed` has just the holes before `end` that hide a center in either grid, in order, and
// tells the truth about each.
pub spec fn lists(listed: [ListedHole], before: Grid, after: Grid, holes: Holes, end: Int) -> Bool {
  require holes.fits(before), holes.fits(after), 0 <= end <= holes.count()
  decreases end

  if end == 0 { return listed.size == 0 }
  hole = end - 1
  (was, now) = (rims.reading_of(before, holes, hole), rims.reading_of(after, holes, hole))
  if was is :nothing and now is :nothing { return lists(listed, before, after, holes, hole) }
  listed.last() is some(last)
    and holes.is_bounded_by(before, hole, last.bounds, before.winds.size)
    and last.before == was
    and last.after == now
    and last.has_rim_changed == rims.has_rim_changed(before, after, holes, hole, before.winds.size)
    and lists(listed[..listed.size - 1], before, after, holes, hole)
}

pub fn compare(before: Grid, after: Grid, holes: Holes) -> List<ListedHole> {
  proved require holes.fits(before), holes.fits(after), before.width == after.width
  claim lists(result, before, after, holes, holes.count())
  claim result.all(hole => hole.outcome() is :kept) == keeps_holes(before, after, holes)
  claim never panics

  if holes.count() == 0 { return [] }

  (were, are) =
    parallel.both_complete(() => rims.readings(before, holes), () => rims.readings(after, holes))
  (changes, boxes) =
    parallel.both_complete(() => rims.changes(before, after, holes), () => holes.bounds(before))
  var listed = List<ListedHole>()
  for hole, bounds in boxes {
    invariant listed.all(each => each.outcome() is :kept)
      == every done in 0..hole { keeps_hole(before, after, holes, done) }

    proof rims.same_rims_read_alike(before, after, holes, hole)
    if were[hole].hides_center() or are[hole].hides_center() {
      listed.push(ListedHole {
        bounds,
        before: were[hole],
        after: are[hole],
        has_rim_changed: changes[hole],
      })
    }
  }

  listed
}
