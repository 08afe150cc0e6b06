// Compares what the holes of two grids hide. The grids have the same gaps.
import parallel
import ./comparison { Outcome }
import ./grid { Grid }
import ./holes { Bounds, Holes }
import ./rims { Reading }

// A hole that hides a center in either grid.
pub data ListedHole { bounds: Bounds, before: Reading, after: Reading, has_rim_changed: Bool }

pub fn ListedHole.outcome(self) -> Outcome {
  if not @has_rim_changed { return :kept }
  if @after == @before { return :disturbed }
  if not @before.hides_center() { return :created }
  if @after.hides_center() { :changed } else { :erased }
}

pub fn compare(before: Grid, after: Grid, holes: Holes) -> List<ListedHole> {
  if holes.count() == 0 { return [] }

  (were, are) =
    parallel.both_complete(() => rims.readings(before, holes), () => rims.readings(after, holes))
  (changes, boxes) =
    parallel.both_complete(() => rims.changes(before, after, holes), () => holes.bounds(before))
  var listed = List<ListedHole>()
  for hole, bounds in boxes {
    if were[hole].hides_center() or are[hole].hides_center() {
      listed.push(ListedHole {
        bounds,
        before: were[hole],
        after: are[hole],
        has_rim_changed: changes[hole],
      })
    }
  }

  listed
}
