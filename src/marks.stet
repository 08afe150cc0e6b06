// Notices the commonest numbers that mark a missing wind, in case --fill was forgotten.
import ./grid { Decimals, Grid }
import ./sample { Sample }

pub data Mark { x: Int, y: Int, number: Int }

// The mark that this wind has for both components, if any.
spec fn mark_at(sample: Sample, decimals: Decimals) -> Int? {
  wind = try sample.wind()
  [-9999, -999, 999, 9999].first_where(n => wind.u == n * 10.power(decimals) and wind.v == wind.u)
}

spec fn has_no_mark(winds: [Sample], decimals: Decimals) -> Bool {
  every sample in winds { mark_at(sample, decimals) is none }
}

// Returns the first wind, in reading order, that looks like a mark.
pub fn first_in(grid: Grid) -> Mark? {
  claim if result is some(mark) {
    0 <= mark.x < grid.width
      and 0 <= mark.y < grid.height
      and mark_at(grid.row(mark.y)[mark.x], grid.decimals) == mark.number
      and has_no_mark(grid.winds[..mark.y * grid.width + mark.x], grid.decimals)
  } else {
    has_no_mark(grid.winds, grid.decimals)
  }

  unit = 10.pow(grid.decimals)
  for i, sample in grid.winds {
    size = Int(sample.u).abs()
    if sample.u == sample.v and (size == 999 * unit or size == 9999 * unit) {
      return Mark { x: i % grid.width, y: i / grid.width, number: sample.u / unit }
    }
  }

  none
}
