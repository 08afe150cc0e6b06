import random
import ./grid { Grid }
import ./sample { Sample }
import ./wind { Wind }

pub fn arrow(u: Int, v: Int) -> Wind { Wind { u: i32(u), v: i32(v) } }

pub fn sample_of(wind: Wind?) -> Sample {
  if wind is some(given) { Sample.of(given) } else { Sample.gap() }
}

// Among winds this small, ties, zeros and winds in one line are common.
pub type Slight = Int where -4 <= it <= 4
pub data Breeze { u: Slight, v: Slight }

pub fn Breeze.wind(self) -> Wind { arrow(@u, @v) }

pub type Small = Int where 1 <= it <= 9

// Repeats the winds until they cover the grid. With none, it's all calm.
pub fn tiled(winds: [Wind], width: Int, height: Int) -> Grid {
  tiled_with_gaps(winds.map(wind => some(wind)), width, height)
}

// The same, where none is a gap.
pub fn tiled_with_gaps(winds: [Wind?], width: Int, height: Int) -> Grid {
  samples = List.filled_by(width * height, i => {
    sample_of(if winds.is_empty() { arrow(0, 0) } else { winds[i % winds.size] })
  })

  Grid { width, height, decimals: 0, winds: samples }
}

// A westerly with a storm and a saddle in it, and a little noise.
pub fn stormy(width: Int, height: Int) -> Grid {
  var rng = random.new(1)
  winds = List.filled_by(width * height, i => {
    east = 12.0 * F64(i % width) / F64(width) - 6.1
    north = 6.1 - 12.0 * F64(i / width) / F64(height)
    swirl = 4000.0 / (1.0 + east * east + north * north)
    (u, v) = (900.0 - swirl * north, swirl * east)
    Sample.of(
      arrow(
        u.to_int_clamped(-9999, 9999) + rng.below(9),
        v.to_int_clamped(-9999, 9999) + rng.below(9),
      )
    )
  })

  Grid { width, height, decimals: 2, winds }
}

// Each # is a gap. `flow` is given a place's column and row.
pub fn drawn(rows: [Str], flow: fn(Int, Int) -> Wind) -> Grid {
  width = rows[0].size
  places: List<Wind?> = List.filled_by(width * rows.size, i => {
    if rows[i / width][i % width] == '#' { none } else { flow(i % width, i / width) }
  })

  tiled_with_gaps(places, width, rows.size)
}

// Gives a grid a fill. Each wind that has it for a component becomes a gap.
pub fn with_fill(grid: Grid, fill: Int) -> Grid {
  winds = grid.winds.map(sample => {
    if sample.u == fill or sample.v == fill { Sample.gap() } else { sample }
  })

  Grid { ..grid, fill, winds }
}
