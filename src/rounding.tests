import random
import ./comparison { compare }
import ./helpers { Small, arrow, sample_of, stormy, tiled }

fn expect_faithful(grid: Grid, max_error: MaxError, stretch: Int) {
  found = compare(grid, round_in_stretches(grid, max_error, stretch))
  expect found.keeps_every_center()
  expect found.largest_error <= max_error
}

// Rounds each wind alone, as a coder that knew nothing of centers would.
fn plainly_rounded(grid: Grid, max_error: MaxError) -> Grid {
  Grid {
    ..grid,
    winds: grid.winds.map(
      sample => sample_of(sample.wind().map(wind => round_within(wind, max_error, max_error)))
    ),
  }
}

test "any winds keep their centers" (
  winds: List<Wind>,
  width: Small,
  height: Small,
  max_error: MaxError,
  stretch: u8,
) {
  expect_faithful(tiled(winds, width, height), max_error, Int(stretch) + 1)
}

// A drift keeps most winds off the centers, so that they're free to move toward one.
test "light winds keep their centers" (seed: u32, width: Small, max_error: Small, stretch: u8) {
  var rng = random.new(seed)
  (spread, drift) = (2 + rng.below(20), rng.below(10))
  winds =
    List.filled_by(width * 12, _ => { arrow(rng.below(spread) - drift, rng.below(spread) - drift) })

  expect_faithful(tiled(winds, width, 12), max_error, Int(stretch) + 1)
}

test "a storm survives a limit at which plain rounding loses it" {
  grid = stormy(40, 30)
  max_error = each(100, 400, 5000)
  expect compare(grid, grid).triangles.size == 2
  expect not compare(grid, plainly_rounded(grid, max_error)).keeps_every_center()
  expect_faithful(grid, max_error, 500)
}

test "away from the centers, every wind gets the widest step" {
  grid = stormy(40, 30)
  rounded = round_in_stretches(grid, 10, each(1, 50, 83, 500, 5000))
  expect rounded.winds.count(wind => wind.u % 21 != 0 or wind.v % 21 != 0) == 6
}

test "the corners of a borderline triangle stay exact, and other winds are rounded" {
  // The first two winds are opposed, so there's a calm point on the edge between them.
  winds = [arrow(-7, -14), arrow(13, 26), arrow(52, 31), arrow(47, -9), arrow(43, 8), arrow(58, 23)]
  expect round(tiled(winds, 3, 2), 5).winds
    == [
      arrow(-7, -14),
      arrow(13, 26),
      arrow(55, 33),
      arrow(44, -11),
      arrow(43, 8),
      arrow(55, 22),
    ].map(wind => Sample.of(wind))
}

test "a wind isn't rounded past nine digits" {
  strongest = tiled([arrow(999_999_999, -999_999_999)], 2, 2)
  expect_faithful(strongest, each(3, 300_000_000, 999_999_999), 4)
}

test "a limit of 0 changes nothing" { expect round(stormy(9, 9), 0) == stormy(9, 9) }
