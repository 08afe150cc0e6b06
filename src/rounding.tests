import random
import ./comparison { compare }
import ./helpers {
  Slight, Small, arrow, drawn, sample_of, stormy, tiled, tiled_with_gaps, with_fill,
}

fn expect_faithful(grid: Grid, max_error: MaxError, stretch: Int) {
  found = compare(grid, round_in_stretches(grid, max_error, stretch))
  expect found.keeps_every_center()
  expect found.largest_error <= max_error
}

// Rounds each wind alone, as a coder that knew nothing of centers would.
fn plainly_rounded(grid: Grid, max_error: MaxError) -> Grid {
  Grid {
    ..grid,
    winds: grid.winds.map(
      sample => sample_of(sample.wind().map(wind => round_within(wind, max_error, max_error, none)))
    ),
  }
}

test "any winds keep their centers" (
  winds: List<Wind>,
  width: Small,
  height: Small,
  max_error: MaxError,
  stretch: u8,
) {
  expect_faithful(tiled(winds, width, height), max_error, Int(stretch) + 1)
}

// Draws a spread and a drift below those given, and then winds within them. The drift keeps most
// winds off the centers, so that they're free to move toward one.
fn light_winds(
  seed: u32,
  width: Int,
  height: Int,
  spreads: Int = 40,
  drifts: Int = 15,
  has_gaps: Bool = false,
) -> Grid {
  var rng = random.new(seed)
  (spread, drift) = (2 + rng.below(spreads), rng.below(drifts))
  rarity: Int? = if has_gaps { 2 + rng.below(8) } else { none }
  winds: List<Wind?> = List.filled_by(width * height, _ => {
    if rarity is some(one_in) and rng.below(one_in) == 0 { return none }
    arrow(rng.below(spread) - drift, rng.below(spread) - drift)
  })

  tiled_with_gaps(winds, width, height)
}

test "light winds keep their centers" (seed: u32, width: Small, max_error: Small, stretch: u8) {
  grid = light_winds(seed, width, 12, spreads: 20, drifts: 10)
  expect_faithful(grid, max_error, Int(stretch) + 1)
}

test "a storm survives a limit at which plain rounding loses it" {
  grid = stormy(40, 30)
  max_error = each(100, 400, 5000)
  expect compare(grid, grid).triangles.size == 2
  expect not compare(grid, plainly_rounded(grid, max_error)).keeps_every_center()
  expect_faithful(grid, max_error, 500)
}

test "away from the centers, every wind gets the widest step" {
  grid = stormy(40, 30)
  rounded = round_in_stretches(grid, 10, each(1, 50, 83, 500, 5000))
  expect rounded.winds.count(wind => wind.u % 21 != 0 or wind.v % 21 != 0) == 6
}

test "the corners of a borderline triangle stay exact, and other winds are rounded" {
  // The first two winds are opposed, so there's a calm point on the edge between them.
  winds = [arrow(-7, -14), arrow(13, 26), arrow(52, 31), arrow(47, -9), arrow(43, 8), arrow(58, 23)]
  expect round(tiled(winds, 3, 2), 5).winds
    == [
      arrow(-7, -14),
      arrow(13, 26),
      arrow(55, 33),
      arrow(44, -11),
      arrow(43, 8),
      arrow(55, 22),
    ].map(wind => Sample.of(wind))
}

test "a wind isn't rounded past nine digits" {
  strongest = tiled([arrow(999_999_999, -999_999_999)], 2, 2)
  expect_faithful(strongest, each(3, 300_000_000, 999_999_999), 4)
}

test "a limit of 0 changes nothing" { expect round(stormy(9, 9), 0) == stormy(9, 9) }

test "any winds and gaps keep their centers" (
  winds: List<Wind?>,
  width: Small,
  height: Small,
  max_error: MaxError,
  stretch: u8,
) {
  expect_faithful(tiled_with_gaps(winds, width, height), max_error, Int(stretch) + 1)
}

test "light winds put no center into a hole, and take none out" (
  seed: u32,
  max_error: Small,
  stretch: u8,
) {
  expect_faithful(light_winds(seed, 14, 14, has_gaps: true), max_error, Int(stretch) + 1)
}

// The gaps in the corners leave no whole triangle, so only the hole can hold the winds back.
const eye: [Str; 3] = ["..#", ".#.", "#.."]

test "the rim of a hole that hides a storm stays exact" {
  grid = drawn(eye, (x, y) => arrow(703 * (y - 1) + 12, 907 * (x - 1) - 17))
  expect round(grid, 50) == grid
}

test "the rim of a hole that hides nothing is rounded, even across due east" {
  grid = drawn(eye, (x, y) => arrow(1000 + x, 7 * y - 9))
  expect round(grid, 50) == drawn(eye, (_, _) => arrow(1010, 0))
}

test "a storm just outside a hole isn't rounded into it" {
  grid = drawn(eye, (x, y) => arrow(700 * (y - 1), 900 * (x - 1) + 930))
  expect not compare(grid, plainly_rounded(grid, 50)).keeps_every_center()
  expect_faithful(grid, 50, 9)
}

test "a hole on the edge holds no wind back, even with a calm on its rim" {
  grid = tiled_with_gaps([arrow(-13, -13), arrow(26, 26), none, none], 2, 2)
  expect round(grid, 5) == tiled_with_gaps([arrow(-11, -11), arrow(22, 22), none, none], 2, 2)
}

test "a wind that would be rounded to the fill takes a finer step" {
  row = tiled([arrow(98, 31), arrow(31, 102), arrow(31, 31)], 3, 1)
  expect round(row, 5) == tiled([arrow(99, 33), arrow(33, 99), arrow(33, 33)], 3, 1)
  expect round(with_fill(row, 99), 5)
    == with_fill(tiled([arrow(100, 30), arrow(30, 100), arrow(33, 33)], 3, 1), 99)
}

test "winds near the fill keep their centers, and none lands on it" (
  seed: u32,
  fill: Slight,
  max_error: Small,
  stretch: u8,
) {
  grid = with_fill(light_winds(seed, 14, 14), fill)
  rounded = round_in_stretches(grid, max_error, Int(stretch) + 1)
  expect rounded.fill == grid.fill
  expect rounded.winds.all(sample => sample.u != fill and sample.v != fill)
  expect_faithful(grid, max_error, Int(stretch) + 1)
}

test "a fill that's far from every wind changes no rounding" {
  grid = stormy(40, 30)
  expect round(with_fill(grid, -999_900), 50).winds == round(grid, 50).winds
}
