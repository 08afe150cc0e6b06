import random
import ./helpers { Small, arrow, stormy, tiled_with_gaps }
import ./wind { Wind }

test "any grid passes the final check" (
  winds: List<Wind?>,
  width: Small,
  height: Small,
  max_error: MaxError,
) {
  grid = tiled_with_gaps(winds, width, height)
  packing = pack(grid, max_error)
  expect packed.decode(packing.bytes) == packing.decoded
  expect packing.decoded == rounding.round(grid, max_error)
}

test "a looser limit gives a smaller file" {
  sizes = [0, 2, 10, 50].map(max_error => pack(stormy(60, 50), max_error).bytes.size)
  for i in 1..sizes.size { expect sizes[i] < sizes[i - 1] }
}

// A gentle slope from `u` and `v`, with noise of 0.3. It has two decimals.
fn noisy_field(u: Int, v: Int, slope: Int, percent_missing: Int) -> Grid {
  var noise = random.new(1), gaps = random.new(2)
  winds: List<Wind?> = List.filled_by(200 * 200, i => {
    (x, y) = (i % 200, i / 200)
    wind = arrow(u + slope * y + noise.below(61) - 30, v + slope * x + noise.below(61) - 30)
    if gaps.below(100) < percent_missing { none } else { wind }
  })

  tiled_with_gaps(winds, 200, 200)
}

test "a field that lacks 5% of its winds packs at most a quarter larger" {
  (u, v, slope) = each((-840, 350, 0), (-500, -500, 5), (300, -2000, 20), (40, 20, 0))
  whole = pack(noisy_field(u, v, slope, 0), 50).bytes.size
  expect 4 * pack(noisy_field(u, v, slope, 5), 50).bytes.size <= 5 * whole
}

// The sum of twelve draws is close to a bell curve, and this one's deviation is `spread`.
fn bell(edit rng: random.Rng, spread: F64) -> Int {
  var sum = -6.0
  for _ in 0..12 { sum += rng.float() }
  (sum * spread).round().to_int() else panic("it's small")
}

// A steady wind with noise of 0.3. `u` and `v` are in units of the last decimal.
fn steady_field(
  u: Int,
  v: Int,
  width: Int,
  height: Int,
  decimals: Int,
  percent_missing: Int,
) -> Grid {
  var noise = random.new(1), gaps = random.new(2)
  spread = 0.3 * F64(10.pow(decimals))
  winds: List<Wind?> = List.filled_by(width * height, _ => {
    wind = arrow(u + bell(edit noise, spread), v + bell(edit noise, spread))
    if gaps.below(100) < percent_missing { none } else { wind }
  })

  Grid { ..tiled_with_gaps(winds, width, height), decimals }
}

test "5% gaps in a steady westerly with one decimal cost no more than is promised" {
  whole = pack(steady_field(100, 0, 600, 600, 1, 0), 5).bytes.size
  expect 4 * pack(steady_field(100, 0, 600, 600, 1, 5), 5).bytes.size <= 5 * whole
}
