import random
import ./helpers { Slight, Small, arrow, stormy, tiled_with_gaps }
import ./wind { Wind }

test "any grid passes the final check" (
  winds: List<Wind?>,
  width: Small,
  height: Small,
  max_error: MaxError,
) {
  grid = tiled_with_gaps(winds, width, height)
  packing = pack(grid, max_error)
  expect packed.decode(packing.bytes) == packing.decoded
  expect packing.decoded == rounding.round(grid, max_error)
}

test "a looser limit gives a smaller file" {
  sizes = [0, 2, 10, 50].map(max_error => pack(stormy(60, 50), max_error).bytes.size)
  for i in 1..sizes.size { expect sizes[i] < sizes[i - 1] }
}

// A gentle slope from `u` and `v`, with noise of 0.3. It has two decimals.
fn noisy_field(u: Int, v: Int, slope: Int, percent_missing: Int) -> Grid {
  var noise = random.new(1), gaps = random.new(2)
  winds: List<Wind?> = List.filled_by(200 * 200, i => {
    (x, y) = (i % 200, i / 200)
    wind = arrow(u + slope * y + noise.below(61) - 30, v + slope * x + noise.below(61) - 30)
    if gaps.below(100) < percent_missing { none } else { wind }
  })

  tiled_with_gaps(winds, 200, 200)
}

test "these fields with two decimals grow by at most a quarter for 5% gaps" {
  (u, v, slope) = each((-840, 350, 0), (-500, -500, 5), (300, -2000, 20), (40, 20, 0))
  whole = pack(noisy_field(u, v, slope, 0), 50).bytes.size
  expect 4 * pack(noisy_field(u, v, slope, 5), 50).bytes.size <= 5 * whole
}

// Adds noise of 0.3 to a speed, and rounds it. The sum of twelve draws is close to a bell curve.
fn noisy(edit rng: random.Rng, thousandths: Int, unit: Int) -> Int {
  var noise = -6.0
  for _ in 0..12 { noise += rng.float() }
  ((F64(thousandths) / 1000.0 + 0.3 * noise) * F64(unit)).round().to_int() else panic("it's small")
}

// A flow from `u` and `v` with noise of 0.3. They're in tenths, and `slope` is in thousandths a
// place.
data Flow { u: Tenths, v: Tenths, slope: Slight, decimals: FewDecimals }
type Tenths = Int where -200 <= it <= 200
type FewDecimals = Int where 0 <= it <= 3

fn packed_bits(flow: Flow, width: Int, height: Int, percent_missing: Int) -> Int {
  var noise = random.new(1), gaps = random.new(2)
  unit = 10.pow(flow.decimals)
  winds: List<Wind?> = List.filled_by(width * height, i => {
    u = noisy(edit noise, 100 * flow.u + flow.slope * (i / width), unit)
    v = noisy(edit noise, 100 * flow.v + flow.slope * (i % width), unit)
    if gaps.below(100) < percent_missing { none } else { arrow(u, v) }
  })

  grid = Grid { ..tiled_with_gaps(winds, width, height), decimals: flow.decimals }
  8 * pack(grid, unit / 2).bytes.size
}

fn expect_promised_cost(flow: Flow, width: Int, height: Int) {
  whole = packed_bits(flow, width, height, 0)
  growth = packed_bits(flow, width, height, 5) - whole
  expect 4 * growth <= whole or 100 * growth <= 45 * width * height
}

test "5% gaps in a steady westerly with one decimal cost no more than is promised" {
  expect_promised_cost(Flow { u: 100, v: 0, slope: 0, decimals: 1 }, 600, 600)
}

type Shape = Int where 0 <= it <= 4

test "5% gaps add at most a quarter, or 0.45 bits a place if that's more" (
  flow: Flow,
  shape: Shape,
) {
  set_time_limit(120s)
  width = [317, 1, 3, 10_000, 100_000][shape]
  expect_promised_cost(flow, width, 100_000.ceil_div(width))
}
