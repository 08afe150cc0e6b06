import random
import ./helpers { Slight, Small, arrow, stormy, tiled_with_gaps }
import ./wind { Wind }

test "any grid passes the final check" (
  winds: List<Wind?>,
  width: Small,
  height: Small,
  max_error: MaxError,
) {
  grid = tiled_with_gaps(winds, width, height)
  packing = pack(grid, max_error)
  expect packed.decode(packing.bytes) == packing.decoded
  expect packing.decoded == rounding.round(grid, max_error)
}

// This is no rule. A limit near the speed of the wind can give a larger file.
test "a strong storm's file shrinks as the limit grows from 0 to 0.5" {
  sizes = [0, 2, 10, 50].map(max_error => pack(stormy(60, 50), max_error).bytes.size)
  for i in 1..sizes.size { expect sizes[i] < sizes[i - 1] }
}

type Noise =
  | even  // anything up to 0.3 either way, in hundredths
  | bell  // a bell curve with a deviation of 0.3

fn Noise.draw(self, edit rng: random.Rng) -> F64 {
  match self {
    :even => F64(rng.below(61) - 30) / 100.0
    :bell => {
      // The sum of twelve draws is close to a bell curve.
      var sum = -6.0
      for _ in 0..12 { sum += rng.float() }
      0.3 * sum
    }
  }
}

// A noisy flow from `u` and `v`. They're in tenths, and `slope` is in thousandths a place.
data Flow { u: Int, v: Int, slope: Int, decimals: Int, noise: Noise }

// Adds noise to a speed, and rounds it to the flow's decimals.
fn Flow.component(self, edit rng: random.Rng, thousandths: Int) -> Int {
  speed = F64(thousandths) / 1000.0 + @noise.draw(edit rng)
  (speed * F64(10.pow(@decimals))).round().to_int() else panic("it's small")
}

fn noisy_field(flow: Flow, width: Int, height: Int, percent_missing: Int) -> Grid {
  var noise_rng = random.new(1), gap_rng = random.new(2)
  winds: List<Wind?> = List.filled_by(width * height, i => {
    u = flow.component(edit noise_rng, 100 * flow.u + flow.slope * (i / width))
    v = flow.component(edit noise_rng, 100 * flow.v + flow.slope * (i % width))
    if gap_rng.below(100) < percent_missing { none } else { arrow(u, v) }
  })

  Grid { ..tiled_with_gaps(winds, width, height), decimals: flow.decimals }
}

// Returns the bits that the whole field takes at a limit of 0.5, and those that 5% gaps add.
fn cost_of_gaps(flow: Flow, width: Int, height: Int) -> (Int, Int) {
  limit = 10.pow(flow.decimals) / 2
  whole = 8 * pack(noisy_field(flow, width, height, 0), limit).bytes.size
  with_gaps = 8 * pack(noisy_field(flow, width, height, 5), limit).bytes.size
  (whole, with_gaps - whole)
}

test "these fields with two decimals grow by at most a quarter for 5% gaps" {
  (u, v, slope) = each((-84, 35, 0), (-50, -50, 50), (30, -200, 200), (4, 2, 0))
  (whole, growth) = cost_of_gaps(Flow { u, v, slope, decimals: 2, noise: :even }, 200, 200)
  expect 4 * growth <= whole
}

fn expect_promised_cost(flow: Flow, width: Int, height: Int) {
  (whole, growth) = cost_of_gaps(flow, width, height)
  expect 4 * growth <= whole or 100 * growth <= 45 * width * height
}

test "5% gaps in a steady westerly with one decimal cost no more than is promised" {
  expect_promised_cost(Flow { u: 100, v: 0, slope: 0, decimals: 1, noise: :bell }, 600, 600)
}

type Tenths = Int where -200 <= it <= 200
type FewDecimals = Int where 0 <= it <= 3
type Shape = Int where 0 <= it <= 4

test "5% gaps add at most a quarter, or 0.45 bits a place if that's more" (
  u: Tenths,
  v: Tenths,
  slope: Slight,
  decimals: FewDecimals,
  shape: Shape,
) {
  set_time_limit(120s)
  width = [317, 1, 3, 10_000, 100_000][shape]
  expect_promised_cost(Flow { u, v, slope, decimals, noise: :bell }, width, 100_000.ceil_div(width))
}
