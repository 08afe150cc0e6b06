import random
import ./helpers { Small }

fn expect_round_trip(values: [Component], width: Side) {
  expect decode(encode(values, width), values.size, width) == values
}

test "decoding undoes encoding" (values: List<Component>, width: Small) {
  expect_round_trip(values[..values.size - values.size % width], width)
}

test "the wildest swings are coded exactly" {
  var rng = random.new(each(0..4))
  swings = List.filled_by(600, _ => Component([-999_999_999, 0, 999_999_999][rng.below(3)]))
  expect_round_trip(swings, each(1, 2, 30, 600))
}

test "a slope takes almost nothing" {
  slope = List.filled_by(10_000, i => Component(3 * (i % 100) - 7 * (i / 100)))
  expect best_predictor(slope, 100) == :slope
  expect encode(slope, 100).size < 200
  expect_round_trip(slope, 100)
}

test "noise takes less than a bit more than its entropy" {
  var rng = random.new(1)
  bits = each(1, 4, 12, 29)
  noise = List.filled_by(8000, _ => Component(rng.below(1 << bits)))
  expect best_predictor(noise, 100) == :noisy
  expect encode(noise, 100).size < 1000 * (bits + 1)
  expect_round_trip(noise, 100)
}

test "a damaged plane gives values or a failure" (values: List<Component>, at: u16, byte: u8) {
  var bytes = encode(values + [0], 1)
  bytes[Int(at) % bytes.size] = byte
  decoded = decode(bytes, values.size + 1, 1) catch Damaged(_) { return }
  expect decoded.size == values.size + 1
}
