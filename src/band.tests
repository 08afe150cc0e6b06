import ./helpers { Breeze, Small, arrow, stormy, tiled, tiled_with_gaps }
import ./rounding

fn decoded(bytes: [u8], size: Size, width: Side, max_error: MaxError) -> List<Sample> {
  var winds = List.filled(size, Sample.gap())
  decode(bytes, width, max_error, edit winds)
  winds
}

fn expect_round_trip(winds: [Sample], width: Side, max_error: MaxError) {
  expect decoded(encode(winds, width, max_error), winds.size, width, max_error) == winds
}

test "any winds come back exactly" (winds: List<Wind>, width: Small, max_error: MaxError) {
  expect_round_trip(tiled(winds, width, 3).winds, width, max_error)
}

test "gaps come back as gaps" (winds: List<Wind?>, width: Small, max_error: MaxError) {
  expect_round_trip(tiled_with_gaps(winds, width, 3).winds, width, max_error)
}

test "a band that's all gaps takes almost nothing" {
  gaps = List.filled(40_000, Sample.gap())
  expect encode(gaps, 200, 5).size < 200
  expect_round_trip(gaps, 200, 5)
}

test "light winds come back exactly" (breezes: List<Breeze>, width: Small, max_error: Small) {
  expect_round_trip(tiled(breezes.map(breeze => breeze.wind()), width, 3).winds, width, max_error)
}

test "a wind whose nearest wide step has ten digits comes back exactly" {
  expect_round_trip(
    [Sample.of(arrow(999_999_999, -999_999_999))],
    1,
    each(3, 300_000_000, 999_999_998),
  )
}

test "rounded winds take under a third of the bytes" {
  grid = stormy(60, 50)
  rounded = rounding.round(grid, 20)
  expect 3 * encode(rounded.winds, 60, 20).size < encode(grid.winds, 60, 20).size
  expect_round_trip(rounded.winds, 60, 20)
}

test "a calm sea, which is the densest band, is within the limit for its size" {
  sea = tiled([], 400, 400)
  expect sea.winds.size <= max_winds(encode(sea.winds, 400, 5))
}

test "a damaged band gives winds or a failure" (
  winds: List<Wind?>,
  max_error: MaxError,
  at: u16,
  byte: u8,
) {
  var bytes = encode(tiled_with_gaps(winds, 3, 3).winds, 3, max_error)
  bytes[Int(at) % bytes.size] = byte
  result = decoded(bytes, 9, 3, max_error) catch Damaged(_) { return }
  expect result.size == 9
}

test "a wide patch of wind that's lighter than the limit takes under three bits a wind" {
  winds = List.filled_by(4000, i => arrow(30 + i % 100 / 5, i / 100 - 20))
  rounded = rounding.round(tiled(winds, 100, 40), 500).winds
  expect rounded.all(wind => wind.u % 1001 != 0)
  expect encode(rounded, 100, 500).size < 4000 * 3 / 8
  expect_round_trip(rounded, 100, 500)
}
