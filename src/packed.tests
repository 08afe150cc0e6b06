import codec
import ./helpers { Small, arrow, stormy, tiled, tiled_with_gaps, with_fill }
import ./wind { Wind }
import ./rounding

fn rounded_storm() -> Grid { rounding.round(stormy(8, 6), 50) }

fn sample() -> List<u8> { encode_in_bands(rounded_storm(), 50, 4) }

fn with_new_checksum(take bytes: List<u8>) -> List<u8> {
  end = bytes.size - 4
  bytes.store_le32(end, crc.crc32(0, bytes[..end]))
  bytes
}

test "decoding undoes encoding" (
  winds: List<Wind>,
  width: Small,
  height: Small,
  decimals: Decimals,
  max_error: MaxError,
  band_rows: Small,
) {
  grid = Grid { ..tiled(winds, width, height), decimals }
  expect decode(encode_in_bands(grid, max_error, band_rows)) == grid
}

test "decoding undoes encoding, whichever bands have gaps" (
  winds: List<Wind?>,
  width: Small,
  height: Small,
  max_error: MaxError,
  band_rows: Small,
) {
  grid = tiled_with_gaps(winds, width, height)
  expect decode(encode_in_bands(grid, max_error, band_rows)) == grid
}

test "a changed bit is refused, wherever it is" {
  bytes = sample()
  for bit in 0..8 * bytes.size {
    var damaged = copy bytes
    damaged[bit / 8] ^= u8(1) << (bit % 8)
    if bit < 32 {
      expect decode(damaged) fails :not_packed
    } else {
      expect decode(damaged) fails :bad_checksum
    }
  }
}

test "a file that's cut short or added to is refused" {
  bytes = sample()
  for size in 4..bytes.size { expect decode(bytes[..size]) fails :bad_checksum }
  expect decode(bytes + [0]) fails :bad_checksum
  expect decode(with_new_checksum(bytes + [0])) fails :malformed
}

test "a forged size takes no memory" {
  var bytes = sample()
  for at in [4, 8, 12] { bytes.store_le32(at, 2_000_000_000) }
  expect decode(with_new_checksum(bytes)) fails :malformed
}

test "a forged file gives a grid or is refused" (changes: List<(u8, u8)>) {
  var bytes = sample()
  for (at, byte) in changes.first_items(3) { bytes[4 + Int(at) % (bytes.size - 4)] = byte }
  _ = decode(with_new_checksum(bytes)) catch problem {
    expect problem is :malformed
    return
  }
}

// It has two bands, a run of corrections and differences of every size.
fn first_version_grid() -> Grid {
  winds = List.filled_by(24, i => {
    if i % 7 < 2 { arrow(i * i * i * i, -i) } else { arrow(11 * i, 33 - 11 * (i / 4)) }
  })

  Grid { ..tiled(winds, 4, 6), decimals: 2 }
}

const first_version_lines: List<Text> = [
  "5343503104000000060000000400000005000000023b18010fa3b5562a1edff57ed2feca758a601ce55d8de0",
  "8d94800c051225844928476a1f7f60001459edf1889b2dde0ffe613485d14e709800000000271400ff3062cc",
  "380b4b831e4d063e1fd4aaa000000008007045c10dff9000089db7ff137cff49a006ee2a25",
]

// If this fails, the files that people have kept can't be read. Give the new format a new magic.
test "a file from the first version still decodes" {
  bytes = codec.from_hex(first_version_lines.join("")) else panic("it's hex")
  expect decode(bytes) == first_version_grid()
}

test "a grid without a fill is packed as the first version packed it" {
  expect codec.hex(encode_in_bands(first_version_grid(), 5, 4)) == first_version_lines.join("")
}

test "a band may be far taller than its grid" {
  grid = rounded_storm()
  expect decode(encode_in_bands(grid, 50, (1 << 31) - 1)) == grid
}

test "damage in any one band is refused, even under a good checksum" {
  var bytes = sample()
  first_band_end = 22 + Int(bytes[21])
  expect bytes[21] < 128 and first_band_end < bytes.size - 4
  bytes[each(first_band_end - 1, bytes.size - 5)] ^= 1
  expect decode(with_new_checksum(bytes)) fails :malformed
}

test "a packed grid remembers its fill" (
  winds: List<Wind?>,
  fill: Component,
  width: Small,
  height: Small,
  decimals: Decimals,
  max_error: MaxError,
) {
  grid = Grid { ..with_fill(tiled_with_gaps(winds, width, height), fill), decimals }
  expect decode(encode(grid, max_error)) == grid
}

test "a forged fill is refused if it's too large, or if a wind has it" {
  var bytes = encode(with_fill(tiled([arrow(3, -4)], 2, 2), -9999), 0)
  expect bytes[20..25] == [128, 0xf1, 0xd8, 0xff, 0xff]
  bytes.store_le32(21, u32.wrap(each(1_000_000_000, -1_000_000_000, 3, -4)))
  expect decode(with_new_checksum(bytes)) fails :malformed
}

test "a fill of nine digits is packed as it was before there were longer ones" {
  winds = [arrow(1_500_000, -2_250_000), none]
  grid = Grid { ..with_fill(tiled_with_gaps(winds, 2, 1), -999_999_999), decimals: 6 }
  expect codec.hex(encode(grid, 0))
    == "534350310200000001000000000002000000000086013665c4331000fff8650357dafc8000000000"
      + "0000001000fff88319987b0bbc00000000000000086fffffffffffc8000415feffffffd3fe4a69fcc4"
}

test "a long fill takes eight bytes, and is refused if it's forged too long" {
  grid = with_fill(Grid { ..tiled([arrow(3, -4)], 2, 2), decimals: 6 }, -9_999_000_000)
  var bytes = encode(grid, 0)
  expect bytes[20..29] == [198, 0x40, 0x5e, 0x03, 0xac, 0xfd, 0xff, 0xff, 0xff]
  expect decode(bytes) == grid
  bytes.store_le64(21, u64.wrap(each(10.pow(15), -(10.pow(15)), Int.min_value(), 3)))
  expect decode(with_new_checksum(bytes)) fails :malformed
}
