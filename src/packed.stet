// The packed file. Its numbers are little-endian.
//
//   4 bytes   "SCP1"
//   4 bytes   the width
//   4 bytes   the height
//   4 bytes   the rows in each band. The last band may have fewer
//   4 bytes   the error limit, in units of the last decimal
//   1 byte    the count of decimals
//   …         the bands, each after its length as a varint. Each can be decoded alone
//   4 bytes   a CRC-32 of all of the above
import crc
import cursor
import parallel
import ./band
import ./grid { Decimals, Grid, Side }
import ./steps { MaxError }
import ./wind { Wind }

const magic = "SCP1"

pub table Problem | message: Str {
  not_packed      | "this isn't a packed field"
  bad_checksum    | "the packed field is damaged or cut short"
  malformed       | "the packed field has a good checksum, but impossible contents"
}

// Holds the grid exactly. `max_error` only says which steps most of its winds are on.
pub fn encode(grid: Grid, max_error: MaxError) -> List<u8> {
  // Each band's models learn from nothing, so a smaller band would waste too much of its length.
  encode_in_bands(grid, max_error, max(32, (1 << 18).ceil_div(grid.width)))
}

fn encode_in_bands(grid: Grid, max_error: MaxError, band_rows: Side) -> List<u8> {
  bands = parallel.filled_by(grid.height.ceil_div(band_rows), i => {
    (first, end) = (i * band_rows, min((i + 1) * band_rows, grid.height))
    band.encode(grid.winds[first * grid.width..end * grid.width], grid.width, max_error)
  })

  var bytes = copy magic.bytes
  for number in [grid.width, grid.height, band_rows, max_error] { bytes.put_le32(u32(number)) }
  bytes.push(u8(grid.decimals))
  for coded in bands { cursor.put_length_prefixed(edit bytes, coded) }
  bytes.put_le32(crc.crc32(0, bytes))
  bytes
}

pub fn decode(bytes: [u8]) -> Grid fails Problem {
  claim if succeeds { has_good_checksum(bytes) }

  if not bytes.starts_with(magic) { fail :not_packed }
  if not has_good_checksum(bytes) { fail :bad_checksum }
  decode_checked(bytes[magic.size..bytes.size - 4]) catch _ { fail :malformed }
}

fn has_good_checksum(bytes: [u8]) -> Bool {
  end = bytes.size - 4
  end >= magic.size and bytes.load_le32(end) == crc.crc32(0, bytes[..end])
}

// A good checksum is easy to forge, so every number is still tested.
fn decode_checked(bytes: [u8]) -> Grid {
  var input = cursor.new(bytes)
  width = Side.of(input.le32()) else fail Problem.malformed
  height = Side.of(input.le32()) else fail Problem.malformed
  band_rows = Side.of(input.le32()) else fail Problem.malformed
  max_error = MaxError.of(input.le32()) else fail Problem.malformed
  decimals = Decimals.of(input.u8()) else fail Problem.malformed

  // Memory is only set aside for as many winds as the bands could hold.
  var bands = List<[u8]>()
  for first in 0..height by band_rows {
    coded = input.length_prefixed()
    if min(band_rows, height - first) * width > band.max_winds(coded) { fail Problem.malformed }
    bands.push(coded)
  }

  if not input.is_at_end() { fail Problem.malformed }

  var winds = List.filled(width * height, Wind { u: 0, v: 0 })
  winds.parallel_chunks(band_rows * width, (start, edit part) => {
    band.decode(bands[start / (band_rows * width)], width, max_error, edit part)
  })

  Grid { width, height, decimals, winds }
}
