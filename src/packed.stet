// The packed file. Its numbers are little-endian.
//
//   4 bytes   "SCP1"
//   4 bytes   the width
//   4 bytes   the height
//   4 bytes   the rows in each band. The last band may have fewer
//   4 bytes   the error limit, in units of the last decimal
//   1 byte    the count of decimals, plus 128 if the grid has a short fill, or 192 for a long one
//   4 bytes   only if it has one, the fill, signed and in units of the last decimal. A long fill,
//             which has more than nine digits, takes 8
//   …         the bands, each after its length as a varint. Each can be decoded alone
//   4 bytes   a CRC-32 of all of the above
import crc
import cursor
import leb128
import parallel
import ./band
import ./grid { Decimals, Grid, Side, allows_fill, avoids }
import ./sample { Sample }
import ./steps { MaxError }
import ./wind { Component, max_component }

part proofs/packed

const magic = "SCP1"

// One byte has the count of decimals in its low six bits, and the form of the fill in the rest.
const decimals_bits = 0b0011_1111
const short_fill_flag = 0b1000_0000
const long_fill_flag = 0b1100_0000

pub table Problem | message: Str {
  not_packed      | "this isn't a packed field"
  bad_checksum    | "the packed field is damaged or cut short"
  malformed       | "the packed field has a good checksum, but impossible contents"
}

data Header {
  width: Side,
  height: Side,
  band_rows: Side,
  max_error: MaxError,
  decimals: Decimals,
  fill: Int?,
} where allows_fill(decimals, fill)

// A short fill has at most nine digits in all, as a component does.
fn is_short(fill: Int) -> Bool { -max_component <= fill <= max_component }

fn Header.band_count(self) -> Int { @height.ceil_div(@band_rows) }

// Where a band begins in the list of winds. The one after the last begins at its end.
fn Header.band_start(self, i: Int) -> Int {
  require 0 <= i <= @band_count()

  min(i * @band_rows, @height) * @width
}

// Whether `bytes` are a packed file of exactly this grid.
pub spec fn holds(bytes: [u8], grid: Grid) -> Bool {
  opaque
  any header: Header, bands: List<List<u8>> {
    is_file(bytes, header, bands) and bands_hold(header, bands, grid)
  }
}

// Holds the grid exactly. `max_error` only says which steps most of its winds are on.
pub fn encode(grid: Grid, max_error: MaxError) -> List<u8> {
  claim holds(result, grid)
  claim never panics
  claim terminates

  // Each band's models learn from nothing, so a smaller band would waste too much of its length.
  encode_in_bands(grid, max_error, max(32, (1 << 18).ceil_div(grid.width)))
}

fn encode_in_bands(grid: Grid, max_error: MaxError, band_rows: Side) -> List<u8> {
  claim holds(result, grid)
  claim never panics

  header = Header {
    width: grid.width,
    height: grid.height,
    band_rows,
    max_error,
    decimals: grid.decimals,
    fill: grid.fill,
  }

  bands = parallel.filled_by(header.band_count(), i => encode_band(grid, header, i))
  prove bands_hold(header, bands, grid)

  var bytes = copy magic.bytes
  put_header(edit bytes, header)
  for i, coded in bands {
    invariant bytes + bands_from(bands, i) == magic + header_bytes(header) + bands_from(bands, 0)

    cursor.put_length_prefixed(edit bytes, coded)
  }

  bytes.put_le32(crc.crc32(0, bytes))
  bytes
}

fn encode_band(grid: Grid, header: Header, i: Int) -> List<u8> {
  require header.width == grid.width, header.height == grid.height, 0 <= i < header.band_count()
  claim band_holds(header, i, result, grid.winds)
  claim never panics

  winds = grid.winds[header.band_start(i)..header.band_start(i + 1)]
  band.encode(winds, header.width, header.max_error)
}

fn put_header(edit bytes: List<u8>, header: Header) {
  claim bytes == old bytes + header_bytes(header)

  bytes.put_le32(u32(header.width))
  bytes.put_le32(u32(header.height))
  bytes.put_le32(u32(header.band_rows))
  bytes.put_le32(u32(header.max_error))
  match header.fill {
    none => bytes.push(u8(header.decimals))
    some(fill) if is_short(fill) => {
      bytes.push(u8(header.decimals + short_fill_flag))
      bytes.put_le32(u32.wrap(fill))
    }
    some(fill) => {
      bytes.push(u8(header.decimals + long_fill_flag))
      bytes.put_le64(u64.wrap(fill))
    }
  }
}

pub fn decode(bytes: [u8]) -> Grid fails Problem {
  claim if succeeds { has_good_checksum(bytes) }
  claim every grid: Grid {
    if holds(bytes, grid) { succeeds and result == grid }
  }

  claim never panics
  claim terminates

  if not bytes.starts_with(magic) { fail :not_packed }
  if not has_good_checksum(bytes) { fail :bad_checksum }
  decode_checked(bytes[magic.size..bytes.size - 4]) catch _ { fail :malformed }
}

// Decoding undoes encoding.
pub proof fn reads_back(grid: Grid, max_error: MaxError) {
  claim decode(encode(grid, max_error)) == grid
}

fn has_good_checksum(bytes: [u8]) -> Bool {
  end = bytes.size - 4
  end >= magic.size and bytes.load_le32(end) == crc.crc32(0, bytes[..end])
}

// A good checksum is easy to forge, so every number is still tested.
fn decode_checked(bytes: [u8]) -> Grid {
  claim every header: Header, bands: List<List<u8>>, grid: Grid {
    if bytes == header_bytes(header) + bands_from(bands, 0) and bands_hold(header, bands, grid) {
      succeeds and result == grid
    }
  }

  claim never panics

  var input = cursor.new(bytes)
  found = read_header(edit input)
  coded = read_bands(input.rest, found)
  winds = decode_bands(coded, found)
  if not avoids(winds, found.fill) { fail Problem.malformed }
  Grid {
    width: found.width,
    height: found.height,
    decimals: found.decimals,
    fill: found.fill,
    winds,
  }
}

fn read_header(edit input: cursor.Cursor) -> Header {
  claim every header: Header {
    if (old input.rest).starts_with(header_bytes(header)) {
      succeeds and result == header and old input.rest == header_bytes(header) + input.rest
    }
  }

  width = Side.of(input.le32()) else fail Problem.malformed
  height = Side.of(input.le32()) else fail Problem.malformed
  band_rows = Side.of(input.le32()) else fail Problem.malformed
  max_error = MaxError.of(input.le32()) else fail Problem.malformed
  flagged = input.u8()
  decimals = Decimals.of(flagged & decimals_bits) else fail Problem.malformed
  fill: Int? = match flagged - decimals {
    0 => none
    packed.short_fill_flag => {
      number = Int(i32.wrap(input.le32()))
      if not is_short(number) { fail Problem.malformed }
      number
    }
    packed.long_fill_flag => Int.wrap(input.le64())
    else => fail Problem.malformed
  }

  if not allows_fill(decimals, fill) { fail Problem.malformed }
  Header { width, height, band_rows, max_error, decimals, fill }
}

fn read_bands(bytes: [u8], header: Header) -> List<[u8]> {
  claim if succeeds { result.size == header.band_count() }

  // Memory is only set aside for as many winds as the bands could hold.
  claim if succeeds { header.width * header.height <= band.max_winds(bytes) }
  claim every bands: List<List<u8>> {
    if bytes == bands_from(bands, 0) and are_long_enough(header, bands) {
      succeeds and every i in 0..bands.size { result[i] == bands[i] }
    }
  }

  claim never panics

  var input = cursor.new(bytes), found = List<[u8]>()
  for i in 0..header.band_count() {
    invariant found.size == i, input.rest.size <= bytes.size
    invariant header.band_start(i) <= band.max_winds(bytes) - band.max_winds(input.rest)
    invariant every bands: List<List<u8>> {
      if bytes == bands_from(bands, 0) and are_long_enough(header, bands) {
        input.rest == bands_from(bands, i) and every k in 0..i { found[k] == bands[k] }
      }
    }

    coded = input.length_prefixed()
    if header.band_start(i + 1) - header.band_start(i) > band.max_winds(coded) {
      fail Problem.malformed
    }

    found.push(coded)
  }

  if not input.is_at_end() { fail Problem.malformed }
  found
}

fn decode_bands(bands: [[u8]], header: Header) -> List<Sample> {
  require bands.size == header.band_count()
  claim if succeeds { result.size == header.width * header.height }
  claim every original: List<Sample> {
    if all_hold(header, bands, original) { succeeds and result == original }
  }

  claim never panics

  var winds = List.filled(header.width * header.height, Sample { u: 0, v: 0 })
  band_size = header.band_start(1)

  // A pass notes its damage and doesn't fail, so that a proof can follow the loop.
  var is_sound = List.filled(bands.size, false)
  parallel.each_index(bands.size, i => {
    invariant every original: List<Sample> {
      if all_hold(header, bands, original) {
        (every k in 0..i { is_sound[k] })
          and winds[..header.band_start(i)] == original[..header.band_start(i)]
      }
    }

    proof band_has_whole_rows(header, i)
    is_sound[i] = decode_band(bands[i], header, edit winds.chunk_up_to(i, band_size))
  })

  if is_sound.has(false) { fail Problem.malformed }
  winds
}

fn decode_band(bytes: [u8], header: Header, edit winds: [Sample]) -> Bool {
  claim every original: List<Sample> {
    if original.size == winds.size and band.holds(bytes, original, header.width, header.max_error) {
      result and winds == original
    }
  }

  band.decode(bytes, header.width, header.max_error, edit winds) catch _ { return false }
  true
}
