part of packed

spec fn le32_bytes(n: u32) -> [u8] {
  [u8.wrap(n), u8.wrap(n >> 8), u8.wrap(n >> 16), u8.wrap(n >> 24)]
}

spec fn le64_bytes(n: u64) -> [u8] { le32_bytes(u32.wrap(n)) + le32_bytes(u32.wrap(n >> 32)) }

spec fn header_bytes(header: Header) -> [u8] {
  claim result.size == match header.fill {
    none => 17
    some(fill) => if Component.of(fill) is none { 25 } else { 21 }
  }

  le32_bytes(u32(header.width))
    + le32_bytes(u32(header.height))
    + le32_bytes(u32(header.band_rows))
    + le32_bytes(u32(header.max_error))
    + match header.fill {
      none => [u8(header.decimals)]
      some(fill) => if Component.of(fill) is none {
        [u8(header.decimals + long_fill_flag)] + le64_bytes(u64.wrap(fill))
      } else {
        [u8(header.decimals + short_fill_flag)] + le32_bytes(u32.wrap(fill))
      }
    }
}

spec fn bands_from(bands: [List<u8>], i: Int) -> [u8] {
  require 0 <= i <= bands.size
  decreases bands.size - i

  if i == bands.size {
    []
  } else {
    leb128.encoding(bands[i].size) + bands[i] + bands_from(bands, i + 1)
  }
}

spec fn is_file(bytes: [u8], header: Header, bands: [List<u8>]) -> Bool {
  bytes.size <= Size.max_items()
    and has_good_checksum(bytes)
    and bytes.starts_with(magic)
    and bytes[magic.size..bytes.size - 4] == header_bytes(header) + bands_from(bands, 0)
}

spec fn band_holds(header: Header, i: Int, bytes: [u8], winds: [Sample]) -> Bool {
  require 0 <= i < header.band_count(), winds.size == header.width * header.height

  (start, end) = (header.band_start(i), header.band_start(i + 1))
  band.holds(bytes, winds[start..end], header.width, header.max_error)
    and end - start <= band.max_winds(bytes)
}

spec fn all_hold(header: Header, bands: [[u8]], winds: [Sample]) -> Bool {
  winds.size == header.width * header.height
    and bands.size == header.band_count()
    and every i in 0..bands.size { band_holds(header, i, bands[i], winds) }
}

spec fn bands_hold(header: Header, bands: [List<u8>], grid: Grid) -> Bool {
  header.width == grid.width
    and header.height == grid.height
    and header.decimals == grid.decimals
    and header.fill == grid.fill
    and bands.size == header.band_count()
    and every i in 0..bands.size { band_holds(header, i, bands[i], grid.winds) }
}

spec fn are_long_enough(header: Header, bands: [List<u8>]) -> Bool {
  bands.size == header.band_count() and every i in 0..bands.size {
    header.band_start(i + 1) - header.band_start(i) <= band.max_winds(bands[i])
  }
}

proof fn band_has_whole_rows(header: Header, i: Int) {
  require 0 <= i < header.band_count()

  (start, end) = (header.band_start(i), header.band_start(i + 1))
  size = header.band_start(1)
  claim start == i * size, end == min((i + 1) * size, header.width * header.height)
  claim start < end, (end - start) % header.width == 0
}
