// What a range coder's state means, in numbers of any size. Only proofs use a Span.
part proofs/span

// Even the likeliest symbol leaves 15 slots to the others, and so takes over 1/1,600 of a bit.
pub const max_symbols_per_byte = 12_800

// The range is widened by a word whenever it falls below this.
pub const min_range: u64 = 1 << 32

// The message's first `size` + 8 bytes are a number from `low` up to `low` + `range`. `cuts` counts
// the times that it has been narrowed.
pub spec type Span {
  pub readonly size: Int,
  pub readonly low: Int,
  pub readonly range: Int,
  pub readonly cuts: Int,
}
  claim @size >= 0, @size % 4 == 0, @low >= 0, @cuts >= 0, min_range <= @range < 1 << 64
  claim @low + @range <= pow256(@size) * (1 << 64)
  claim is_narrow_enough(@range, @cuts - max_symbols_per_byte * @size)

pub spec fn Span.whole() -> Span { Span { size: 0, low: 0, range: (1 << 64) - 1, cuts: 0 } }

pub spec fn Span.contains(self, message: [u8]) -> Bool {
  opaque
  @size + 8 <= message.size and @low <= big_endian(message[..@size + 8]) < @low + @range
}

// Whether this is the message that the encoder would finish with.
pub spec fn Span.ends_in(self, message: [u8]) -> Bool {
  claim if result { @contains(message) and message.size >= 8 }
  claim if result { @cuts <= max_symbols_per_byte * message.size } by { has_few_cuts(self) }

  message.size == @size + 8 and big_endian(message) == @low
}

pub spec fn Span.is_inside(self, outer: Span) -> Bool {
  @cuts >= outer.cuts and every message: List<u8> {
    if @contains(message) { outer.contains(message) }
  }
}

// Whether these are some of 2^bits slots, and leave at least 15 in 32,768 out.
pub spec fn is_cut(start: Int, count: Int, bits: Int) -> Bool {
  1 <= bits <= 16
    and start >= 0
    and count >= 1
    and start + count <= 1 << bits
    and (count == 1 or (bits == 15 and count <= 32_753))
}

// Cuts the range into 2^bits slots, and keeps `count` of them.
pub spec fn Span.narrowed(self, start: Int, count: Int, bits: Int) -> Span {
  opaque

  require is_cut(start, count, bits)

  unit = @range >> bits
  (low, range) = (@low + unit * start, unit * count)
  proof cut_fits(@range, start, count, bits)
  proof stays_narrow_enough(@range, range, @cuts - max_symbols_per_byte * @size)
  if range >= min_range { return Span { size: @size, low, range, cuts: @cuts + 1 } }
  prove pow256(@size + 4) == pow256(@size) * (1 << 32) by { unfold pow256(@size + 4) 5 }
  Span { size: @size + 4, low: low * (1 << 32), range: range * (1 << 32), cuts: @cuts + 1 }
}
