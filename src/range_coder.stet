// An adaptive range coder for symbols from 0 to 15. A model's 16 numbers fill one vector, so
// finding a symbol and learning from it take a few instructions and no branches.
//
// The encoder and the decoder each keep a Span for proofs, which is the interval that the message
// is known to be in. Each `put` says how it narrows that. Each `get` says that it returns what was
// put, if the message is in the narrower one.
import ./span { Span, min_range }

part proofs/range_coder

pub type Symbol = Int where 0 <= it < 16
pub type Natural = Int where it >= 0
pub data Damaged {}

const total_bits = 15
const total = 1 << total_bits

// Symbol k has the slots from starts[k] up to the next start. Every symbol keeps at least one.
pub type Model { starts: [i16; 16], uses: u8 }
  claim are_in_order(@starts)

// It begins by expecting small symbols.
pub fn Model.new() -> Model { Model { starts: first_starts, uses: 0 } }

const first_starts: [i16; 16] = [
  0, 8192, 14336, 18944, 22400, 24992, 26936, 28394,
  29488, 30308, 30923, 31384, 31730, 31990, 32184, 32330,
]

inline fn Model.slots(self, symbol: Symbol) -> (u64, u64) {
  claim result.0 == @starts[symbol], result.1 == @count(symbol)

  start = Int(@starts[symbol])
  end = if symbol == 15 { total } else { Int(@starts[symbol + 1]) }
  (u64(start), u64(end - start))
}

inline fn Model.symbol_at(self, slot: i16) -> Symbol {
  proved require slot >= 0
  claim @starts[result] <= slot < @starts[result] + @count(result)
  claim never panics

  var reached = u32(0)
  for k in 0..16 {
    reached |= if @starts[k] <= slot { u32(1) << k } else { 0 }
  }

  reached.count_ones() - 1
}

// Moves each start part of the way to where it would be if this were the only symbol. The part
// shrinks from 1/8 to 1/128 as the model sees more.
inline fn Model.learn(edit self, symbol: Symbol) {
  claim never panics

  rate = (Int(@uses) + 4).bit_width()
  spec before = self
  @uses += u8(@uses < 60)
  for k in 0..16 { @starts[k] = moved(@starts[k], k, symbol, rate) }

  proof moves_keep_order(before, symbol, @starts)
}

inline fn moved(start: i16, k: Symbol, symbol: Symbol, rate: Rate) -> i16 {
  goal = if i16(k) <= i16(symbol) { i16(k) } else { i16(total - 16 + k) }

  // Both are from 0 to 32,767, and so is the result. Nothing wraps, but a guard would be slow.
  start +% ((goal -% start) >> rate)
}

type Rate = Int where 3 <= it <= 9

// The message is a long fraction. `bytes` has its digits so far, and `low` the next 64 bits.
pub type Encoder { bytes: List<u8>, low: u64, range: u64, pub readonly span: ProofOnly<Span> }
  claim @span.size == @bytes.size, @span.range == @range
  claim @span.low == big_endian(@bytes) * (1 << 64) + @low

pub fn Encoder.new() -> Encoder {
  claim result.span == Span.whole()

  Encoder { bytes: [], low: 0, range: u64.max_value(), span: proof_only(Span.whole()) }
}

pub inline fn Encoder.put(edit self, edit model: Model, symbol: Symbol) {
  claim @span == after_symbol(old @span, old model, symbol), model == (old model).after(symbol)
  claim never panics

  (start, count) = model.slots(symbol)
  @narrow(start, count, total_bits)
  model.learn(symbol)
}

// Writes the lowest `count` bits, with no model.
pub inline fn Encoder.put_bits(edit self, value: Int, count: Int) {
  require 0 <= count < 64
  claim @span == after_bits(old @span, value, count)
  claim never panics

  var left = count
  while left > 0 {
    invariant 0 <= left <= count,
      after_bits(@span, value, left) == after_bits(old @span, value, count)

    piece = min(left, 16)
    left -= piece
    @narrow(u64((value >> left) & ((1 << piece) - 1)), 1, piece)
  }
}

// Writes a number of any size: its count of bits by the model, and then all but its top bit.
pub fn Encoder.put_number(edit self, edit model: Model, number: Int) {
  require number >= 0
  claim @span == after_number(old @span, old model, number),
    model == (old model).after_number(number)
  claim never panics

  width = number.bit_width()
  @put(edit model, min(width, 15))
  if width >= 15 { @put_bits(width, 6) }
  if width > 1 { @put_bits(number, width - 1) }
}

// Cuts the range into 2^bits slots, and keeps `count` of them.
inline fn Encoder.narrow(edit self, start: u64, count: u64, bits: Int) {
  proved require span.is_cut(start, count, bits)
  claim @span == (old @span).narrowed(start, count, bits)
  claim never panics

  @span = proof_only(@span.narrowed(start, count, bits))
  unit = @range >> bits
  @low = @low +% unit * start
  if @low < unit * start { carry(edit @bytes) }
  @range = unit * count
  if @range < min_range {
    proof adds_word(@bytes, @low >> 32)
    @bytes.put_be32(u32(@low >> 32))
    @low = @low <<% 32
    @range <<= 32
  }
}

// The fraction stays below 1, so some digit takes the carry.
fn carry(edit digits: [u8]) {
  proved require big_endian(digits) + 1 < pow256(digits.size)
  claim big_endian(digits) == big_endian(old digits) + 1
  claim never panics

  var at = digits.size - 1
  while digits[at] == 255 {
    invariant 0 <= at < digits.size, big_endian((old digits)[..at + 1]) + 1 < pow256(at + 1)

    digits[at] = 0
    at -= 1
  }

  digits[at] += 1
  proof carries(old digits, digits, at)
}

pub fn Encoder.finish(take self) -> List<u8> {
  claim @span.ends_in(result)

  proof big_endian_join(@bytes, big_endian_bytes(@low, 8))
  var bytes = take @bytes
  bytes.put_be64(@low)
  bytes
}

// `offset` is how far the message is above the bottom of the range.
pub type Decoder {
  pub readonly bytes: [u8],
  at: Size,
  offset: u64,
  range: u64,
  pub readonly span: ProofOnly<Span>,
}
  claim @span.size + 8 == @at, @at <= @bytes.size, @span.range == @range
  claim @span.low + @offset == big_endian(@bytes[..@at])

pub fn Decoder.new(bytes: [u8]) -> Decoder {
  claim succeeds == (bytes.size >= 8)
  claim if succeeds { result.bytes == bytes and result.span == Span.whole() }

  offset = bytes.be64(0) else fail Damaged {}
  Decoder { bytes, at: 8, offset, range: u64.max_value(), span: proof_only(Span.whole()) }
}

pub inline fn Decoder.get(edit self, edit model: Model) -> Symbol {
  claim @bytes == old @bytes
  claim if succeeds {
    @span == after_symbol(old @span, old model, result) and model == (old model).after(result)
  }

  claim every put: Symbol {
    if after_symbol(old @span, old model, put).contains(@bytes) { succeeds and result == put }
  }

  claim never panics

  proof finds_symbol(self, model)
  symbol = model.symbol_at(i16(@slot(total_bits)))
  (start, count) = model.slots(symbol)
  @narrow(start, count, total_bits)
  model.learn(symbol)
  symbol
}

pub inline fn Decoder.get_bits(edit self, count: Int) -> Int {
  require 0 <= count < 64
  claim @bytes == old @bytes
  claim if succeeds { 0 <= result < 1 << count }
  claim every put: Int {
    if after_bits(old @span, put, count).contains(@bytes) {
      succeeds
        and result == bits_between(put, 0, count)
        and @span == after_bits(old @span, put, count)
    }
  }

  claim never panics

  var value = 0, left = count
  while left > 0 {
    invariant 0 <= left <= count, 0 <= value < 1 << count, @bytes == old @bytes
    invariant every put: Int {
      if after_bits(old @span, put, count).contains(@bytes) {
        value == bits_between(put, left, count)
          and after_bits(@span, put, left) == after_bits(old @span, put, count)
      }
    }

    proof finds_piece(self, left)
    piece = min(left, 16)
    left -= piece
    slot = @slot(piece)
    @narrow(slot, 1, piece)
    proof adds_piece(value, slot, left, piece, count)
    value |= Int(slot) << left
  }

  value
}

pub fn Decoder.get_number(edit self, edit model: Model) -> Int {
  claim if succeeds { result >= 0 }
  claim @bytes == old @bytes
  claim every put: Natural {
    if after_number(old @span, old model, put).contains(@bytes) {
      succeeds
        and result == put
        and @span == after_number(old @span, old model, put)
        and model == (old model).after_number(put)
    }
  }

  claim never panics

  proof finds_number(@span, model, @bytes)
  var width: Int = @get(edit model)
  if width == 15 { width = @get_bits(6) }
  if width == 0 { 0 } else { (1 << (width - 1)) | @get_bits(width - 1) }
}

inline fn Decoder.slot(self, bits: Int) -> u64 {
  proved require 1 <= bits <= 16
  claim succeeds == (@slot_number(bits) < 1 << bits)
  claim if succeeds { result == @slot_number(bits) }

  slot = @offset / (@range >> bits)
  if slot >> bits != 0 { fail Damaged {} }
  slot
}

inline fn Decoder.narrow(edit self, start: u64, count: u64, bits: Int) {
  proved require span.is_cut(start, count, bits), start <= @slot_number(bits) < start + count
  claim @bytes == old @bytes
  claim if succeeds { @span == (old @span).narrowed(start, count, bits) }
  claim if (old @span).narrowed(start, count, bits).contains(@bytes) { succeeds }
  claim never panics

  proof span.cuts(@span, start, count, bits)
  unit = @range >> bits
  var offset = @offset - unit * start, range = unit * count
  if range < min_range {
    word = @bytes.be32(@at) else fail Damaged {}
    proof reads_word(@bytes, @at)
    @at += 4
    offset = (offset << 32) | u64(word)
    range <<= 32
  }

  (@offset, @range, @span) = (offset, range, proof_only(@span.narrowed(start, count, bits)))
}

// Fails unless the message ends exactly here.
pub fn Decoder.finish(self) {
  claim succeeds == @span.ends_in(@bytes)

  if @at != @bytes.size or @offset != 0 { fail Damaged {} }
}
