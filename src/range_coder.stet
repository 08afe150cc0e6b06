// An adaptive range coder for symbols from 0 to 15. A model's 16 numbers fill one vector, so
// finding a symbol and learning from it take a few instructions and no branches.

pub type Symbol = Int where 0 <= it < 16
pub data Damaged {}

const total_bits = 15
const total = 1 << total_bits

// Symbol k has the slots from starts[k] up to the next start. Every symbol keeps at least one.
pub type Model { starts: [i16; 16], uses: u8 }

// It begins by expecting small symbols.
pub fn Model.new() -> Model { Model { starts: first_starts, uses: 0 } }

const first_starts: [i16; 16] = [
  0, 8192, 14336, 18944, 22400, 24992, 26936, 28394,
  29488, 30308, 30923, 31384, 31730, 31990, 32184, 32330,
]

inline fn Model.slots(self, symbol: Symbol) -> (u64, u64) {
  start = Int(@starts[symbol])
  end = if symbol == 15 { total } else { Int(@starts[symbol + 1]) }
  (u64(start), u64(end - start))
}

inline fn Model.symbol_at(self, slot: i16) -> Symbol {
  var reached = u32(0)
  for k in 0..16 {
    reached |= if @starts[k] <= slot { u32(1) << k } else { 0 }
  }

  reached.count_ones() - 1
}

// Moves each start part of the way to where it would be if this were the only symbol. The part
// shrinks from 1/8 to 1/128 as the model sees more.
inline fn Model.learn(edit self, symbol: Symbol) {
  rate = (Int(@uses) + 4).bit_width()
  @uses += u8(@uses < 60)
  for k in 0..16 {
    goal = if i16(k) <= i16(symbol) { i16(k) } else { i16(total - 16 + k) }

    // Both are from 0 to 32,767, and so is the result. Nothing wraps, but a guard would be slow.
    @starts[k] = @starts[k] +% ((goal -% @starts[k]) >> rate)
  }
}

// Even the likeliest symbol leaves 15 slots to the others, and so takes over 1/1,600 of a bit.
pub const max_symbols_per_byte = 12_800

// The range is widened by a word whenever it falls below this.
const min_range: u64 = 1 << 32

// The message is a long fraction. `bytes` has its digits so far, and `low` the next 64 bits.
pub type Encoder { bytes: List<u8>, low: u64, range: u64 }

pub fn Encoder.new() -> Encoder { Encoder { bytes: [], low: 0, range: u64.max_value() } }

pub inline fn Encoder.put(edit self, edit model: Model, symbol: Symbol) {
  (start, count) = model.slots(symbol)
  @narrow(start, count, total_bits)
  model.learn(symbol)
}

// Writes the lowest `count` bits, with no model.
pub inline fn Encoder.put_bits(edit self, value: Int, count: Int) {
  require 0 <= count < 64

  var left = count
  while left > 0 {
    piece = min(left, 16)
    left -= piece
    @narrow(u64((value >> left) & ((1 << piece) - 1)), 1, piece)
  }
}

// Writes a number of any size: its count of bits by the model, and then all but its top bit.
pub fn Encoder.put_number(edit self, edit model: Model, number: Int) {
  require number >= 0

  width = number.bit_width()
  @put(edit model, min(width, 15))
  if width >= 15 { @put_bits(width, 6) }
  if width > 1 { @put_bits(number, width - 1) }
}

// Cuts the range into 2^bits slots, and keeps `count` of them.
inline fn Encoder.narrow(edit self, start: u64, count: u64, bits: Int) {
  unit = @range >> bits
  @low = @low +% unit * start
  if @low < unit * start { carry(edit @bytes) }
  @range = unit * count
  if @range < min_range {
    @bytes.put_be32(u32(@low >> 32))
    @low = @low <<% 32
    @range <<= 32
  }
}

// The fraction stays below 1, so some digit takes the carry.
fn carry(edit digits: [u8]) {
  var at = digits.size - 1
  while digits[at] == 255 {
    digits[at] = 0
    at -= 1
  }

  digits[at] += 1
}

pub fn Encoder.finish(take self) -> List<u8> {
  var bytes = take @bytes
  bytes.put_be64(@low)
  bytes
}

// `offset` is how far the message is above the bottom of the range.
pub type Decoder { bytes: [u8], at: Size, offset: u64, range: u64 }

pub fn Decoder.new(bytes: [u8]) -> Decoder {
  Decoder { bytes, at: 8, offset: bytes.be64(0) else fail Damaged {}, range: u64.max_value() }
}

pub inline fn Decoder.get(edit self, edit model: Model) -> Symbol {
  symbol = model.symbol_at(i16(@slot(total_bits)))
  (start, count) = model.slots(symbol)
  @narrow(start, count, total_bits)
  model.learn(symbol)
  symbol
}

pub inline fn Decoder.get_bits(edit self, count: Int) -> Int {
  require 0 <= count < 64

  var value = 0, left = count
  while left > 0 {
    piece = min(left, 16)
    left -= piece
    slot = @slot(piece)
    @narrow(slot, 1, piece)
    value |= Int(slot) << left
  }

  value
}

pub fn Decoder.get_number(edit self, edit model: Model) -> Int {
  claim if succeeds { result >= 0 }

  var width: Int = @get(edit model)
  if width == 15 { width = @get_bits(6) }
  if width == 0 { 0 } else { (1 << (width - 1)) | @get_bits(width - 1) }
}

inline fn Decoder.slot(self, bits: Int) -> u64 {
  slot = @offset / (@range >> bits)
  if slot >> bits != 0 { fail Damaged {} }
  slot
}

inline fn Decoder.narrow(edit self, start: u64, count: u64, bits: Int) {
  unit = @range >> bits
  @offset -= unit * start
  @range = unit * count
  if @range < min_range {
    word = @bytes.be32(@at) else fail Damaged {}
    @at += 4
    @offset = (@offset << 32) | u64(word)
    @range <<= 32
  }
}

// Fails unless the message ends exactly here.
pub fn Decoder.finish(self) {
  if @at != @bytes.size or @offset != 0 { fail Damaged {} }
}
