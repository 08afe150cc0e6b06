part of range_coder

spec fn are_in_order(starts: [i16; 16]) -> Bool {
  starts[0] == 0 and every k in 1..16 { starts[k - 1] < starts[k] }
}

spec fn Model.count(self, symbol: Symbol) -> Int {
  claim span.is_cut(@starts[symbol], result, total_bits) by { cases symbol }

  (if symbol == 15 { total } else { @starts[symbol + 1] }) - @starts[symbol]
}

spec fn Model.rate(self) -> Rate { (Int(@uses) + 4).bit_width() }

// The model once it has learned from a symbol.
pub spec fn Model.after(self, symbol: Symbol) -> Model {
  opaque
  var next = self
  next.learn(symbol)
  next
}

pub spec fn Model.after_number(self, number: Natural) -> Model {
  @after(min(number.bit_width(), 15))
}

proof fn move_keeps_order(a: i16, b: i16, k: Symbol, symbol: Symbol, rate: Rate) {
  require 0 <= a < b, k >= 1
  claim moved(a, k - 1, symbol, rate) < moved(b, k, symbol, rate)
}

proof fn moves_keep_order(model: Model, symbol: Symbol, starts: [i16; 16]) {
  require every k in 0..16 { starts[k] == moved(model.starts[k], k, symbol, model.rate()) }
  claim are_in_order(starts)

  prove every k in 1..16 { starts[k - 1] < starts[k] } by {
    move_keeps_order(model.starts[k - 1], model.starts[k], k, symbol, model.rate())
  }
}

pub spec fn after_symbol(before: Span, model: Model, symbol: Symbol) -> Span {
  opaque

  claim result.is_inside(before), result.cuts > before.cuts

  proof span.narrows(before, model.starts[symbol], model.count(symbol), total_bits)

  before.narrowed(model.starts[symbol], model.count(symbol), total_bits)
}

// The next piece of a number's lowest `count` bits.
spec fn top_piece(value: Int, count: Int) -> Int {
  require 0 < count < 64
  claim 0 <= result < 1 << min(count, 16)

  piece = min(count, 16)
  (value >> (count - piece)) & ((1 << piece) - 1)
}

pub spec fn after_bits(before: Span, value: Int, count: Int) -> Span {
  require 0 <= count < 64
  decreases count
  claim result.is_inside(before)

  if count == 0 { return before }
  piece = min(count, 16)
  proof span.narrows(before, top_piece(value, count), 1, piece)
  after_bits(before.narrowed(top_piece(value, count), 1, piece), value, count - piece)
}

// The span once a number's count of bits has been put.
spec fn after_width(before: Span, model: Model, number: Natural) -> Span {
  width = number.bit_width()
  after_bits(after_symbol(before, model, min(width, 15)), width, if width >= 15 { 6 } else { 0 })
}

pub spec fn after_number(before: Span, model: Model, number: Natural) -> Span {
  opaque

  claim result.is_inside(before)

  after_bits(after_width(before, model, number), number, max(number.bit_width() - 1, 0))
}

proof fn adds_word(bytes: [u8], word: Int) {
  require 0 <= word < 1 << 32
  claim big_endian(bytes + big_endian_bytes(word, 4)) == big_endian(bytes) * (1 << 32) + word

  big_endian_join(bytes, big_endian_bytes(word, 4))
}

proof fn carries(before: [u8], after: [u8], at: Int) {
  require before.size == after.size, 0 <= at < before.size, after[at] == before[at] + 1
  require every i in 0..at { after[i] == before[i] }
  require every i in at + 1..before.size { after[i] == 0 and before[i] == 255 }
  decreases before.size
  claim big_endian(after) == big_endian(before) + 1

  last = before.size - 1
  if at < last { carries(before[..last], after[..last], at) }
}

proof fn reads_word(bytes: [u8], at: Int) {
  require 0 <= at, at + 4 <= bytes.size
  claim bytes.be32(at) is some(word)
    and big_endian(bytes[..at + 4]) == big_endian(bytes[..at]) * (1 << 32) + word
}

// The slot that the message is in, which is past the last one if it's damaged.
spec fn Decoder.slot_number(self, bits: Int) -> Int {
  require 1 <= bits <= 16

  @offset / (@range >> bits)
}

proof fn slot_is_between(offset: Int, unit: Int, start: Int, end: Int) {
  require offset >= 0, unit > 0
  claim (start <= offset / unit < end) == (unit * start <= offset < unit * end)
}

proof fn finds_slot(decoder: Decoder, start: Int, count: Int, bits: Int) {
  require span.is_cut(start, count, bits),
    decoder.span.narrowed(start, count, bits).contains(decoder.bytes)
  claim start <= decoder.slot_number(bits) < start + count

  span.is_in_cut(decoder.span, start, count, bits, decoder.bytes)
  slot_is_between(decoder.offset, decoder.range >> bits, start, start + count)
}

proof fn finds_symbol(decoder: Decoder, model: Model) {
  slot = decoder.slot_number(total_bits)
  claim every put: Symbol {
    if after_symbol(decoder.span, model, put).contains(decoder.bytes) {
      slot < total
        and decoder.span.narrowed(model.starts[put], model.count(put), total_bits)
          .contains(decoder.bytes)
        and model.starts[put] <= slot < model.starts[put] + model.count(put)
    }
  } by {
    finds_slot(decoder, model.starts[put], model.count(put), total_bits)
  }

  claim every a: Symbol, b: Symbol {
    if a < b { model.starts[a] + model.count(a) <= model.starts[b] }
  }
}

// The bits from `low` up to `high`, where they are.
pub spec fn bits_between(value: Int, low: Int, high: Int) -> Int {
  require 0 <= low <= high < 64

  ((value & ((1 << high) - 1)) >> low) << low
}

proof fn finds_piece(decoder: Decoder, left: Int) {
  require 0 < left < 64

  piece = min(left, 16)
  claim every put: Int {
    if after_bits(decoder.span, put, left).contains(decoder.bytes) {
      decoder.slot_number(piece) == top_piece(put, left)
        and decoder.span.narrowed(top_piece(put, left), 1, piece).contains(decoder.bytes)
    }
  } by {
    finds_slot(decoder, top_piece(put, left), 1, piece)
  }
}

proof fn adds_piece(value: Int, slot: Int, left: Int, piece: Int, count: Int) {
  require 0 <= left, 1 <= piece <= 16, left + piece <= count < 64, piece == min(left + piece, 16)
  require 0 <= value < 1 << count, 0 <= slot < 1 << piece
  claim 0 <= slot << left < 1 << count, 0 <= (value | (slot << left)) < 1 << count by {
    piece_fits(value, slot, left, piece, count)
  }

  claim every put: Int {
    if value == bits_between(put, left + piece, count) and slot == top_piece(put, left + piece) {
      (value | (slot << left)) == bits_between(put, left, count)
    }
  } by {
    pieces_join(put, left, piece, count)
  }
}

proof fn piece_fits(
  value: Natural,
  slot: Natural,
  left: BitCount,
  piece: BitCount,
  count: BitCount,
) {
  require left + piece <= count, value < 1 << count, slot < 1 << piece
  claim 0 <= slot << left < 1 << count, 0 <= (value | (slot << left)) < 1 << count

  prove slot << left < 1 << (left + piece)

  or_fits(value, slot << left, count)
}

proof fn or_fits(a: Natural, b: Natural, count: BitCount) {
  require a < 1 << count, b < 1 << count
  claim 0 <= (a | b) < 1 << count by bits
}

proof fn pieces_join(put: Int, left: BitCount, piece: BitCount, count: BitCount) {
  require left + piece <= count, Int.min_value() <= put <= Int.max_value()
  claim (bits_between(put, left + piece, count) | (((put >> left) & ((1 << piece) - 1)) << left))
    == bits_between(put, left, count) by bits
}

type BitCount = Int where 0 <= it < 64

proof fn top_bit_returns(number: Natural) {
  width = number.bit_width()
  claim if width > 0 {
    ((1 << (width - 1)) | bits_between(number, 0, width - 1)) == number
  }

  claim bits_between(width, 0, 6) == width
}

proof fn finds_number(before: Span, model: Model, bytes: [u8]) {
  claim every put: Natural {
    if after_number(before, model, put).contains(bytes) {
      width = put.bit_width()
      after_number(before, model, put)
          == after_bits(after_width(before, model, put), put, max(width - 1, 0))
        and after_width(before, model, put).contains(bytes)
        and after_symbol(before, model, min(width, 15)).contains(bytes)
        and bits_between(width, 0, 6) == width
        and (width == 0 or ((1 << (width - 1)) | bits_between(put, 0, width - 1)) == put)
    }
  } by {
    unfold after_number(before, model, put)
    top_bit_returns(put)
  }
}
