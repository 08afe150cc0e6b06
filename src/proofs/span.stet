part of span

proof fn cut_fits(range: Int, start: Int, count: Int, bits: Int) {
  require is_cut(start, count, bits), min_range <= range < 1 << 64

  unit = range >> bits
  claim unit >= 1 << 16, unit * start >= 0, unit * count >= 1 << 16
  claim unit * start + unit * count <= range, 32_768 * (unit * count) <= 32_753 * range
}

// All that the coders need to know about a cut.
pub proof fn cuts(span: Span, start: Int, count: Int, bits: Int) {
  require is_cut(start, count, bits)

  unit = span.range >> bits
  (low, range, next) = (span.low + unit * start, unit * count, span.narrowed(start, count, bits))
  claim unit > 0, unit * start >= 0, range > 0, unit * start + range <= span.range
  claim next.cuts == span.cuts + 1
  claim if range >= min_range {
    next.size == span.size and next.low == low and next.range == range
  } else {
    next.size == span.size + 4 and next.low == low * (1 << 32) and next.range == range * (1 << 32)
  }
}

pub proof fn is_in_cut(span: Span, start: Int, count: Int, bits: Int, message: [u8]) {
  require is_cut(start, count, bits), span.narrowed(start, count, bits).contains(message)

  unit = span.range >> bits
  claim span.contains(message), span.narrowed(start, count, bits).size + 8 <= message.size
  claim unit * start
    <= big_endian(message[..span.size + 8]) - span.low
    < unit * start + unit * count

  if unit * count < min_range { one_more_word(message, span.size + 8) }
}

pub proof fn narrows(span: Span, start: Int, count: Int, bits: Int) {
  require is_cut(start, count, bits)

  next = span.narrowed(start, count, bits)
  claim next.is_inside(span), next.cuts == span.cuts + 1
}

pub proof fn one_more_word(bytes: [u8], at: Int) {
  require 0 <= at, at + 4 <= bytes.size

  word = big_endian(bytes[at..at + 4])
  claim big_endian(bytes[..at + 4]) == big_endian(bytes[..at]) * (1 << 32) + word, word < 1 << 32
}

// The widest that a range can be after some cuts, if it hasn't been widened.
spec fn widest(cuts: Int) -> Int {
  decreases cuts
  claim 0 <= result <= 1 << 64

  if cuts <= 0 { 1 << 64 } else { widest(cuts - 1) * 32_753 / 32_768 }
}

spec fn is_narrow_enough(range: Int, cuts: Int) -> Bool {
  cuts < 4 * max_symbols_per_byte and range <= widest(cuts)
}

proof fn stays_narrow_enough(range: Int, next: Int, cuts: Int) {
  require is_narrow_enough(range, cuts), next >= 0, 32_768 * next <= 32_753 * range, range < 1 << 64
  claim if next >= min_range {
    is_narrow_enough(next, cuts + 1)
  } else {
    is_narrow_enough(next * (1 << 32), cuts + 1 - 4 * max_symbols_per_byte)
  }

  // Each 1,600 cuts halve the range, so it has to be widened before 32 times as many.
  halves_repeatedly(32)
}

proof fn has_few_cuts(span: Span) { claim span.cuts <= max_symbols_per_byte * (span.size + 8) }

proof fn shrinks(cuts: Int, more: Int) {
  require cuts >= 0, more >= 0
  decreases more
  claim widest(cuts + more) * (32_768 + 15 * more) <= widest(cuts) * 32_768

  if more == 0 { return }
  shrinks(cuts, more - 1)
  (earlier, later) = (widest(cuts + more - 1), widest(cuts + more))
  prove 32_768 * later <= 32_753 * earlier
  prove later * (more - 1) <= earlier * (more - 1)
}

// Each 100 cuts divide the range by over 1.045, and 16 of those make over 2.
proof fn halves(cuts: Int) {
  require cuts >= 0
  claim 2 * widest(cuts + 1600) + Int(widest(cuts) > 0) <= widest(cuts)

  four_hundred_cuts(cuts)
  four_hundred_cuts(cuts + 400)
  four_hundred_cuts(cuts + 800)
  four_hundred_cuts(cuts + 1200)
}

proof fn four_hundred_cuts(cuts: Int) {
  require cuts >= 0
  claim 119 * widest(cuts + 400) <= 100 * widest(cuts)

  shrinks(cuts, 100)
  shrinks(cuts + 100, 100)
  shrinks(cuts + 200, 100)
  shrinks(cuts + 300, 100)
}

proof fn halves_repeatedly(times: Int) {
  require 1 <= times <= 32
  decreases times
  claim widest(1600 * times) < 1 << (64 - times)

  halves(1600 * (times - 1))
  if times > 1 { halves_repeatedly(times - 1) }
}
