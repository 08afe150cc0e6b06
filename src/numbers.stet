// Reads and writes decimal numbers exactly, as whole numbers of their last place.
//
// Each kind of number has a reader, which enforces its bound:
//
//   read_fill       nine digits before the point, or it's too_long
//   read_component  nine digits in all, or it's too_large. One that equals the fill may be longer
//   read_limit      nine digits in all, or it's too_large
import ./grid { Decimals, allows_fill }
import ./steps { MaxError }
import ./wind { Component, max_component }

part proofs/numbers

pub table Problem | message: Str {
  not_a_number    | "expected a number such as -12.5"
  too_precise     | "a number has more decimals than the first line allows"
  too_large       | "a number needs more than nine digits, counting all of the grid's decimals"
  too_long        | "a number has more than nine digits before the point"
}

const powers_of_ten: [Int; 10] = [
  1, 10, 100, 1_000, 10_000, 100_000, 1_000_000, 10_000_000, 100_000_000, 1_000_000_000,
]

// The number that a word such as -12.5 stands for, in units of the last of `decimals` places.
pub spec fn value_of(word: [u8], decimals: Decimals) -> Int? {
  opaque
  is_negative = word.size > 0 and word[0] == '-'
  (whole, fraction) = split_at_point(word[Int(is_negative)..])
  digits = whole + fraction
  if digits.size == 0 or not are_digits(digits) or fraction.size > decimals { return none }

  size = value_of_digits(digits, 10) * 10.power(decimals - fraction.size)
  if is_negative { -size } else { size }
}

spec fn split_at_point(word: [u8]) -> ([u8], [u8]) {
  (whole, fraction) = word.cut('.')
  (whole, fraction else [])
}

spec fn are_digits(text: [u8]) -> Bool {
  every c in text { '0' <= c <= '9' }
}

spec fn is_in_numbers(c: u8) -> Bool { '0' <= c <= '9' or c == '.' or c == '-' }

// Whether the text from `start` up to `end` is a number that `read` takes, and nothing after it
// could be more of it.
pub spec fn has_number(text: [u8], start: Int, end: Int, decimals: Decimals) -> Bool {
  0 <= start <= end <= text.size
    and (end == text.size or not is_in_numbers(text[end]))
    and value_of(text[start..end], decimals) is some(value)
    and value.abs() < (max_component + 1) * 10.power(decimals)
}

// Reads the number that starts at `at`, and moves `at` past it. It only enforces a fill's bound,
// which is the loosest.
inline fn read(text: [u8], edit at: Size, decimals: Decimals) -> Int {
  proved require at <= text.size
  claim if succeeds {
    old at < at <= text.size
      and value_of(text[old at..at], decimals) == result
      and allows_fill(decimals, result)
  }

  claim every end in old at..text.size + 1 {
    if has_number(text, old at, end, decimals) { succeeds and at == end }
  }

  claim never panics

  spec start = at
  is_negative = text.get(at) == '-'
  at += Int(is_negative)

  var whole = 0, fraction = 0, places = 0
  spec first = at
  whole_digits = add_digits(text, edit at, edit whole)
  spec point = at
  if text.get(at) == '.' {
    at += 1
    places = add_digits(text, edit at, edit fraction)
  }

  proof reads_number(text, start, first, point, at, whole, fraction, decimals)

  if whole_digits + places == 0 { fail Problem.not_a_number }
  if whole > max_component { fail Problem.too_long }
  if places > decimals { fail Problem.too_precise }
  size = whole * powers_of_ten[decimals] + fraction * powers_of_ten[decimals - places]
  if is_negative { -size } else { size }
}

// Reads a word that's a fill and nothing more.
pub fn read_fill(word: [u8], decimals: Decimals) -> Int {
  claim if succeeds {
    value_of(word, decimals) == result and allows_fill(decimals, result)
  }

  claim if has_number(word, 0, word.size, decimals) { succeeds }
  claim never panics

  var at: Size = 0
  value = read(word, edit at, decimals)
  if at < word.size { fail Problem.not_a_number }
  value
}

// Reads the component that starts at `at`, and moves `at` past it. Returns none if it's the fill.
pub inline fn read_component(
  text: [u8],
  edit at: Size,
  decimals: Decimals,
  fill: Int?,
) -> Component? {
  proved require at <= text.size
  claim if succeeds {
    old at < at <= text.size
      and value_of(text[old at..at], decimals) is some(value)
      and if value == fill { result is none } else { result is some(found) and found == value }
  }

  claim every end in old at..text.size + 1 {
    if has_number(text, old at, end, decimals)
        and value_of(text[old at..end], decimals) is some(value)
        and (value == fill or value.abs() <= max_component) {
      succeeds and at == end
    }
  }

  claim never panics

  number = read(text, edit at, decimals) catch :too_long { fail Problem.too_large }
  if number == fill { return none }
  component = Component.of(number) else fail Problem.too_large
  component
}

// Reads an error limit. Winds have no finer digits than the grid's, so the limit's are dropped.
pub fn read_limit(text: Str, decimals: Decimals) -> MaxError {
  claim if succeeds { is_limit(text, decimals, result) }
  claim every limit: MaxError {
    if is_limit(text, decimals, limit) { succeeds }
  }

  claim never panics

  (whole, fraction) = text.cut('.')
  digits = whole + (fraction else "")
  if digits.is_empty() or not digits.bytes.all(c => c.is_digit()) { fail Problem.not_a_number }

  var at: Size = 0
  shortened = "0{whole}.{(fraction else "").first_bytes(decimals)}"
  proof drops_decimals(text, shortened, decimals)
  number = read(shortened, edit at, decimals) catch :too_long { fail Problem.too_large }
  MaxError.of(number) else fail Problem.too_large
}

// Whether `limit` is the most units of the last decimal that fit in the number that `text` gives.
pub spec fn is_limit(text: [u8], decimals: Decimals, limit: Int) -> Bool {
  (whole, fraction) = split_at_point(text)
  digits = whole + fraction
  scale = 10.power(fraction.size)
  digits.size > 0
    and are_digits(digits)
    and limit * scale <= value_of_digits(digits, 10) * 10.power(decimals) < (limit + 1) * scale
}

// Reads a run of digits into `value`, and returns their count. It stops early once the value has
// more than nine.
inline fn add_digits(text: [u8], edit at: Size, edit value: Int) -> Int {
  proved require at <= text.size, value == 0
  claim old at <= at, result == at - old at, is_digit_run(text, old at, at, value)

  start = at
  while at < text.size and text[at].is_digit() and value <= max_component {
    // `value` is what the digits so far stand for.
    invariant start <= at <= text.size, value == value_of_digits(text[start..at], 10)

    value = value * 10 + Int(text[at] - '0')
    at += 1
  }

  at - start
}

// A sign, a 0, a point and nine digits.
pub const max_text_size = 12

// Writes a number with all of its decimals at `at`, and moves `at` past it.
pub inline fn write(value: Component, decimals: Decimals, edit text: [u8], edit at: Size) {
  require at + max_text_size <= text.size
  claim old at < at <= old at + max_text_size
  claim text[..at] == (old text)[..old at] + numeral(value, decimals)
  claim never panics

  text[at] = '-'
  at += Int(value < 0)

  var rest = u32(Int(value).abs()), digits = decimals + 1
  while digits < 9 and rest >= powers_of_ten[digits] {
    invariant decimals < digits <= max(9, decimals + 1),
      digit_count(rest, digits) == digit_count(rest, decimals + 1)

    digits += 1
  }

  spec first = at
  spec signed = text[..at]
  at += digits + Int(decimals > 0)

  var next = at
  for place in 0..digits {
    invariant next == first + digits - place + Int(decimals > 0 and place <= decimals)
    invariant text[..first] == signed
    invariant places_text(rest, place, digits, decimals) + text[next..at]
      == places_text(Int(value).abs(), 0, digits, decimals)

    if place == decimals and decimals > 0 {
      next -= 1
      text[next] = '.'
    }

    next -= 1
    text[next] = '0' + u8(rest % 10)
    rest /= 10
  }
}

// For a report or a fill. The value needn't fit in a component.
pub fn to_text(value: Int, decimals: Decimals) -> Text {
  require value > Int.min_value()
  claim result == long_numeral(value, decimals), value_of(result, decimals) == value

  proof long_numeral_reads_back(value, decimals)
  (sign, size, unit) = (if value < 0 { "-" } else { "" }, value.abs(), powers_of_ten[decimals])
  if decimals == 0 {
    "{sign}{size}"
  } else {
    "{sign}{size / unit}.{(size % unit).zero_pad(decimals)}"
  }
}
