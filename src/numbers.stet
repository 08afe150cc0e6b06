// Reads and writes decimal numbers exactly, as whole numbers of their last place.
import ./grid { Decimals }
import ./wind { Component, max_component }

pub table Problem | message: Str {
  not_a_number    | "expected a number such as -12.5"
  too_precise     | "a number has more decimals than the first line allows"
  too_large       | "a number needs more than nine digits, counting all of the grid's decimals"
}

const powers_of_ten: [Int; 10] = [
  1, 10, 100, 1_000, 10_000, 100_000, 1_000_000, 10_000_000, 100_000_000, 1_000_000_000,
]

// Reads the number that starts at `at`, and moves `at` past it.
pub inline fn read(text: [u8], edit at: Size, decimals: Decimals) -> Component {
  is_negative = text.get(at) == '-'
  at += Int(is_negative)

  var value = 0, places = 0
  whole_digits = add_digits(text, edit at, edit value)
  if text.get(at) == '.' {
    at += 1
    places = add_digits(text, edit at, edit value)
  }

  if whole_digits + places == 0 { fail Problem.not_a_number }
  if places > decimals { fail Problem.too_precise }
  if value > max_component { fail Problem.too_large }
  value *= powers_of_ten[decimals - places]
  if value > max_component { fail Problem.too_large }
  i32(if is_negative { -value } else { value })
}

// Adds a run of digits to the end of `value`, and returns their count. It stops early once the
// value is too large for a component.
inline fn add_digits(text: [u8], edit at: Size, edit value: Int) -> Int {
  start = at
  while at < text.size and text[at].is_digit() and value <= max_component {
    value = value * 10 + Int(text[at] - '0')
    at += 1
  }

  at - start
}

// A sign, a 0, a point and nine digits.
pub const max_text_size = 12

// Writes a number with all of its decimals at `at`, and moves `at` past it.
pub inline fn write(value: Component, decimals: Decimals, edit text: [u8], edit at: Size) {
  require at + max_text_size <= text.size

  text[at] = '-'
  at += Int(value < 0)

  var rest = u32(Int(value).abs()), digits = decimals + 1
  while digits < 9 and rest >= powers_of_ten[digits] { digits += 1 }
  at += digits + Int(decimals > 0)

  var next = at
  for place in 0..digits {
    if place == decimals and decimals > 0 {
      next -= 1
      text[next] = '.'
    }

    next -= 1
    text[next] = '0' + u8(rest % 10)
    rest /= 10
  }
}

// For a report. The value needn't fit in a component.
pub fn to_text(value: Size, decimals: Decimals) -> Text {
  unit = powers_of_ten[decimals]
  if decimals == 0 { "{value}" } else { "{value / unit}.{(value % unit).zero_pad(decimals)}" }
}

// Reads an error limit. Winds have no finer digits than the grid's, so the limit's are dropped.
pub fn read_limit(text: Str, decimals: Decimals) -> Component {
  (whole, fraction) = text.cut('.')
  digits = whole + (fraction else "")
  if digits.is_empty() or not digits.bytes.all(c => c.is_digit()) { fail Problem.not_a_number }

  var at: Size = 0
  read("0{whole}.{(fraction else "").first_bytes(decimals)}", edit at, decimals)
}
