part of numbers

proof fn joins_digits(a: [u8], b: [u8]) {
  require are_digits(b)
  claim value_of_digits(a + b, 10)
    == value_of_digits(a, 10) * 10.power(b.size) + value_of_digits(b, 10)
  claim value_of_digits(b, 10) < 10.power(b.size)

  if b.size == 0 { return }
  (front, last) = (b[..b.size - 1], b[b.size - 1])
  joins_digits(a, front)
}

proof fn table_has_powers(n: Int) {
  require 0 <= n <= 9
  claim powers_of_ten[n] == 10.power(n)
}

proof fn joins_powers(a: Int, b: Int) {
  require a >= 0, b >= 0
  claim 10.power(a + b) == 10.power(a) * 10.power(b)

  if b > 0 { joins_powers(a, b - 1) }
}

// A number that's cut at its point, or has none, comes apart there.
proof fn splits(whole: [u8], fraction: [u8]) {
  require are_digits(whole)
  claim split_at_point(whole).0 == whole, split_at_point(whole).1 == []
  claim split_at_point(whole + ['.'] + fraction).0 == whole
  claim split_at_point(whole + ['.'] + fraction).1 == fraction
}

spec fn joined(is_negative: Bool, whole: [u8], has_point: Bool, fraction: [u8]) -> [u8] {
  (if is_negative { ['-'] } else { [] }) + whole + if has_point { ['.'] + fraction } else { [] }
}

proof fn value_of_parts(
  is_negative: Bool,
  whole: [u8],
  has_point: Bool,
  fraction: [u8],
  decimals: Decimals,
) {
  require are_digits(whole), are_digits(fraction), has_point or fraction.size == 0
  require whole.size + fraction.size > 0, fraction.size <= decimals

  size = value_of_digits(whole + fraction, 10) * 10.power(decimals - fraction.size)
  word = joined(is_negative, whole, has_point, fraction)
  claim value_of(word, decimals) == if is_negative { -size } else { size }

  splits(whole, fraction)
}

// Where a number's parts are. `point` is the word's size if it has none.
spec fn first_digit(word: [u8]) -> Int { Int(word.size > 0 and word[0] == '-') }

spec fn point_of(word: [u8]) -> Int {
  first_digit(word) + (word[first_digit(word)..].find('.') else word.size - first_digit(word))
}

// Whether `add_digits` may stop at `end`, with this value.
spec fn is_digit_run(text: [u8], start: Int, end: Int, value: Int) -> Bool {
  0 <= start <= end <= text.size
    and (every i in start..end { '0' <= text[i] <= '9' })
    and value == value_of_digits(text[start..end], 10)
    and (end == text.size or not '0' <= text[end] <= '9' or value > max_component)
}

// What `read` has found by the time that it tests it.
spec fn is_scanned(
  text: [u8],
  start: Int,
  first: Int,
  point: Int,
  at: Int,
  whole: Int,
  fraction: Int,
) -> Bool {
  0 <= start <= first <= point <= at <= text.size
    and first == start + Int(text.get(start) == '-')
    and is_digit_run(text, first, point, whole)
    and (at > point) == (text.get(point) == '.')
    and if at == point { fraction == 0 } else { is_digit_run(text, point + 1, at, fraction) }
}

// The digits on each side of the point can be scaled apart, and those after it make less than 1.
proof fn scales_parts(whole: [u8], fraction: [u8], decimals: Decimals) {
  require are_digits(fraction), fraction.size <= decimals

  scale = 10.power(decimals - fraction.size)
  rest = value_of_digits(fraction, 10) * scale
  claim value_of_digits(whole + fraction, 10) * scale
    == value_of_digits(whole, 10) * 10.power(decimals) + rest
  claim 0 <= rest < 10.power(decimals), value_of_digits(fraction, 10) <= max_component

  joins_digits(whole, fraction)
  table_has_powers(fraction.size)
}

proof fn reads_number(
  text: [u8],
  start: Int,
  first: Int,
  point: Int,
  at: Int,
  whole: Int,
  fraction: Int,
  decimals: Decimals,
) {
  require is_scanned(text, start, first, point, at, whole, fraction)

  places = max(at - point - 1, 0)
  is_valid = point - first + places > 0 and places <= decimals and whole <= max_component
  claim if is_valid {
    size = whole * powers_of_ten[decimals] + fraction * powers_of_ten[decimals - places]
    value_of(text[start..at], decimals) == (if first > start { -size } else { size })
      and size < (max_component + 1) * 10.power(decimals)
  }

  claim every end in start..text.size + 1 {
    if has_number(text, start, end, decimals) { at == end and is_valid }
  } by {
    stops_at_the_end(text, start, first, point, at, whole, fraction, end, decimals)
  }

  if not is_valid { return }
  table_has_powers(decimals)
  scales_parts(text[first..point], text[at - places..at], decimals)
  value_of_parts(first > start, text[first..point], at > point, text[at - places..at], decimals)
}

proof fn stops_at_the_end(
  text: [u8],
  start: Int,
  first: Int,
  point: Int,
  at: Int,
  whole: Int,
  fraction: Int,
  end: Int,
  decimals: Decimals,
) {
  require is_scanned(text, start, first, point, at, whole, fraction),
    has_number(text, start, end, decimals)

  places = max(at - point - 1, 0)
  claim at == end, point - first + places > 0, places <= decimals, whole <= max_component

  word = text[start..end]
  true_point = start + point_of(word)
  true_places = max(end - true_point - 1, 0)
  (true_whole, true_fraction) = (text[first..true_point], text[end - true_places..end])
  scales_parts(true_whole, true_fraction, decimals)
  prove value_of_digits(true_whole, 10) <= max_component
  valued_on(true_whole, 10, point - first)
  valued_on(true_fraction, 10, places)
}

// What `write` writes.
pub spec fn numeral(value: Component, decimals: Decimals) -> [u8] {
  opaque
  size = Int(value).abs()
  (if value < 0 { ['-'] } else { [] })
    + places_text(size, 0, digit_count(size, decimals + 1), decimals)
}

spec fn digit_count(size: Int, least: Int) -> Int {
  require least >= 0
  decreases 10 - least
  claim least <= result <= max(least, 9)
  claim result >= 9 or size < powers_of_ten[result]

  if least < 9 and size >= powers_of_ten[least] { digit_count(size, least + 1) } else { least }
}

// The places from `place` leftward, where `rest` ends with the digit of that place.
spec fn places_text(rest: Int, place: Int, digits: Int, decimals: Decimals) -> [u8] {
  require rest >= 0
  decreases digits - place

  if place >= digits { return [] }
  places_text(rest / 10, place + 1, digits, decimals) + place_text(rest, place, decimals)
}

spec fn place_text(rest: Int, place: Int, decimals: Decimals) -> [u8] {
  require rest >= 0

  if place == decimals and decimals > 0 {
    [u8('0' + rest % 10), '.']
  } else {
    [u8('0' + rest % 10)]
  }
}

spec fn last_digits(n: Int, count: Int) -> [u8] {
  require n >= 0, count >= 0
  decreases count
  claim result.size == count, are_digits(result)

  if count == 0 { [] } else { last_digits(n / 10, count - 1) + [u8('0' + n % 10)] }
}

proof fn last_digits_read_back(n: Int, count: Int) {
  require count >= 0, 0 <= n < 10.power(count)
  decreases count
  claim value_of_digits(last_digits(n, count), 10) == n

  if count == 0 { return }
  last_digits_read_back(n / 10, count - 1)
}

proof fn places_are_digits(rest: Int, place: Int, digits: Int, decimals: Decimals) {
  require rest >= 0, 0 <= place <= digits, decimals < digits
  decreases digits - place

  all = last_digits(rest, digits - place)
  claim places_text(rest, place, digits, decimals)
    == if place <= decimals and decimals > 0 {
      all[..digits - decimals] + ['.'] + all[digits - decimals..]
    } else {
      all
    }

  if place < digits { places_are_digits(rest / 10, place + 1, digits, decimals) }
}

// A number that's written stands for the very value that it was written from.
pub proof fn numeral_reads_back(value: Component, decimals: Decimals) {
  claim value_of(numeral(value, decimals), decimals) == value

  size = Int(value).abs()
  digits = digit_count(size, decimals + 1)
  last_digits_read_back(size, digits)
  places_are_digits(size, 0, digits, decimals)
  all = last_digits(size, digits)
  (whole, fraction) = (all[..digits - decimals], all[digits - decimals..])
  prove numeral(value, decimals) == joined(value < 0, whole, decimals > 0, fraction)
  value_of_parts(value < 0, whole, decimals > 0, fraction, decimals)
}

proof fn drops_decimals(text: [u8], shortened: [u8], decimals: Decimals) {
  (whole, fraction) = (split_at_point(text).0, split_at_point(text).1)
  places = min(fraction.size, decimals)

  require are_digits(whole + fraction), (whole + fraction).size > 0
  require shortened == ['0'] + whole + ['.'] + fraction[..places]

  claim value_of(shortened, decimals) is some(value)
    and value >= 0
    and is_limit(text, decimals, value)
  claim every limit: MaxError {
    if is_limit(text, decimals, limit) { has_number(shortened, 0, shortened.size, decimals) }
  }

  (kept, dropped) = (fraction[..places], fraction[places..])
  value_of_parts(false, ['0'] + whole, true, kept, decimals)
  joins_digits(['0'], whole + kept)
  front = value_of_digits(whole + kept, 10)
  value = front * 10.power(decimals - places)
  prove value_of(shortened, decimals) == value
  joins_digits(whole + kept, dropped)
  joins_powers(places, dropped.size)
  joins_powers(decimals - places, places)
  (scale, exact) =
    (10.power(fraction.size), value_of_digits(whole + fraction, 10) * 10.power(decimals))
  prove value * scale <= exact < (value + 1) * scale
}

// What `to_text` writes.
pub spec fn long_numeral(value: Int, decimals: Decimals) -> [u8] {
  opaque
  (size, unit) = (value.abs(), powers_of_ten[decimals])
  fraction = if decimals > 0 { zero_padded(size % unit, decimals) } else { [] }
  joined(value < 0, signed_decimal(size / unit), decimals > 0, fraction)
}

pub proof fn long_numeral_reads_back(value: Int, decimals: Decimals) {
  claim value_of(long_numeral(value, decimals), decimals) == value

  (size, unit) = (value.abs(), powers_of_ten[decimals])
  (whole, fraction) = (signed_decimal(size / unit), zero_padded(size % unit, decimals))
  table_has_powers(decimals)
  prove value_of_digits(whole, 10) == size / unit, value_of_digits(fraction, 10) == size % unit
  if decimals > 0 {
    prove fraction.size == decimals
    joins_digits(whole, fraction)
    value_of_parts(value < 0, whole, true, fraction, decimals)
  } else {
    value_of_parts(value < 0, whole, false, [], decimals)
  }
}
