fn read_all(text: [u8], decimals: Decimals) -> Int {
  var at: Size = 0
  value = read(text, edit at, decimals)
  expect at == text.size
  value
}

fn written(value: Component, decimals: Decimals) -> Text {
  var text = [u8(0); max_text_size], at: Size = 0
  write(value, decimals, edit text, edit at)
  text[..at].utf8_lossy()
}

test "a number may have fewer decimals than its grid" {
  expect read_all("-12.5", 2) == -1250
  expect read_all("7", 3) == 7000
  expect read_all(".5", 1) == 5
  expect read_all("-0.00", 2) == 0
  expect read_all("000000000000012", 0) == 12
}

test "a number that can't be held exactly is refused" {
  expect read_all("0.125", 2) fails Problem.too_precise
  expect read_all(
    each("1000000000", "-1000000000", "99999999999999999999999"),
    0,
  ) fails Problem.too_long
  expect read_all(each("1000000000", "1000000000.00"), 2) fails Problem.too_long
  expect read_all("0.{each("9", "0").repeat(30)}", 9) fails Problem.too_precise
  expect read_all(each("", "-", ".", "nan", "+1"), 2) fails Problem.not_a_number
}

test "a component or a limit is too large, whichever side of the point its digits are on" {
  (word, decimals) = each(("1000000000", 0), ("1000000000.00", 2), ("10000000", 2), ("1", 9))
  var at: Size = 0
  expect read_component(word, edit at, decimals, none) fails Problem.too_large
  expect read_limit(word, decimals) fails Problem.too_large
}

test "a number is written with all of its decimals" {
  expect written(-1250, 2) == "-12.50"
  expect written(5, 3) == "0.005"
  expect written(0, 0) == "0"
  expect written(-999_999_999, 9) == "-0.999999999"
}

test "writing matches a plain version, and reading undoes it" (
  value: Component,
  decimals: Decimals,
) {
  unit = 10.pow(decimals)
  size = Int(value).abs()
  sign = if value < 0 { "-" } else { "" }
  fraction = if decimals > 0 { ".{(size % unit).zero_pad(decimals)}" } else { "" }
  expect written(value, decimals) == "{sign}{size / unit}{fraction}"
  expect read_all(written(value, decimals), decimals) == value
}

test "a number with nine digits on each side of its point is read and written" {
  (text, value) = each(("999999999.999999999", 10.pow(18) - 1), ("-1.000000001", -1_000_000_001))
  expect read_all(text, 9) == value
  expect to_text(value, 9) == text
}

test "a limit is never rounded up" {
  expect read_limit("0.5", 2) == 50
  expect read_limit("0.0199", 2) == 1
  expect read_limit(".9", 0) == 0
  expect read_limit("3", 1) == 30
  expect read_limit(each("", ".", "-1", "1e-3", "0.50x", "1.2.3"), 2) fails Problem.not_a_number
  expect read_limit("10000000", 2) fails Problem.too_large
}
