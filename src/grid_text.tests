import ./helpers { Breeze, Slight, Small, arrow, tiled_with_gaps, with_fill }

fn text_of(grid: Grid, piece_size: Int) -> List<u8> {
  var text = List<u8>()
  _ = write(grid, piece => text.extend(piece), piece_size)
  text
}

fn refusal(text: [u8], fill: Str? = none) -> Text {
  _ = parse(text, fill) catch BadLine(e) { return "{e.line_number}: {e.message}" }
  "accepted"
}

test "a grid is read with any spacing, and written with one" {
  grid = parse("wind 2 2 1\r\n 1.5,0  -2,0.1\r\n0,0\t3.0,-4.5 \r\n\n")
  expect grid.winds
    == [arrow(15, 0), arrow(-20, 1), arrow(0, 0), arrow(30, -45)].map(wind => Sample.of(wind))
  expect text_of(grid, 3) == "wind 2 2 1\n1.5,0.0 -2.0,0.1\n0.0,0.0 3.0,-4.5\n".bytes
}

test "a gap is written as nan,nan" {
  expect text_of(tiled_with_gaps([none, arrow(1, 2), none], 3, 1), 2)
    == "wind 3 1 0\nnan,nan 1,2 nan,nan\n".bytes
}

test "reading undoes writing" (
  winds: List<Wind?>,
  width: Small,
  height: Small,
  decimals: Decimals,
  piece_size: Small,
) {
  grid = Grid { ..tiled_with_gaps(winds, width, height), decimals }
  expect parse(text_of(grid, piece_size)) == grid
}

test "a bad first line is refused" {
  header = each("", "1,1", "wind 1 1", "wind 0 1 0", "wind 1 1 10", "wind 1 1 0 0", "wind -1 1 0")
  expect refusal("{header}\n1,1\n")
    == "1: expected `wind WIDTH HEIGHT DECIMALS`, with at most 9 decimals"
}

test "a bad row is refused, with its line number" {
  row = each("10,10", "1,1 2,2 3,3", "1 1 2 2", "1,1,2,2", "1,1-2,2", "1,1 2,2x", "1e3,1 2,2")
  expect refusal("wind 2 2 0\n1,1 2,2\n{row}\n") == "3: expected 2 u,v pairs, with spaces between"
  expect refusal("wind 1 1 0\ninf,1\n") == "2: expected a number such as -12.5"
}

test "a nan may be in any case, and have a minus sign" {
  spellings = ["nan", "NaN", "NAN", "nAn", "-nan", "-NaN"]
  expect parse("wind 1 1 2\n{each(spellings)},{each(spellings)}\n").winds == [Sample.gap()]
}

test "a wind with one component missing is refused, with its line number" {
  expect refusal("wind 1 2 0\nnan,nan\n{each("nan,1", "1,nan", "-NaN,-0")}\n")
    == "3: a missing wind needs nan for both components"
}

test "a word that's only like nan,nan is refused" {
  word = each(
    "nan",
    "nan,",
    "nan,na",
    "+nan,nan",
    "--nan,nan",
    "nan,nan0",
    "nan.0,nan",
    "nan,nan,nan",
    "nan, nan",
  )
  expect refusal("wind 1 1 0\n{word}\n").starts_with("2: expected ")
}

test "a grid that's cut short anywhere is refused" {
  text = "wind 2 2 1\n1.5,0.0 -2.0,0.1\n0.0,0.0 3.0,-4.5\n"
  expect refusal(text[..each(0..text.size)]) != "accepted"
}

test "a size that the file can't fill takes no memory" {
  expect refusal("wind 2000000000 1 0\n1,1\n")
    == "1: the file is too short for 2000000000 by 1 winds"
  expect refusal("wind 1 2000000000 0\n1,1\n")
    == "1: the height is 2000000000, but the count of rows is 1"
}

test "the first bad row is the one that's named" {
  expect refusal("wind 1 3 0\n1,1\n1,x\n1 1\n") == "3: expected a number such as -12.5"
}

test "a component that equals the fill is missing, however either is spelled" {
  spellings = ["-9999", "-9999.", "-9999.0", "-09999.00"]
  marks = ["nan", "-9999", "-9999.00"]
  grid = parse("wind 2 1 2\n{each(marks)},{each(marks)} 9999,-9999.01\n", each(spellings))
  expect grid.fill == -999_900
  expect grid.winds == [Sample.gap(), Sample.of(arrow(999_900, -999_901))]
}

test "a fill of 0 has no sign" {
  expect parse("wind 1 1 1\n0,-0.0\n", each("0", "-0")).winds == [Sample.gap()]
}

test "a wind with the fill for one component is refused, with its line number" {
  expect refusal("wind 1 2 0\n-99,-99\n{each("-99,1", "1,-99", "nan,1")}\n", "-99")
    == "3: a missing wind needs nan or the fill for both components"
}

test "a fill that's too precise, too long or no number is refused" {
  text = "wind 1 1 1\n1,1\n"
  expect parse(text, each("99.99", "-9999.00")) fails BadFill { problem: :too_precise }
  expect parse(text, each("1000000000", "-1000000000")) fails BadFill { problem: :too_long }
  expect parse(text, each("", "-", "nan", "+1", "1e3", "1,1", "1 ", " 1", "1.2.3")) fails BadFill {
    problem: :not_a_number,
  }

  expect parse(text, "-999999999.9").fill == -9_999_999_999
}

test "a component that isn't the fill has nine digits in all" {
  word = each("10000000", "10000000.00", "-10000000", "1000000000", "99999999999999999999999")
  expect refusal("wind 1 1 2\n{word},{word}\n", each(none, "0", "10000000.01"))
    == "2: a number needs more than nine digits, counting all of the grid's decimals"
}

test "a gap is written as the fill, with the grid's decimals" {
  expect text_of(parse("wind 3 1 2\nnan,nan 1,2 -9999,nan\n", "-9999"), 2)
    == "wind 3 1 2\n-9999.00,-9999.00 1.00,2.00 -9999.00,-9999.00\n".bytes
}

test "reading with the same fill undoes writing, which never gives a nan" (
  breezes: List<Breeze?>,
  fill: Slight,
  width: Small,
  height: Small,
  piece_size: Small,
) {
  winds = breezes.map(breeze => breeze?.wind())
  grid = with_fill(tiled_with_gaps(winds, width, height), fill)
  text = text_of(grid, piece_size)
  expect parse(text, "{fill}") == grid
  expect not text.contains("nan")
}
