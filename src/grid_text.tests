import ./helpers { Small, arrow, tiled_with_gaps }

fn text_of(grid: Grid, piece_size: Int) -> List<u8> {
  var text = List<u8>()
  _ = write(grid, piece => text.extend(piece), piece_size)
  text
}

fn refusal(text: [u8]) -> Text {
  _ = parse(text) catch e { return "{e.line_number}: {e.message}" }
  "accepted"
}

test "a grid is read with any spacing, and written with one" {
  grid = parse("wind 2 2 1\r\n 1.5,0  -2,0.1\r\n0,0\t3.0,-4.5 \r\n\n")
  expect grid.winds
    == [arrow(15, 0), arrow(-20, 1), arrow(0, 0), arrow(30, -45)].map(wind => Sample.of(wind))
  expect text_of(grid, 3) == "wind 2 2 1\n1.5,0.0 -2.0,0.1\n0.0,0.0 3.0,-4.5\n".bytes
}

test "a gap is written as nan,nan" {
  expect text_of(tiled_with_gaps([none, arrow(1, 2), none], 3, 1), 2)
    == "wind 3 1 0\nnan,nan 1,2 nan,nan\n".bytes
}

test "reading undoes writing" (
  winds: List<Wind?>,
  width: Small,
  height: Small,
  decimals: Decimals,
  piece_size: Small,
) {
  grid = Grid { ..tiled_with_gaps(winds, width, height), decimals }
  expect parse(text_of(grid, piece_size)) == grid
}

test "a bad first line is refused" {
  header = each("", "1,1", "wind 1 1", "wind 0 1 0", "wind 1 1 10", "wind 1 1 0 0", "wind -1 1 0")
  expect refusal("{header}\n1,1\n")
    == "1: expected `wind WIDTH HEIGHT DECIMALS`, with at most 9 decimals"
}

test "a bad row is refused, with its line number" {
  row = each("10,10", "1,1 2,2 3,3", "1 1 2 2", "1,1,2,2", "1,1-2,2", "1,1 2,2x", "1e3,1 2,2")
  expect refusal("wind 2 2 0\n1,1 2,2\n{row}\n") == "3: expected 2 u,v pairs, with spaces between"
  expect refusal("wind 1 1 0\ninf,1\n") == "2: expected a number such as -12.5"
}

test "a nan may be in any case, and have a minus sign" {
  spellings = ["nan", "NaN", "NAN", "nAn", "-nan", "-NaN"]
  expect parse("wind 1 1 2\n{each(spellings)},{each(spellings)}\n").winds == [Sample.gap()]
}

test "a wind with one component missing is refused, with its line number" {
  expect refusal("wind 1 2 0\nnan,nan\n{each("nan,1", "1,nan", "-NaN,-0")}\n")
    == "3: a missing wind needs nan for both components"
}

test "a word that's only like nan,nan is refused" {
  word = each(
    "nan",
    "nan,",
    "nan,na",
    "+nan,nan",
    "--nan,nan",
    "nan,nan0",
    "nan.0,nan",
    "nan,nan,nan",
    "nan, nan",
  )
  expect refusal("wind 1 1 0\n{word}\n").starts_with("2: expected ")
}

test "a grid that's cut short anywhere is refused" {
  text = "wind 2 2 1\n1.5,0.0 -2.0,0.1\n0.0,0.0 3.0,-4.5\n"
  expect refusal(text[..each(0..text.size)]) != "accepted"
}

test "a size that the file can't fill takes no memory" {
  expect refusal("wind 2000000000 1 0\n1,1\n")
    == "1: the file is too short for 2000000000 by 1 winds"
  expect refusal("wind 1 2000000000 0\n1,1\n")
    == "1: the height is 2000000000, but the count of rows is 1"
}

test "the first bad row is the one that's named" {
  expect refusal("wind 1 3 0\n1,1\n1,x\n1 1\n") == "3: expected a number such as -12.5"
}
