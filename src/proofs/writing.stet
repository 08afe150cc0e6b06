part of grid_text

// What `write` writes, and why that spells the grid.
spec fn header_text(grid: Grid) -> [u8] {
  "wind "
    + signed_decimal(grid.width)
    + " "
    + signed_decimal(grid.height)
    + " "
    + signed_decimal(grid.decimals)
}

spec fn mark_text(notation: Notation) -> [u8] {
  fill = notation.fill else return "nan"
  numbers.long_numeral(fill, notation.decimals)
}

spec fn gap_text(notation: Notation) -> [u8] { mark_text(notation) + [','] + mark_text(notation) }

spec fn wind_text(sample: Sample, notation: Notation) -> [u8] {
  wind = sample.wind() else return gap_text(notation)
  numbers.numeral(wind.u, notation.decimals) + [','] + numbers.numeral(wind.v, notation.decimals)
}

spec fn winds_text(grid: Grid, start: Int, end: Int) -> [u8] {
  require 0 <= start <= end <= grid.winds.size
  decreases end

  if end == start { return [] }
  winds_text(grid, start, end - 1)
    + wind_text(grid.winds[end - 1], notation_of(grid))
    + [if end % grid.width == 0 { '\n' } else { ' ' }]
}

proof fn winds_text_splits(grid: Grid, start: Int, middle: Int, end: Int) {
  require 0 <= start <= middle <= end <= grid.winds.size
  decreases end
  claim winds_text(grid, start, end)
    == winds_text(grid, start, middle) + winds_text(grid, middle, end)

  if end > middle { winds_text_splits(grid, start, middle, end - 1) }
}

spec fn is_word(word: [u8]) -> Bool {
  word.size > 0 and every c in word { not c.is_space() }
}

// Words with spaces between them.
spec fn is_line(line: [u8]) -> Bool {
  line.size > 0
    and not line[line.size - 1].is_space()
    and every c in line { c == ' ' or not c.is_space() }
}

proof fn one_more_line(line: [u8], rest: [u8]) {
  require is_line(line)
  claim line.line_list() == [line], (line + ['\n'] + rest).line_list() == [line] + rest.line_list()
}

proof fn header_is_spelled(grid: Grid) {
  claim is_line(header_text(grid)),
    spells_header(header_text(grid), grid.width, grid.height, grid.decimals)

  (width, height, decimals) =
    (signed_decimal(grid.width), signed_decimal(grid.height), signed_decimal(grid.decimals))
  prove header_text(grid) == "wind" + [' '] + (width + [' '] + (height + [' '] + decimals))
}

proof fn wind_is_spelled(sample: Sample, notation: Notation) {
  require not sample.has(notation.fill)
  claim is_word(wind_text(sample, notation)),
    spells_wind(wind_text(sample, notation), notation, sample)
  claim if notation.fill is some(fill) {
    word_shows_fill(wind_text(sample, notation), sample, notation.decimals, fill)
  }

  if notation.fill is some(fill) { numbers.long_numeral_reads_back(fill, notation.decimals) }
  wind =
    sample.wind() else return joins_pair(mark_text(notation), mark_text(notation), notation, sample)

  numbers.numeral_reads_back(wind.u, notation.decimals)
  joins_pair(
    numbers.numeral(wind.u, notation.decimals),
    numbers.numeral(wind.v, notation.decimals),
    notation,
    sample,
  )
}

// The row from x on, without its line ending.
spec fn row_text(row: [Sample], x: Int, notation: Notation) -> [u8] {
  require 0 <= x < row.size
  decreases row.size - x

  word = wind_text(row[x], notation)
  if x + 1 == row.size { word } else { word + [' '] + row_text(row, x + 1, notation) }
}

proof fn row_has_words(row: [Sample], x: Int, notation: Notation) {
  require 0 <= x < row.size, every sample in row { not sample.has(notation.fill) }
  decreases row.size - x

  words = row_text(row, x, notation).word_list()
  claim is_line(row_text(row, x, notation)), words.size == row.size - x
  claim every i in x..row.size { spells_wind(words[i - x], notation, row[i]) }
  claim if notation.fill is some(fill) {
    every i in x..row.size {
      word_shows_fill(words[i - x], row[i], notation.decimals, fill)
    }
  }

  wind_is_spelled(row[x], notation)
  if x + 1 < row.size { row_has_words(row, x + 1, notation) }
}

proof fn row_is_spelled(row: [Sample], notation: Notation) {
  require row.size > 0, every sample in row { not sample.has(notation.fill) }
  claim is_line(row_text(row, 0, notation)), spells_row(row_text(row, 0, notation), notation, row)
  claim if notation.fill is some(fill) {
    row_shows_fill(row_text(row, 0, notation), row, notation.decimals, fill)
  }

  row_has_words(row, 0, notation)
}

proof fn row_is_written(grid: Grid, x: Int, y: Int) {
  require 0 <= x < grid.width, 0 <= y < grid.height
  decreases grid.width - x

  (at, end) = (y * grid.width + x, (y + 1) * grid.width)
  claim winds_text(grid, at, end) == row_text(grid.row(y), x, notation_of(grid)) + ['\n']

  winds_text_splits(grid, at, at + 1, end)
  if x + 1 < grid.width { row_is_written(grid, x + 1, y) }
}

// The rows from y on, without the last line ending.
spec fn rows_text(grid: Grid, y: Int) -> [u8] {
  require 0 <= y < grid.height
  decreases grid.height - y

  line = row_text(grid.row(y), 0, notation_of(grid))
  if y + 1 == grid.height { line } else { line + ['\n'] + rows_text(grid, y + 1) }
}

proof fn rows_are_written(grid: Grid, y: Int) {
  require 0 <= y < grid.height
  decreases grid.height - y
  claim winds_text(grid, y * grid.width, grid.winds.size) == rows_text(grid, y) + ['\n']

  row_is_written(grid, 0, y)
  winds_text_splits(grid, y * grid.width, (y + 1) * grid.width, grid.winds.size)
  if y + 1 < grid.height { rows_are_written(grid, y + 1) }
}

proof fn rows_are_spelled(grid: Grid, y: Int) {
  require 0 <= y < grid.height
  decreases grid.height - y

  text = rows_text(grid, y)
  claim text.size > 0, not text[text.size - 1].is_space(), text.line_list().size == grid.height - y
  claim every i in y..grid.height {
    spells_row(text.line_list()[i - y], notation_of(grid), grid.row(i))
  }

  claim if grid.fill is some(fill) {
    every i in y..grid.height {
      row_shows_fill(text.line_list()[i - y], grid.row(i), grid.decimals, fill)
    }
  }

  row_is_spelled(grid.row(y), notation_of(grid))
  if y + 1 < grid.height { rows_are_spelled(grid, y + 1) }
}

proof fn text_spells_grid(grid: Grid) {
  text = header_text(grid) + ['\n'] + winds_text(grid, 0, grid.winds.size)
  claim spells(text, grid)
  claim if grid.fill is some(fill) { shows_fill(text, grid, fill) }

  header_is_spelled(grid)
  rows_are_written(grid, 0)
  rows_are_spelled(grid, 0)
  trimmed = header_text(grid) + ['\n'] + rows_text(grid, 0)
  prove text == trimmed + ['\n']
  prove not text[trimmed.size - 1].is_space()
  prove trimmed_end(text) == trimmed
  one_more_line(header_text(grid), rows_text(grid, 0))
}
