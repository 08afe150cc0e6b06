part of grid_text

// Whether `skip_spaces` would go from `start` to `end`.
spec fn is_space_run(line: [u8], start: Int, end: Int) -> Bool {
  0 <= start <= end <= line.size
    and (every i in start..end { line[i] is ' ' | '\t' })
    and (end == line.size or line[end] is not ' ' | '\t')
}

// Whether `count` words are before `at`, and the rest are from there on.
spec fn is_at_word(line: [u8], at: Int, count: Int) -> Bool {
  words = line.word_list()
  0 <= at <= line.size
    and 0 <= count <= words.size
    and line[at..].word_list() == words[count..]
    and every i in 0..at { line[i] is ' ' | '\t' or not line[i].is_space() }
}

proof fn takes_word(text: [u8], end: Int) {
  require 0 < end <= text.size, every i in 0..end { not text[i].is_space() }
  require end == text.size or text[end].is_space()
  claim text.word_list() == [text[..end]] + text[end..].word_list()
}

proof fn begins_row(line: [u8], at: Int) {
  require is_space_run(line, 0, at)
  claim is_at_word(line, at, 0)
}

proof fn joins_pair(u: [u8], v: [u8], notation: Notation, sample: Sample) {
  require spells_component(u, notation, sample.wind()?.u),
    spells_component(v, notation, sample.wind()?.v)

  word = u + [','] + v
  claim spells_wind(word, notation, sample), every c in word { not c.is_space() }
}

proof fn reads_wind(
  line: [u8],
  x: Int,
  start: Int,
  comma: Int,
  end: Int,
  next: Int,
  notation: Notation,
  sample: Sample,
) {
  require is_at_word(line, start, x), start < comma < end, is_space_run(line, end, next)
  require line[comma] == ',', next > end or end == line.size
  require spells_component(line[start..comma], notation, sample.wind()?.u)
  require spells_component(line[comma + 1..end], notation, sample.wind()?.v)
  claim is_at_word(line, next, x + 1), spells_wind(line.word_list()[x], notation, sample)

  joins_pair(line[start..comma], line[comma + 1..end], notation, sample)
  takes_word(line[start..], end - start)
}

spec fn is_outcome(problem: RowProblem?, line: [u8], notation: Notation, row: [Sample]) -> Bool {
  opaque
  if problem is none {
    spells_row(line, notation, row)
  } else {
    not is_row(line, notation, row.size)
  }
}

// The rest shows that a good text is never refused.
spec fn is_component(word: [u8], notation: Notation) -> Bool {
  numbers.value_of(word, notation.decimals) is some(value)
    and -max_component <= value <= max_component
    and not is_missing(word, notation)
}

spec fn is_wind(word: [u8], notation: Notation) -> Bool {
  word.find(',') is some(comma)
    and ((is_component(word[..comma], notation) and is_component(word[comma + 1..], notation))
      or (is_missing(word[..comma], notation) and is_missing(word[comma + 1..], notation)))
}

// Whether `read_component_or_nan` would go from `start` to `end`.
spec fn has_component(line: [u8], start: Int, end: Int, notation: Notation) -> Bool {
  0 <= start <= end <= line.size
    and (is_nan(line[start..end])
      or (numbers.has_number(line, start, end, notation.decimals)
        and (is_component(line[start..end], notation) or is_missing(line[start..end], notation))))
}

spec fn is_row(line: [u8], notation: Notation, width: Int) -> Bool {
  opaque
  (every c in line { c is ' ' | '\t' or not c.is_space() })
    and line.word_list().size == width
    and every word in line.word_list() { is_wind(word, notation) }
}

proof fn finds_wind(line: [u8], x: Int, at: Int, notation: Notation, width: Int) {
  require is_at_word(line, at, x), is_space_run(line, at, at), x < width

  end = at + line[at..].word_end(0)
  comma = at + line[at..end].find_or_end(',')
  claim if is_row(line, notation, width) {
    has_component(line, at, comma, notation)
      and comma < end
      and line[comma] == ','
      and has_component(line, comma + 1, end, notation)
      and is_missing(line[at..comma], notation) == is_missing(line[comma + 1..end], notation)
      and (end == line.size or line[end] is ' ' | '\t')
  }

  if not is_row(line, notation, width) { return }
  rest = line[at..]
  prove rest.word_list().size > 0
}

proof fn spelled_row(line: [u8], notation: Notation, row: [Sample]) {
  require spells_row(line, notation, row)
  claim is_row(line, notation, row.size), line.size + 1 >= 4 * row.size

  words_take_room(line)
}

proof fn words_take_room(line: [u8]) {
  require every word in line.word_list() { word.size >= 3 }
  decreases line.size
  claim line.size + Int(line.size > 0 and not line[0].is_space()) >= 4 * line.word_list().size

  start = line.word_start(0)
  if start == line.size { return }
  end = line.word_end(start + 1)

  words_take_room(line[end..])
}

proof fn lines_take_room(text: [u8], first: Int, room: Int) {
  lines = text.line_list()

  require 0 <= first <= lines.size, every i in first..lines.size { lines[i].size + 1 >= room }
  decreases text.size

  claim text.size + 1 >= room * (lines.size - first)

  end = text.find_or_end('\n')
  if end == text.size { return }
  rest = text[end + 1..]
  lines_take_room(rest, max(first - 1, 0), room)
}

proof fn spelled_grid(text: [u8], grid: Grid) {
  require spells(text, grid)

  lines = lines_of(text)
  claim every y in 0..grid.height { is_row(lines[y + 1], notation_of(grid), grid.width) }
  claim 4 * (grid.width * grid.height) <= text.size

  prove every i in 1..lines.size {
    is_row(lines[i], notation_of(grid), grid.width) and lines[i].size + 1 >= 4 * grid.width
  } by {
    spelled_row(lines[i], notation_of(grid), grid.row(i - 1))
  }

  lines_take_room(trimmed_end(text), 1, 4 * grid.width)
}

proof fn row_avoids_fill(line: [u8], notation: Notation, row: [Sample]) {
  require spells_row(line, notation, row)
  claim every x in 0..row.size { not row[x].has(notation.fill) }
}

proof fn rows_avoid_fill(
  lines: [[u8]],
  notation: Notation,
  winds: [Sample],
  width: Side,
  height: Side,
) {
  require lines.size == height + 1, winds.size == width * height
  require every y in 0..height {
    spells_row(lines[y + 1], notation, winds[y * width..(y + 1) * width])
  }

  claim every i in 0..winds.size { not winds[i].has(notation.fill) } by {
    (x, y) = (i % width, i / width)
    row = winds[y * width..(y + 1) * width]
    row_avoids_fill(lines[y + 1], notation, row)
  }
}

proof fn same_rows(line: [u8], notation: Notation, a: [Sample], b: [Sample]) {
  require spells_row(line, notation, a), spells_row(line, notation, b)
  claim a == b
}

proof fn same_grids(text: [u8], a: Grid, b: Grid) {
  require spells(text, a), spells(text, b), a.fill == b.fill
  claim a == b

  prove every i in 0..a.winds.size { a.winds[i] == b.winds[i] } by {
    (x, y) = (i % a.width, i / a.width)
    same_rows(lines_of(text)[y + 1], notation_of(a), a.row(y), b.row(y))
    prove a.row(y)[x] == b.row(y)[x]
  }
}

proof fn texts_spell_one_grid(text: [u8]) {
  lines = lines_of(text)
  claim every a: Grid, b: Grid {
    if spells(text, a) and spells(text, b) and a.fill == b.fill { a == b }
  } by {
    same_grids(text, a, b)
  }

  claim every grid: Grid {
    if spells(text, grid) {
      4 * (grid.width * grid.height) <= text.size
        and every y in 0..grid.height { is_row(lines[y + 1], notation_of(grid), grid.width) }
    }
  } by {
    spelled_grid(text, grid)
  }
}
