part of grid_text

// Whether `skip_spaces` would go from `start` to `end`.
spec fn is_gap(line: [u8], start: Int, end: Int) -> Bool {
  0 <= start <= end <= line.size
    and (every i in start..end { line[i] is ' ' | '\t' })
    and (end == line.size or line[end] is not ' ' | '\t')
}

// Whether `count` words are before `at`, and the rest are from there on.
spec fn is_at_word(line: [u8], at: Int, count: Int) -> Bool {
  words = line.word_list()
  0 <= at <= line.size
    and 0 <= count <= words.size
    and line[at..].word_list() == words[count..]
    and every i in 0..at { line[i] is ' ' | '\t' or not line[i].is_space() }
}

proof fn takes_word(text: [u8], end: Int) {
  require 0 < end <= text.size, every i in 0..end { not text[i].is_space() }
  require end == text.size or text[end].is_space()
  claim text.word_list() == [text[..end]] + text[end..].word_list()
}

proof fn begins_row(line: [u8], at: Int) {
  require is_gap(line, 0, at)
  claim is_at_word(line, at, 0)
}

proof fn joins_pair(u: [u8], v: [u8], decimals: Decimals, sample: Sample) {
  require spells_component(u, decimals, sample.wind()?.u),
    spells_component(v, decimals, sample.wind()?.v)

  word = u + [','] + v
  claim spells_wind(word, decimals, sample), every c in word { not c.is_space() }
}

proof fn reads_wind(
  line: [u8],
  x: Int,
  start: Int,
  comma: Int,
  end: Int,
  next: Int,
  decimals: Decimals,
  sample: Sample,
) {
  require is_at_word(line, start, x), start < comma < end, is_gap(line, end, next)
  require line[comma] == ',', next > end or end == line.size
  require spells_component(line[start..comma], decimals, sample.wind()?.u)
  require spells_component(line[comma + 1..end], decimals, sample.wind()?.v)
  claim is_at_word(line, next, x + 1), spells_wind(line.word_list()[x], decimals, sample)

  joins_pair(line[start..comma], line[comma + 1..end], decimals, sample)
  takes_word(line[start..], end - start)
}

spec fn is_outcome(problem: RowProblem?, line: [u8], decimals: Decimals, row: [Sample]) -> Bool {
  opaque
  if problem is none {
    spells_row(line, decimals, row)
  } else {
    not is_row(line, decimals, row.size)
  }
}

// The rest shows that a good text is never refused.
spec fn is_component(word: [u8], decimals: Decimals) -> Bool {
  numbers.value_of(word, decimals) is some(value) and -max_component <= value <= max_component
}

spec fn is_wind(word: [u8], decimals: Decimals) -> Bool {
  word.find(',') is some(comma)
    and ((is_component(word[..comma], decimals) and is_component(word[comma + 1..], decimals))
      or (is_nan(word[..comma]) and is_nan(word[comma + 1..])))
}

// Whether `read_component` would go from `start` to `end`.
spec fn has_component(line: [u8], start: Int, end: Int, decimals: Decimals) -> Bool {
  0 <= start <= end <= line.size
    and (numbers.has_component(line, start, end, decimals) or is_nan(line[start..end]))
}

proof fn nan_is_not_a_number(word: [u8], decimals: Decimals) {
  claim not is_nan(word) or numbers.value_of(word, decimals) is none
}

spec fn is_row(line: [u8], decimals: Decimals, width: Int) -> Bool {
  opaque
  (every c in line { c is ' ' | '\t' or not c.is_space() })
    and line.word_list().size == width
    and every word in line.word_list() { is_wind(word, decimals) }
}

proof fn finds_wind(line: [u8], x: Int, at: Int, decimals: Decimals, width: Int) {
  require is_at_word(line, at, x), is_gap(line, at, at), x < width

  end = at + line[at..].word_end(0)
  comma = at + line[at..end].find_or_end(',')
  claim if is_row(line, decimals, width) {
    has_component(line, at, comma, decimals)
      and comma < end
      and line[comma] == ','
      and has_component(line, comma + 1, end, decimals)
      and is_nan(line[at..comma]) == is_nan(line[comma + 1..end])
      and (end == line.size or line[end] is ' ' | '\t')
  }

  if not is_row(line, decimals, width) { return }
  rest = line[at..]
  prove rest.word_list().size > 0
  nan_is_not_a_number(line[at..comma], decimals)
}

proof fn spelled_row(line: [u8], decimals: Decimals, row: [Sample]) {
  require spells_row(line, decimals, row)
  claim is_row(line, decimals, row.size), line.size + 1 >= 4 * row.size

  words_take_room(line)
}

proof fn words_take_room(line: [u8]) {
  require every word in line.word_list() { word.size >= 3 }
  decreases line.size
  claim line.size + Int(line.size > 0 and not line[0].is_space()) >= 4 * line.word_list().size

  start = line.word_start(0)
  if start == line.size { return }
  end = line.word_end(start + 1)

  words_take_room(line[end..])
}

proof fn lines_take_room(text: [u8], first: Int, room: Int) {
  lines = text.line_list()

  require 0 <= first <= lines.size, every i in first..lines.size { lines[i].size + 1 >= room }
  decreases text.size

  claim text.size + 1 >= room * (lines.size - first)

  end = text.find_or_end('\n')
  if end == text.size { return }
  rest = text[end + 1..]
  lines_take_room(rest, max(first - 1, 0), room)
}

proof fn spelled_grid(text: [u8], grid: Grid) {
  require spells(text, grid)

  lines = lines_of(text)
  claim every y in 0..grid.height { is_row(lines[y + 1], grid.decimals, grid.width) }
  claim 4 * (grid.width * grid.height) <= text.size

  prove every i in 1..lines.size {
    is_row(lines[i], grid.decimals, grid.width) and lines[i].size + 1 >= 4 * grid.width
  } by {
    spelled_row(lines[i], grid.decimals, grid.row(i - 1))
  }

  lines_take_room(trimmed_end(text), 1, 4 * grid.width)
}

proof fn same_rows(line: [u8], decimals: Decimals, a: [Sample], b: [Sample]) {
  require spells_row(line, decimals, a), spells_row(line, decimals, b)
  claim a == b
}

proof fn same_grids(text: [u8], a: Grid, b: Grid) {
  require spells(text, a), spells(text, b)
  claim a == b

  prove every i in 0..a.winds.size { a.winds[i] == b.winds[i] } by {
    (x, y) = (i % a.width, i / a.width)
    same_rows(lines_of(text)[y + 1], a.decimals, a.row(y), b.row(y))
    prove a.row(y)[x] == b.row(y)[x]
  }
}

proof fn texts_spell_one_grid(text: [u8]) {
  lines = lines_of(text)
  claim every a: Grid, b: Grid {
    if spells(text, a) and spells(text, b) { a == b }
  } by {
    same_grids(text, a, b)
  }

  claim every grid: Grid {
    if spells(text, grid) {
      4 * (grid.width * grid.height) <= text.size
        and every y in 0..grid.height { is_row(lines[y + 1], grid.decimals, grid.width) }
    }
  } by {
    spelled_grid(text, grid)
  }
}
