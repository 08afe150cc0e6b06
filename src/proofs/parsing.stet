part of grid_text

// Whether `skip_spaces` would go from `start` to `end`.
spec fn is_gap(line: [u8], start: Int, end: Int) -> Bool {
  0 <= start <= end <= line.size
    and (every i in start..end { line[i] is ' ' | '\t' })
    and (end == line.size or line[end] is not ' ' | '\t')
}

// Whether `count` words are before `at`, and the rest are from there on.
spec fn is_at_word(line: [u8], at: Int, count: Int) -> Bool {
  words = line.word_list()
  0 <= at <= line.size
    and 0 <= count <= words.size
    and line[at..].word_list() == words[count..]
    and every i in 0..at { line[i] is ' ' | '\t' or not line[i].is_space() }
}

proof fn skips_spaces(text: [u8], count: Int) {
  require 0 <= count <= text.size, every i in 0..count { text[i].is_space() }
  claim text[count..].word_list() == text.word_list()

  rest = text[count..]
  start = text.word_start(0)
  prove start >= count
  prove every i in 0..rest.size { rest[i] == text[count + i] }
  prove if start < text.size { text[start] == rest[start - count] }
  prove rest.word_start(0) == start - count
  if start == text.size { return }
  end = text.word_end(start + 1)
  prove if end < text.size { text[end] == rest[end - count] }
  prove rest.word_end(start - count + 1) == end - count
  prove rest[start - count..end - count] == text[start..end], rest[end - count..] == text[end..]
}

proof fn takes_word(text: [u8], end: Int) {
  require 0 < end <= text.size, every i in 0..end { not text[i].is_space() }
  require end == text.size or text[end].is_space()
  claim text.word_list() == [text[..end]] + text[end..].word_list()

  prove text.word_start(0) == 0
  prove text.word_end(1) == end
}

proof fn begins_row(line: [u8], at: Int) {
  require is_gap(line, 0, at)
  claim is_at_word(line, at, 0)

  skips_spaces(line, at)
}

proof fn joins_pair(u: [u8], v: [u8], decimals: Decimals, wind: Wind) {
  require numbers.value_of(u, decimals) == wind.u, numbers.value_of(v, decimals) == wind.v

  word = u + [','] + v
  claim spells_wind(word, decimals, wind), every c in word { not c.is_space() }

  numbers.has_only_number_bytes(u, decimals)
  numbers.has_only_number_bytes(v, decimals)
  prove word[u.size] == ','
  prove word.find(',') == u.size
  prove word[..u.size] == u, word[u.size + 1..] == v
  unfold spells_wind(word, decimals, wind)
}

proof fn reads_wind(
  line: [u8],
  x: Int,
  start: Int,
  comma: Int,
  end: Int,
  next: Int,
  decimals: Decimals,
  wind: Wind,
) {
  require is_at_word(line, start, x), start < comma < end, is_gap(line, end, next)
  require line[comma] == ',', next > end or end == line.size
  require numbers.value_of(line[start..comma], decimals) == wind.u
  require numbers.value_of(line[comma + 1..end], decimals) == wind.v
  claim is_at_word(line, next, x + 1), spells_wind(line.word_list()[x], decimals, wind)

  word = line[start..end]
  joins_pair(line[start..comma], line[comma + 1..end], decimals, wind)
  prove word == line[start..comma] + [','] + line[comma + 1..end]
  prove every i in start..end { line[i] == word[i - start] }
  takes_word(line[start..], end - start)
  skips_spaces(line[end..], next - end)
  prove line[start..][..end - start] == word, line[start..][end - start..] == line[end..]
  prove line[end..][next - end..] == line[next..]
  prove line.word_list()[x..] == [word] + line[next..].word_list()
  prove line.word_list()[x] == line.word_list()[x..][0]
  prove line.word_list()[x + 1..] == line.word_list()[x..][1..]
}

spec fn is_outcome(problem: RowProblem?, line: [u8], decimals: Decimals, row: [Wind]) -> Bool {
  opaque
  if problem is none {
    spells_row(line, decimals, row)
  } else {
    not is_row(line, decimals, row.size)
  }
}

// The rest shows that a good text is never refused.
spec fn is_component(word: [u8], decimals: Decimals) -> Bool {
  numbers.value_of(word, decimals) is some(value) and -max_component <= value <= max_component
}

spec fn is_wind(word: [u8], decimals: Decimals) -> Bool {
  word.find(',') is some(comma)
    and is_component(word[..comma], decimals)
    and is_component(word[comma + 1..], decimals)
}

spec fn is_row(line: [u8], decimals: Decimals, width: Int) -> Bool {
  opaque
  (every c in line { c is ' ' | '\t' or not c.is_space() })
    and line.word_list().size == width
    and every word in line.word_list() { is_wind(word, decimals) }
}

proof fn finds_wind(line: [u8], x: Int, at: Int, decimals: Decimals, width: Int) {
  require is_at_word(line, at, x), is_gap(line, at, at), x < width

  end = at + line[at..].word_end(0)
  comma = at + line[at..end].find_or_end(',')
  claim if is_row(line, decimals, width) {
    numbers.has_component(line, at, comma, decimals)
      and comma < end
      and line[comma] == ','
      and numbers.has_component(line, comma + 1, end, decimals)
      and (end == line.size or line[end] is ' ' | '\t')
  }

  if not is_row(line, decimals, width) { return }
  unfold is_row(line, decimals, width)
  rest = line[at..]
  prove rest.word_list().size > 0
  prove at < line.size, rest[0] == line[at]
  takes_word(rest, end - at)
  word = line[at..end]
  prove rest.word_list()[0] == word
  prove line.word_list()[x] == word
  prove is_wind(word, decimals)
  prove word[..comma - at] == line[at..comma], word[comma - at + 1..] == line[comma + 1..end]
  prove line[comma] == word[comma - at]
  prove if end < line.size { line[end] == rest[end - at] }
}

proof fn ends_row(line: [u8], at: Int, decimals: Decimals, width: Int) {
  require is_at_word(line, at, width), is_gap(line, at, at)
  claim if is_row(line, decimals, width) { at == line.size }

  unfold is_row(line, decimals, width)
  prove if at < line.size { line[at..][0] == line[at] }
}

proof fn spelled_wind(word: [u8], decimals: Decimals, wind: Wind) {
  require spells_wind(word, decimals, wind)
  claim is_wind(word, decimals), word.size >= 3

  unfold spells_wind(word, decimals, wind)
  (u, v) = word.cut(',')
  numbers.has_only_number_bytes(u, decimals)
  numbers.has_only_number_bytes(v else [], decimals)
}

proof fn spelled_row(line: [u8], decimals: Decimals, row: [Wind]) {
  require spells_row(line, decimals, row)
  claim is_row(line, decimals, row.size), line.size + 1 >= 4 * row.size

  unfold spells_row(line, decimals, row)
  words = line.word_list()
  prove every x in 0..row.size { is_wind(words[x], decimals) and words[x].size >= 3 } by {
    spelled_wind(words[x], decimals, row[x])
  }

  words_take_room(line)
  unfold is_row(line, decimals, row.size)
}

proof fn words_take_room(line: [u8]) {
  require every word in line.word_list() { word.size >= 3 }
  decreases line.size
  claim line.size + Int(line.size > 0 and not line[0].is_space()) >= 4 * line.word_list().size

  start = line.word_start(0)
  if start == line.size { return }
  end = line.word_end(start + 1)
  prove line.word_list() == [line[start..end]] + line[end..].word_list()
  prove line.word_list()[0].size >= 3
  prove every i in 0..line[end..].word_list().size {
    line[end..].word_list()[i] == line.word_list()[i + 1]
  }

  words_take_room(line[end..])
}

proof fn lines_take_room(text: [u8], first: Int, room: Int) {
  lines = text.line_list()

  require 0 <= first <= lines.size, every i in first..lines.size { lines[i].size + 1 >= room }
  decreases text.size

  claim text.size + 1 >= room * (lines.size - first)

  end = text.find_or_end('\n')
  if end == text.size { return }
  rest = text[end + 1..]
  prove lines.size == rest.line_list().size + 1, lines[0].size <= end
  prove every i in 0..rest.line_list().size { rest.line_list()[i] == lines[i + 1] }
  lines_take_room(rest, max(first - 1, 0), room)
}

proof fn spelled_grid(text: [u8], grid: Grid) {
  require spells(text, grid)

  lines = lines_of(text)
  claim every y in 0..grid.height { is_row(lines[y + 1], grid.decimals, grid.width) }
  claim 4 * (grid.width * grid.height) <= text.size

  prove every i in 1..lines.size {
    is_row(lines[i], grid.decimals, grid.width) and lines[i].size + 1 >= 4 * grid.width
  } by {
    spelled_row(lines[i], grid.decimals, grid.row(i - 1))
  }

  lines_take_room(trimmed_end(text), 1, 4 * grid.width)
}

proof fn same_rows(line: [u8], decimals: Decimals, a: [Wind], b: [Wind]) {
  require spells_row(line, decimals, a), spells_row(line, decimals, b)
  claim a == b

  unfold spells_row(line, decimals, a)
  unfold spells_row(line, decimals, b)
  prove every x in 0..a.size { a[x] == b[x] } by {
    unfold spells_wind(line.word_list()[x], decimals, a[x])
    unfold spells_wind(line.word_list()[x], decimals, b[x])
  }
}

proof fn same_grids(text: [u8], a: Grid, b: Grid) {
  require spells(text, a), spells(text, b)
  claim a == b

  prove every i in 0..a.winds.size { a.winds[i] == b.winds[i] } by {
    (x, y) = (i % a.width, i / a.width)
    prove 0 <= y < a.height
    same_rows(lines_of(text)[y + 1], a.decimals, a.row(y), b.row(y))
    prove a.row(y)[x] == b.row(y)[x]
  }
}

proof fn texts_spell_one_grid(text: [u8]) {
  lines = lines_of(text)
  claim every a: Grid, b: Grid {
    if spells(text, a) and spells(text, b) { a == b }
  } by {
    same_grids(text, a, b)
  }

  claim every grid: Grid {
    if spells(text, grid) {
      4 * (grid.width * grid.height) <= text.size
        and every y in 0..grid.height { is_row(lines[y + 1], grid.decimals, grid.width) }
    }
  } by {
    spelled_grid(text, grid)
  }
}
