// A grid as text. The first line gives its width, its height and its count of decimals. Each line
// after that is a row of u,v pairs, with nan,nan for a missing wind:
//
//   wind 3 2 1
//   1.5,0.0 1.5,-0.2 1.4,-0.4
//   1.1,0.1 nan,nan 0.9,-0.3
//
// A grid may have a fill, such as -9999, which is read as a nan is and written in its place. The
// text doesn't say what it is.
import parallel
import ./grid { Decimals, Grid, Side, allows_fill, avoids }
import ./numbers
import ./sample { Sample }
import ./wind { Component, Wind, max_component }

part proofs/parsing, proofs/writing

pub data BadLine { line_number: Int, message: Text }
pub data BadFill { problem: numbers.Problem }

// All that a row's words depend on, apart from its winds.
data Notation { decimals: Decimals, fill: Int? } where allows_fill(decimals, fill)

fn notation_of(grid: Grid) -> Notation { Notation { decimals: grid.decimals, fill: grid.fill } }

// What it means for a text to give a grid. Reading and writing are each proved against this.
pub spec fn spells(text: [u8], grid: Grid) -> Bool {
  lines = lines_of(text)
  text.ends_with("\n")
    and lines.size == grid.height + 1
    and spells_header(lines[0], grid.width, grid.height, grid.decimals)
    and every y in 0..grid.height { spells_row(lines[y + 1], notation_of(grid), grid.row(y)) }
}

// Whether the grid's fill is the number that `word` gives, or there's neither.
pub spec fn spells_fill(word: Str?, grid: Grid) -> Bool {
  if word is some(given) {
    grid.fill is some(fill) and numbers.value_of(given, grid.decimals) == fill
  } else {
    grid.fill is none
  }
}

spec fn lines_of(text: [u8]) -> List<List<u8>> { trimmed_end(text).line_list() }

const whitespace = ascii_set(" \t\n\r\x0c")

spec fn trimmed_end(text: [u8]) -> [u8] { text[..text.skip_back(whitespace)] }

spec fn spells_header(line: [u8], width: Int, height: Int, decimals: Int) -> Bool {
  words = line.word_list()
  words.size == 4
    and words[0] == "wind"
    and words[1].parse_digits(10) == width
    and words[2].parse_digits(10) == height
    and words[3].parse_digits(10) == decimals
}

spec fn spells_row(line: [u8], notation: Notation, row: [Sample]) -> Bool {
  opaque
  words = line.word_list()
  (every c in line { c is ' ' | '\t' or not c.is_space() })
    and words.size == row.size
    and every x in 0..row.size { spells_wind(words[x], notation, row[x]) }
}

spec fn spells_wind(word: [u8], notation: Notation, sample: Sample) -> Bool {
  opaque
  (u, v) = word.cut(',')
  spells_component(u, notation, sample.wind()?.u)
    and spells_component(v else [], notation, sample.wind()?.v)
}

spec fn spells_component(word: [u8], notation: Notation, component: Component?) -> Bool {
  if component is some(value) {
    numbers.value_of(word, notation.decimals) == value and notation.fill != value
  } else {
    is_missing(word, notation)
  }
}

spec fn is_missing(word: [u8], notation: Notation) -> Bool {
  is_nan(word)
    or (notation.fill is some(fill) and numbers.value_of(word, notation.decimals) == fill)
}

spec fn is_nan(word: [u8]) -> Bool {
  sign = Int(word.size > 0 and word[0] == '-')
  word.size == sign + 3
    and word[sign] is 'n' | 'N'
    and word[sign + 1] is 'a' | 'A'
    and word[sign + 2] is 'n' | 'N'
}

pub fn parse(text: [u8], fill_word: Str? = none) -> Grid fails BadLine | BadFill {
  claim if succeeds { spells(text, result) and spells_fill(fill_word, result) }
  claim every grid: Grid {
    if spells(text, grid) and spells_fill(fill_word, grid) { succeeds and result == grid }
  }

  claim never panics

  proof texts_spell_one_grid(text)
  lines = text.trim_end().lines()
  (width, height, decimals) = parse_header(lines.first() else "")
    else fail bad_line(1, "expected `wind WIDTH HEIGHT DECIMALS`, with at most 9 decimals")

  fill = parse_fill(fill_word, decimals)
  notation = Notation { decimals, fill }
  if lines.size - 1 != height {
    fail bad_line(1, "the height is {height}, but the count of rows is {lines.size - 1}")
  }

  // Without this, a file that was cut short in its last number would give a wrong wind.
  if not text.ends_with("\n") { fail bad_line(lines.size, "the last line doesn't end") }

  // A wind and its space take four bytes. This is tested before any memory is set aside for them.
  if width * height > text.size / 4 {
    fail bad_line(1, "the file is too short for {width} by {height} winds")
  }

  var winds = List.filled(width * height, Sample { u: 0, v: 0 })

  // A pass notes its row's problem and doesn't fail, so that a proof can follow the loop.
  var problems = List<RowProblem?>.filled(height, none)
  parallel.each_index(height, y => {
    invariant every k in 0..y {
      is_outcome(problems[k], lines[k + 1], notation, winds[k * width..(k + 1) * width])
    }

    problems[y] = row_problem(lines[y + 1], notation, edit winds.chunk(y, width))
  })

  for y, problem in problems {
    invariant every k in 0..y { problems[k] is none }

    match problem {
      none => {}
      some(:number(reason)) => fail bad_line(y + 2, reason.message)
      some(:half_missing) => {
        marks = if fill is none { "nan" } else { "nan or the fill" }
        fail bad_line(y + 2, "a missing wind needs {marks} for both components")
      }
      some(:layout) => fail bad_line(
        y + 2,
        "expected {width.with_noun("u,v pair", "u,v pairs")}, with spaces between",
      )
    }
  }

  proof rows_avoid_fill(lines, notation, winds, width, height)
  Grid { width, height, decimals, fill, winds }
}

fn bad_line(line_number: Int, message: Str) -> BadLine { BadLine { line_number, message } }

fn parse_header(line: [u8]) -> (Side, Side, Decimals)? {
  claim if result is some((w, h, d)) { spells_header(line, w, h, d) }
  claim every w: Side, h: Side, d: Decimals {
    if spells_header(line, w, h, d) { result == (w, h, d) }
  }

  ["wind", width, height, decimals] = line.words().list() else return none
  (
    try Side.of(try width.parse_digits(10)),
    try Side.of(try height.parse_digits(10)),
    try Decimals.of(try decimals.parse_digits(10)),
  )
}

fn parse_fill(word: Str?, decimals: Decimals) -> Int? {
  numbers.read_fill(try word, decimals) catch problem { fail BadFill { problem } }
}

type RowProblem = number(numbers.Problem) | layout | half_missing
type BadRow {}
type HalfMissing {}

fn row_problem(line: [u8], notation: Notation, edit row: [Sample]) -> RowProblem? {
  claim is_outcome(result, line, notation, row)

  parse_row(line, notation, edit row) catch e {
    return match e {
      numbers.Problem(reason) => :number(reason)
      BadRow(_) => :layout
      HalfMissing(_) => :half_missing
    }
  }

  none
}

fn parse_row(line: [u8], notation: Notation, edit row: [Sample]) {
  claim if succeeds { spells_row(line, notation, row) }
  claim if is_row(line, notation, row.size) { succeeds }
  claim never panics

  var at: Size = 0
  _ = skip_spaces(line, edit at)
  proof begins_row(line, at)
  for x in 0..row.size {
    // It's at the start of word x, and each word before that has given its wind.
    invariant is_at_word(line, at, x)
      and is_space_run(line, at, at)
      and every i in 0..x { spells_wind(line.word_list()[i], notation, row[i]) }

    proof finds_wind(line, x, at, notation, row.size)
    if at == line.size { fail BadRow {} }
    spec start = at
    u = read_component_or_nan(line, edit at, notation)
    spec comma = at
    if line.get(at) != ',' { fail BadRow {} }
    at += 1
    v = read_component_or_nan(line, edit at, notation)
    row[x] = match (u, v) {
      (some(east), some(north)) => Sample.of(Wind { u: east, v: north })
      (none, none) => Sample.gap()
      else => fail HalfMissing {}
    }

    spec end = at
    if not skip_spaces(line, edit at) and at < line.size { fail BadRow {} }
    proof reads_wind(line, x, start, comma, end, at, notation, row[x])
  }

  if at < line.size { fail BadRow {} }
}

// Returns none for a nan or the fill.
inline fn read_component_or_nan(line: [u8], edit at: Size, notation: Notation) -> Component? {
  proved require at <= line.size
  claim if succeeds {
    old at < at <= line.size and spells_component(line[old at..at], notation, result)
  }

  claim every end in old at..line.size + 1 {
    if has_component(line, old at, end, notation) { succeeds and at == end }
  }

  claim never panics

  // Trying the number first keeps a grid without gaps from paying for them.
  start = at
  numbers.read_component(line, edit at, notation.decimals, notation.fill) catch problem {
    at = end_of_nan(line, start) else fail problem
    none
  }
}

fn end_of_nan(line: [u8], start: Size) -> Size? {
  first = start + Int(line.get(start) == '-')
  is_there = first + 3 <= line.size
    and line[first] is 'n' | 'N'
    and line[first + 1] is 'a' | 'A'
    and line[first + 2] is 'n' | 'N'
  if is_there { first + 3 } else { none }
}

// Returns whether there were any.
inline fn skip_spaces(line: [u8], edit at: Size) -> Bool {
  proved require at <= line.size
  claim is_space_run(line, old at, at), result == (at > old at)

  start = at
  while at < line.size and line[at] is ' ' | '\t' { at += 1 }
  at > start
}

// Whether a program that knows nothing of gaps reads each wind from the text, and `fill` for both
// components at each gap.
spec fn shows_fill(text: [u8], grid: Grid, fill: Int) -> Bool {
  lines = lines_of(text)
  lines.size == grid.height + 1 and every y in 0..grid.height {
    row_shows_fill(lines[y + 1], grid.row(y), grid.decimals, fill)
  }
}

spec fn row_shows_fill(line: [u8], row: [Sample], decimals: Decimals, fill: Int) -> Bool {
  opaque
  words = line.word_list()
  words.size == row.size
    and every x in 0..row.size { word_shows_fill(words[x], row[x], decimals, fill) }
}

spec fn word_shows_fill(word: [u8], sample: Sample, decimals: Decimals, fill: Int) -> Bool {
  opaque
  (u, v) = word.cut(',')
  numbers.value_of(u, decimals) == (if sample.is_gap() { fill } else { Int(sample.u) })
    and numbers.value_of(v else [], decimals) == if sample.is_gap() { fill } else { Int(sample.v) }
}

const pieces_at_once = 16

// Passes the text to `add` a piece at a time, so that it's never all in memory. The result is for
// proofs, and is those pieces joined.
pub fn write<E>(
  grid: Grid,
  add: fn([u8]) fails E,
  piece_size: Int = 1 << 15,
) -> ProofOnly<List<u8>> {
  require 1 <= piece_size <= 1 << 32
  claim if succeeds { spells(result, grid) }

  // With a fill, there's never a nan.
  claim if succeeds and grid.fill is some(fill) { shows_fill(result, grid, fill) }

  var sent: ProofOnly<List<u8>> = proof_only([])
  send("wind {grid.width} {grid.height} {grid.decimals}\n", add, edit sent)

  total = grid.winds.size
  var done = 0
  while done < total {
    first = done
    count = min((total - first).ceil_div(piece_size), pieces_at_once)
    pieces = parallel.filled_by(count, i => {
      piece_text(grid, first + i * piece_size, min(first + (i + 1) * piece_size, total))
    })

    for i, piece in pieces {
      invariant done == min(first + i * piece_size, total)
      invariant sent == header_text(grid) + ['\n'] + winds_text(grid, 0, done)

      end = min(first + (i + 1) * piece_size, total)
      proof winds_text_splits(grid, 0, done, end)
      send(piece, add, edit sent)
      done = end
    }
  }

  proof text_spells_grid(grid)
  sent
}

// This has to be the only call of `add`, or the claim about what was sent would miss some.
inline fn send<E>(piece: [u8], add: fn([u8]) fails E, edit sent: ProofOnly<List<u8>>) {
  add(piece)
  sent = proof_only(sent + piece)
}

fn piece_text(grid: Grid, start: Int, end: Int) -> List<u8> {
  require 0 <= start <= end <= grid.winds.size, end - start <= 1 << 32
  claim result == winds_text(grid, start, end)
  claim never panics

  gap = gap_word(notation_of(grid))
  var text = List.filled((end - start) * (sample_room(gap) + 1), u8(0))
  var at: Size = 0, x = start % grid.width
  for i, sample in grid.winds[start..end] {
    invariant at <= i * (sample_room(gap) + 1), x == (start + i) % grid.width
    invariant text[..at] == winds_text(grid, start, start + i)

    put_sample(sample, notation_of(grid), gap, edit text, edit at)
    x = if x + 1 == grid.width { 0 } else { x + 1 }
    put(if x == 0 { '\n' } else { ' ' }, edit text, edit at)
  }

  text.truncate(at)
  text
}

// The word that stands for each gap, such as nan,nan.
fn gap_word(notation: Notation) -> Text {
  claim result == gap_text(notation), result.size <= 64

  mark = if notation.fill is some(fill) { numbers.to_text(fill, notation.decimals) } else { "nan" }
  "{mark},{mark}"
}

// The most bytes that a wind or a gap takes.
inline fn sample_room(gap: [u8]) -> Int { max(2 * numbers.max_text_size + 1, gap.size) }

inline fn put_sample(
  sample: Sample,
  notation: Notation,
  gap: [u8],
  edit text: [u8],
  edit at: Size,
) {
  require at + sample_room(gap) <= text.size
  proved require gap == gap_text(notation)
  claim old at <= at <= old at + sample_room(gap)
  claim text[..at] == (old text)[..old at] + wind_text(sample, notation)

  if sample.wind() is some(wind) {
    numbers.write(wind.u, notation.decimals, edit text, edit at)
    put(',', edit text, edit at)
    numbers.write(wind.v, notation.decimals, edit text, edit at)
  } else {
    text[at..at + gap.size].copy_from(gap)
    at += gap.size
  }
}

inline fn put(byte: u8, edit text: [u8], edit at: Size) {
  require at < text.size
  claim at == old at + 1, text[..at] == (old text)[..old at] + [byte]

  text[at] = byte
  at += 1
}
