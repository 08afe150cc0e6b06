// A grid as text. The first line gives its width, its height and its count of decimals. Each line
// after that is a row of u,v pairs:
//
//   wind 3 2 1
//   1.5,0.0 1.5,-0.2 1.4,-0.4
//   1.1,0.1 1.0,-0.1 0.9,-0.3
import parallel
import ./grid { Decimals, Grid, Side }
import ./numbers
import ./wind { Wind }

pub data BadLine { line_number: Int, message: Text }

pub fn parse(text: [u8]) -> Grid fails BadLine {
  lines = text.trim_end().lines()
  (width, height, decimals) = parse_header(lines.first() else "")
    else fail bad_line(1, "expected `wind WIDTH HEIGHT DECIMALS`, with at most 9 decimals")

  if lines.size - 1 != height {
    fail bad_line(1, "the height is {height}, but the count of rows is {lines.size - 1}")
  }

  // Without this, a file that was cut short in its last number would give a wrong wind.
  if not text.ends_with("\n") { fail bad_line(lines.size, "the last line doesn't end") }

  // A wind and its space take four bytes. This is tested before any memory is set aside for them.
  if width * height > text.size / 4 {
    fail bad_line(1, "the file is too short for {width} by {height} winds")
  }

  var winds = List.filled(width * height, Wind { u: 0, v: 0 })
  winds.parallel_chunks(width, (start, edit row) => {
    y = start / width
    parse_row(lines[y + 1], decimals, edit row) catch e {
      fail bad_line(y + 2, match e {
        numbers.Problem(problem) => problem.message
        BadRow(_) => "expected {width.with_noun("u,v pair", "u,v pairs")}, with spaces between"
      })
    }
  })

  Grid { width, height, decimals, winds }
}

fn bad_line(line_number: Int, message: Str) -> BadLine { BadLine { line_number, message } }

fn parse_header(line: [u8]) -> (Side, Side, Decimals)? {
  ["wind", width, height, decimals] = line.words().list() else return none
  (
    try Side.of(try width.parse_digits(10)),
    try Side.of(try height.parse_digits(10)),
    try Decimals.of(try decimals.parse_digits(10)),
  )
}

type BadRow {}

fn parse_row(line: [u8], decimals: Decimals, edit row: [Wind]) {
  var at: Size = 0
  _ = skip_spaces(line, edit at)
  for edit wind in row {
    if at == line.size { fail BadRow {} }
    u = numbers.read(line, edit at, decimals)
    if line.get(at) != ',' { fail BadRow {} }
    at += 1
    wind = Wind { u, v: numbers.read(line, edit at, decimals) }
    if not skip_spaces(line, edit at) and at < line.size { fail BadRow {} }
  }

  if at < line.size { fail BadRow {} }
}

// Returns whether there were any.
inline fn skip_spaces(line: [u8], edit at: Size) -> Bool {
  start = at
  while at < line.size and line[at] is ' ' | '\t' { at += 1 }
  at > start
}

const pieces_at_once = 16

// Passes the text to `add` a piece at a time, so that it's never all in memory.
pub fn write<E>(grid: Grid, add: fn([u8]) fails E, piece_size: Int = 1 << 15) {
  add("wind {grid.width} {grid.height} {grid.decimals}\n")

  total = grid.winds.size
  for first in 0..total by piece_size * pieces_at_once {
    count = min((total - first).ceil_div(piece_size), pieces_at_once)
    pieces = parallel.filled_by(count, i => {
      start = first + i * piece_size
      piece_text(grid, start, min(start + piece_size, total))
    })

    for piece in pieces { add(piece) }
  }
}

fn piece_text(grid: Grid, start: Int, end: Int) -> List<u8> {
  var text = List.filled((end - start) * 2 * (numbers.max_text_size + 1), u8(0))
  var at: Size = 0, x = start % grid.width
  for wind in grid.winds[start..end] {
    numbers.write(wind.u, grid.decimals, edit text, edit at)
    text[at] = ','
    at += 1
    numbers.write(wind.v, grid.decimals, edit text, edit at)
    x = if x + 1 == grid.width { 0 } else { x + 1 }
    text[at] = if x == 0 { '\n' } else { ' ' }
    at += 1
  }

  text.truncate(at)
  text
}
