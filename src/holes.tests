import ./helpers { arrow, drawn, tiled_with_gaps }

fn westerly(rows: [Str]) -> Grid { drawn(rows, (_, _) => arrow(1, 0)) }

// Draws each gap as the number of its hole.
fn numbered(rows: [Str]) -> List<Text> {
  grid = westerly(rows)
  holes = find(grid)
  List.filled_by(grid.height, y => {
    List
      .filled_by(grid.width, x => holes.at(y * grid.width + x).map(hole => "{hole}") else ".")
      .join("")
  })
}

test "gaps are joined along the cut, but not across it" {
  expect numbered([".......", ".#...#.", "..#.#..", "......."])
    == [".......", ".0...1.", "..0.2..", "......."]
}

test "holes are counted in reading order, though their arms meet later" {
  rows = [".........", ".#.#...#.", ".#.#.#.#.", ".#.....#.", ".#######.", "........."]
  expect numbered(rows)
    == [".........", ".0.1...0.", ".0.1.2.0.", ".0.....0.", ".0000000.", "........."]
}

test "a hole's box may begin west of its first gap" {
  grid = westerly([".......", "...#.#.", ".###...", "..#....", "......."])
  expect find(grid).bounds(grid) == [
    Bounds { west: 1, north: 1, east: 3, south: 3 },
    Bounds { west: 5, north: 1, east: 5, south: 1 },
  ]
}

test "a grid may have no gaps, or nothing else" {
  (width, height) = (each(1, 2, 40), each(1, 2, 40))
  whole = find(tiled_with_gaps([], width, height))
  empty = find(tiled_with_gaps([none], width, height))
  expect whole.count() == 0 and whole.missing == 0
  expect empty.count() == 1 and empty.missing == width * height
}
