import ./helpers { arrow, drawn }
import ./holes as hole_finder

fn read_off(rows: [Str], flow: fn(Int, Int) -> Wind) -> List<Reading> {
  grid = drawn(rows, flow)
  readings(grid, hole_finder.find(grid))
}

// A counterclockwise storm. Its center is given in tenths of a cell.
fn storm(x: Int, y: Int, center_x: Int, center_y: Int) -> Wind {
  arrow(10 * y - center_y, 10 * x - center_x)
}

const eye: [Str; 5] = [".....", ".....", "..#..", ".....", "....."]

test "a storm of either spin has index 1, and a saddle -1" {
  expect read_off(eye, (x, y) => arrow(y - 2, x - 2)) == [:index(1)]
  expect read_off(eye, (x, y) => arrow(2 - y, 2 - x)) == [:index(1)]
  expect read_off(eye, (x, y) => arrow(x - 2, y - 2)) == [:index(-1)]
  expect read_off(eye, (x, y) => storm(x, y, 5, 35)) == [:nothing]
}

const slit: [Str; 5] = [".......", ".......", "..###..", ".......", "......."]

test "two storms in one hole add up, and a storm and a saddle cancel" {
  expect read_off(slit, (x, y) => {
    (east, north) = (x - 3, 2 - y)
    arrow(east * east - north * north - 1, 2 * east * north)
  }) == [:index(2)]

  expect read_off(slit, (x, y) => arrow((x - 3) * (x - 3) - 1, y - 2)) == [:nothing]
}

test "a storm on an island isn't in the hole around it" {
  moat = ["......", ".####.", ".#..#.", ".#..#.", ".####.", "......"]
  expect read_off(moat, (x, y) => storm(x, y, 24, 23)) == [:nothing]
  expect read_off(moat, (x, y) => storm(x, y, 14, 23)) == [:index(1)]
}

test "a calm on the rim is borderline, at a side's end or along it" {
  (center_x, center_y) = each((30, 20), (25, 15), (15, 10), (30, 27))
  expect read_off(eye, (x, y) => storm(x, y, center_x, center_y)) == [:borderline]
}

test "a lone wind inside a hole isn't on its rim, but a pair is" {
  lone = [".....", ".###.", ".#.#.", ".###.", "....."]
  pair = ["......", ".####.", ".#..#.", ".####.", "......"]
  expect read_off(lone, (x, y) => storm(x, y, 20, 20)) == [:index(1)]
  expect read_off(pair, (x, y) => storm(x, y, 25, 20)) == [:borderline]
}

test "a hole that reaches any edge hides nothing" {
  rows = each(
    ["..#..", "..#..", "..#..", ".....", "....."],
    [".....", ".....", "..#..", "..#..", "..#.."],
    [".....", ".....", "###..", ".....", "....."],
    [".....", ".....", "..###", ".....", "....."],
    ["#....", ".#...", "..#..", ".....", "....."],
  )

  expect read_off(rows, (x, y) => storm(x, y, 20, 20)) == [:nothing]
  expect read_off(rows, (_, _) => arrow(0, 0)) == [:nothing]
}

test "only the six winds that share a triangle with a gap are on its rim" {
  (moved_x, moved_y) = (each(0..5), each(0..5))
  before = drawn(eye, (_, _) => arrow(1, 1))
  after = drawn(eye, (x, y) => arrow(1, 1 + Int(x == moved_x and y == moved_y)))
  expect changes(before, after, hole_finder.find(before))
    == [[(3, 2), (2, 1), (1, 1), (1, 2), (2, 3), (3, 3)].has((moved_x, moved_y))]
}
