import ./helpers { Breeze, Small, arrow, drawn, tiled, tiled_with_gaps }
import ./wind { Wind }

fn cell(northwest: Wind, northeast: Wind, southwest: Wind, southeast: Wind) -> Grid {
  tiled([northwest, northeast, southwest, southeast], 2, 2)
}

fn outcomes(before: Grid, after: Grid) -> List<Outcome> {
  found = compare(before, after)
  Outcome.all.flat_map(outcome => List.filled(found.count(outcome), outcome))
}

test "each outcome is told apart" {
  saddle = cell(arrow(-3, -1), arrow(1, -1), arrow(-3, 3), arrow(1, 3))
  nudged = cell(arrow(-3, -1), arrow(2, -1), arrow(-3, 3), arrow(1, 3))
  source = cell(arrow(-3, 1), arrow(1, 1), arrow(-3, -3), arrow(1, -3))
  steady = tiled([arrow(1, 0)], 2, 2)
  expect outcomes(saddle, saddle) == [:kept]
  expect outcomes(saddle, nudged) == [:disturbed]
  expect outcomes(saddle, source) == [:changed]
  expect outcomes(steady, saddle) == [:created]
  expect outcomes(saddle, steady) == [:erased]
  expect outcomes(steady, steady) == []

  expect compare(saddle, saddle).keeps_every_center()
  expect not compare(saddle, each(nudged, source, steady)).keeps_every_center()
  expect not compare(steady, saddle).keeps_every_center()
}

test "a calm sea is counted, but not listed" {
  sea = tiled([], 4, 3)
  found = compare(sea, sea)
  expect found.kinds_before[Int(Kind.flat)] == 12 and found.kinds_after[Int(Kind.flat)] == 12
  expect found.triangles == []
}

test "a triangle with a missing corner has no calm point, even if another is 0,0" {
  calm = arrow(0, 0)
  cut = tiled_with_gaps([none, calm, calm, calm], 2, 2)
  half = tiled_with_gaps([calm, none, calm, calm], 2, 2)
  expect outcomes(cut, cut) == []
  expect outcomes(half, half) == [:kept]
}

test "each outcome of a hole is told apart" {
  eye = ["...", ".#.", "..."]
  storm = drawn(eye, (x, y) => arrow(y - 1, x - 1))
  stronger = drawn(eye, (x, y) => arrow(2 * (y - 1), x - 1))
  saddle = drawn(eye, (x, y) => arrow(x - 1, y - 1))
  steady = drawn(eye, (_, _) => arrow(1, 0))
  expect outcomes(storm, storm) == [:kept]
  expect outcomes(storm, stronger) == [:disturbed]
  expect outcomes(storm, saddle) == [:changed]
  expect outcomes(steady, storm) == [:created]
  expect outcomes(storm, steady) == [:erased]
  expect outcomes(steady, drawn(eye, (_, _) => arrow(2, 1))) == []

  expect compare(storm, storm).keeps_every_center()
  expect not compare(storm, each(stronger, saddle, steady)).keeps_every_center()
  expect not compare(steady, storm).keeps_every_center()
}

test "gaps are counted, and add nothing to the largest error" {
  gaps = tiled_with_gaps([none], 3, 4)
  expect compare(gaps, gaps) == Comparison { missing: 12 }
}

test "skipping cells and sharing out rows changes nothing" (
  first: List<Breeze>,
  second: List<Breeze>,
  width: Small,
  height: Small,
) {
  before = tiled(first.map(breeze => breeze.wind()), width, height)
  after = tiled(second.map(breeze => breeze.wind()), width, height)

  var expected = Comparison {}
  for i, wind in before.winds {
    for error in [wind.u - after.winds[i].u, wind.v - after.winds[i].v] {
      expected.largest_error = max(expected.largest_error, Int(error).abs())
    }

    if i % width == width - 1 or i / width == height - 1 { continue }
    for half in Half.all {
      triangle = Triangle { x: u32(i % width), y: u32(i / width), half }
      expected.add_triangle(triangle, triangle.corners(before), triangle.corners(after))
    }
  }

  expect compare(before, after) == expected
}

test "every row is compared once, however the rows are shared out" {
  height = each(63, 64, 65, 129, 200)
  sea = tiled([], 2, height)
  var gusty = copy sea.winds
  gusty[2 * height - 1] = Sample.of(arrow(0, -7))
  found = compare(sea, Grid { ..sea, winds: gusty })
  expect found.kinds_before.sum() == 2 * (height - 1)
  expect found.triangles == Half.all.map(half => Triangle { x: 0, y: u32(height - 2), half })
  expect found.largest_error == 7
}
