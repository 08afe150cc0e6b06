import ./helpers { arrow, tiled }

// One cell of the flow u = a east + b north, v = c east + d north. Its calm point is `x` quarters
// of a cell east of the northwest corner, and `y` quarters south.
fn cell_of_flow(flow: [Int; 4], x: Int, y: Int) -> Grid {
  [a, b, c, d] = flow
  winds = List.filled_by(4, i => {
    (east, north) = (4 * (i % 2) - x, y - 4 * (i / 2))
    arrow(a * east + b * north, c * east + d * north)
  })

  tiled(winds, 2, 2)
}

fn kind_in(grid: Grid, half: Half) -> Kind? {
  Triangle { x: 0, y: 0, half }.corners(grid)?.kind(half)
}

fn place_in(grid: Grid, half: Half) -> Place {
  triangle = Triangle { x: 0, y: 0, half }
  triangle.place(triangle.corners(grid) else panic("it has no gaps"))
}

table textbook_flow(kind: Kind) -> [Int; 4] {
  :saddle                   => [1, 0, 0, -1]
  :sink                     => [-1, 0, 0, -2]
  :source                   => [1, 0, 0, 1]
  :counterclockwise_inflow  => [-1, -3, 3, -1]
  :counterclockwise_outflow => [1, -3, 3, 1]
  :counterclockwise_ring    => [0, -1, 1, 0]
  :clockwise_inflow         => [-1, 3, -3, -1]
  :clockwise_outflow        => [1, 3, -3, 1]
  :clockwise_ring           => [0, 1, -1, 0]
  :flat                     => [1, 1, 0, 0]
}

test "each textbook flow is named, in either half of a cell and at any strength" {
  kind = each(Kind.all)
  strength = each(1, 80_000_000)
  [a, b, c, d] = textbook_flow(kind)
  flow = [a * strength, b * strength, c * strength, d * strength]
  expect kind_in(cell_of_flow(flow, 2, 1), :upper) == kind
  expect kind_in(cell_of_flow(flow, 1, 2), :lower) == kind
}

test "a calm point is placed in the half that has it" {
  flow = textbook_flow(each(:saddle, :clockwise_inflow))
  expect place_in(cell_of_flow(flow, 3, 1), :upper)
    == Place { x: 0.75, y: 0.25, is_on_border: false }
  expect place_in(cell_of_flow(flow, 1, 2), :lower)
    == Place { x: 0.25, y: 0.5, is_on_border: false }
  expect kind_in(cell_of_flow(flow, 3, 1), :lower) is none
  expect kind_in(cell_of_flow(flow, 1, 2), :upper) is none
}

test "a calm point on the cut is in both halves" {
  grid = cell_of_flow(textbook_flow(:saddle), 2, 2)
  half = each(Half.all)
  expect kind_in(grid, half) == :saddle
  expect place_in(grid, half) == Place { x: 0.5, y: 0.5, is_on_border: true }
}

test "the strongest winds don't overflow" {
  most = 999_999_999
  winds = [arrow(-most, most), arrow(most, most), arrow(-most, -most), arrow(most, -most)]
  grid = tiled(winds, 2, 2)
  expect kind_in(grid, each(Half.all)) == :source
  expect place_in(grid, :upper) == Place { x: 0.5, y: 0.5, is_on_border: true }
}
