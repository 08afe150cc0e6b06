// The triangles of a grid, and the place and type of the calm point in each.
import ./calm { has_calm_point }
import ./grid { Grid }
import ./sample { Sample }
import ./wind { Wind, cross }

part proofs/centers

// Each cell is cut from its northwest corner to its southeast one.
pub type Half = upper | lower

// x and y are the column and the row of the cell's northwest corner.
pub data Triangle { x: u32, y: u32, half: Half }

pub fn Triangle.is_in(self, grid: Grid) -> Bool { @x < grid.width - 1 and @y < grid.height - 1 }

// The winds at the two ends of the cut, and at the northeast or southwest corner.
pub data Corners { northwest: Wind, southeast: Wind, third: Wind }

// Returns none if a corner is missing. Such a triangle has no calm point.
pub fn Triangle.corners(self, grid: Grid) -> Corners? {
  require @is_in(grid)
  spec at = @y * grid.width + @x
  claim result == Corners.of(
    grid.winds[at],
    grid.winds[at + grid.width + 1],
    grid.winds[if @half is :upper { at + 1 } else { at + grid.width }],
  )
  claim never panics

  (x, y) = (Int(@x), Int(@y))
  third = match @half {
    :upper => grid.row(y)[x + 1]
    :lower => grid.row(y + 1)[x]
  }

  Corners.of(grid.row(y)[x], grid.row(y + 1)[x + 1], third)
}

fn Corners.of(northwest: Sample, southeast: Sample, third: Sample) -> Corners? {
  Corners {
    northwest: try northwest.wind(),
    southeast: try southeast.wind(),
    third: try third.wind(),
  }
}

pub table Kind             | title: Str {
  saddle                   | "saddle"
  sink                     | "sink"
  source                   | "source"
  counterclockwise_inflow  | "counterclockwise inflow"
  counterclockwise_outflow | "counterclockwise outflow"
  counterclockwise_ring    | "counterclockwise ring"
  clockwise_inflow         | "clockwise inflow"
  clockwise_outflow        | "clockwise outflow"
  clockwise_ring           | "clockwise ring"
  flat                     | "flat calm"  // The winds vary along one line at most.
}

// Returns the type of the triangle's calm point, if it has one.
pub fn Corners.kind(self, half: Half) -> Kind? {
  claim (result is not none) == has_calm_point(@northwest, @southeast, @third)
  claim if result is some(kind) { @is_named(half, kind) }
  claim never panics

  // Flow approaches a saddle from some direction, and departs in another.
  claim if result == :saddle { @approaches(half) and @departs(half) }

  // A swirl's wind passes its center on the same side everywhere, and no other center's does.
  claim if result is some(kind) {
    is_counterclockwise(kind) == @always_passes(half, 1)
      and is_clockwise(kind) == @always_passes(half, -1)
  }

  proof saddles_approach_and_depart(self, half)
  proof swirls_pass_on_one_side(self, half)
  if not has_calm_point(@northwest, @southeast, @third) { return none }
  match half {
    :upper => kind_of_flow(slope(@northwest, @third), slope(@southeast, @third))
    :lower => kind_of_flow(slope(@third, @southeast), slope(@third, @northwest))
  }
}

// What each type means. Whether a center swirls is claimed above.
spec fn Corners.is_named(self, half: Half, kind: Kind) -> Bool {
  (turning, outflow) = (@turning(half), @outflow(half))
  match kind {
    :saddle => turning < 0
    :flat => turning == 0
    :sink | :counterclockwise_inflow | :clockwise_inflow => turning > 0 and outflow < 0
    :source | :counterclockwise_outflow | :clockwise_outflow => turning > 0 and outflow > 0
    :counterclockwise_ring | :clockwise_ring => turning > 0 and outflow == 0
  }
}

spec fn is_counterclockwise(kind: Kind) -> Bool {
  kind is :counterclockwise_inflow | :counterclockwise_outflow | :counterclockwise_ring
}

spec fn is_clockwise(kind: Kind) -> Bool {
  kind is :clockwise_inflow | :clockwise_outflow | :clockwise_ring
}

// Walk counterclockwise around the triangle. This is positive if the wind turns the same way as
// you do, and negative if it turns against you, which is what makes a saddle.
spec fn Corners.turning(self, half: Half) -> Int {
  (a, b, c) = match half {
    :upper => (@northwest, @southeast, @third)
    :lower => (@northwest, @third, @southeast)
  }

  cross(a, b) + cross(b, c) + cross(c, a)
}

// Twice the air that leaves through the triangle's three sides.
spec fn Corners.outflow(self, half: Half) -> Int {
  northeastward = @northwest.u + @southeast.u + @northwest.v + @southeast.v
  match half {
    :upper => (@northwest.v + @third.v) + (@third.u + @southeast.u) - northeastward
    :lower => northeastward - (@northwest.u + @third.u) - (@third.v + @southeast.v)
  }
}

// The wind at an offset from the calm point, as its u and v.
spec fn Corners.wind_at(self, half: Half, east: Int, north: Int) -> (Int, Int) {
  (w, e, s, n) = match half {
    :upper => (@northwest, @third, @southeast, @third)
    :lower => (@third, @southeast, @third, @northwest)
  }

  (east * (e.u - w.u) + north * (n.u - s.u), east * (e.v - w.v) + north * (n.v - s.v))
}

// Positive if the wind at that offset blows away from the calm point.
spec fn Corners.outward(self, half: Half, east: Int, north: Int) -> Int {
  (u, v) = @wind_at(half, east, north)
  east * u + north * v
}

// Positive if it blows counterclockwise around the calm point.
spec fn Corners.around(self, half: Half, east: Int, north: Int) -> Int {
  (u, v) = @wind_at(half, east, north)
  east * v - north * u
}

spec fn Corners.approaches(self, half: Half) -> Bool {
  any east: Int, north: Int { @outward(half, east, north) < 0 }
}

spec fn Corners.departs(self, half: Half) -> Bool {
  any east: Int, north: Int { @outward(half, east, north) > 0 }
}

// `way` is 1 for counterclockwise, and -1 for clockwise.
spec fn Corners.always_passes(self, half: Half, way: Int) -> Bool {
  every east: Int, north: Int {
    (east == 0 and north == 0) or way * @around(half, east, north) > 0
  }
}

// How much the wind changes from one grid point to the next.
data Slope { u: i128, v: i128 }

fn slope(from: Wind, to: Wind) -> Slope {
  Slope { u: Int(to.u) - Int(from.u), v: Int(to.v) - Int(from.v) }
}

// The usual classification by the Jacobian's eigenvalues, which needs only signs.
fn kind_of_flow(eastward: Slope, northward: Slope) -> Kind {
  determinant = eastward.u * northward.v - northward.u * eastward.v
  divergence = eastward.u + northward.v
  if determinant == 0 { return :flat }
  if determinant < 0 { return :saddle }
  if divergence * divergence >= 4 * determinant {
    return if divergence < 0 { :sink } else { :source }
  }

  swirl(eastward.v > northward.u, divergence < 0, divergence > 0)
}

table swirl(is_counterclockwise: Bool, flows_in: Bool, flows_out: Bool) -> Kind {
  true  | true | _    => :counterclockwise_inflow
  true  | _    | true => :counterclockwise_outflow
  true  | _    | _    => :counterclockwise_ring
  false | true | _    => :clockwise_inflow
  false | _    | true => :clockwise_outflow
  false | _    | _    => :clockwise_ring
}

// A column and a row. It's only for people to read, and nothing is decided by these floats.
pub data Place { x: F64, y: F64, is_on_border: Bool }

// Returns where the calm point is, in a triangle that has one and isn't flat.
pub fn Triangle.place(self, corners: Corners) -> Place {
  northwest = cross(corners.southeast, corners.third).abs()
  southeast = cross(corners.third, corners.northwest).abs()
  third = cross(corners.northwest, corners.southeast).abs()
  total = F64(northwest + southeast + third)
  (east, south) = match @half {
    :upper => (southeast + third, southeast)
    :lower => (southeast, southeast + third)
  }

  Place {
    x: F64(@x) + F64(east) / total,
    y: F64(@y) + F64(south) / total,
    is_on_border: northwest == 0 or southeast == 0 or third == 0,
  }
}
