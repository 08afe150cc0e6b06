// The triangles of a grid, and the place and type of the calm point in each.
import ./calm { has_calm_point }
import ./grid { Grid }
import ./wind { Wind, cross }

// Each cell is cut from its northwest corner to its southeast one.
pub type Half = upper | lower

// x and y are the column and the row of the cell's northwest corner.
pub data Triangle { x: u32, y: u32, half: Half }

// The winds at the two ends of the cut, and at the northeast or southwest corner.
pub data Corners { northwest: Wind, southeast: Wind, third: Wind }

pub fn Triangle.corners(self, grid: Grid) -> Corners {
  (x, y) = (Int(@x), Int(@y))
  third = match @half {
    :upper => grid.row(y)[x + 1]
    :lower => grid.row(y + 1)[x]
  }

  Corners { northwest: grid.row(y)[x], southeast: grid.row(y + 1)[x + 1], third }
}

pub table Kind             | title: Str {
  saddle                   | "saddle"
  sink                     | "sink"
  source                   | "source"
  counterclockwise_inflow  | "counterclockwise inflow"
  counterclockwise_outflow | "counterclockwise outflow"
  counterclockwise_ring    | "counterclockwise ring"
  clockwise_inflow         | "clockwise inflow"
  clockwise_outflow        | "clockwise outflow"
  clockwise_ring           | "clockwise ring"
  flat                     | "flat calm"  // The winds vary along one line at most.
}

// Returns the type of the triangle's calm point, if it has one.
pub fn Corners.kind(self, half: Half) -> Kind? {
  claim (result is not none) == has_calm_point(@northwest, @southeast, @third)

  if not has_calm_point(@northwest, @southeast, @third) { return none }
  match half {
    :upper => kind_of_flow(slope(@northwest, @third), slope(@southeast, @third))
    :lower => kind_of_flow(slope(@third, @southeast), slope(@third, @northwest))
  }
}

// How much the wind changes from one grid point to the next.
data Slope { u: i128, v: i128 }

fn slope(from: Wind, to: Wind) -> Slope {
  Slope { u: Int(to.u) - Int(from.u), v: Int(to.v) - Int(from.v) }
}

// The usual classification by the Jacobian's eigenvalues, which needs only signs.
fn kind_of_flow(eastward: Slope, northward: Slope) -> Kind {
  determinant = eastward.u * northward.v - northward.u * eastward.v
  divergence = eastward.u + northward.v
  if determinant == 0 { return :flat }
  if determinant < 0 { return :saddle }
  if divergence * divergence >= 4 * determinant {
    return if divergence < 0 { :sink } else { :source }
  }

  swirl(eastward.v > northward.u, divergence < 0, divergence > 0)
}

table swirl(is_counterclockwise: Bool, flows_in: Bool, flows_out: Bool) -> Kind {
  true  | true | _    => :counterclockwise_inflow
  true  | _    | true => :counterclockwise_outflow
  true  | _    | _    => :counterclockwise_ring
  false | true | _    => :clockwise_inflow
  false | _    | true => :clockwise_outflow
  false | _    | _    => :clockwise_ring
}

// A column and a row. It's only for people to read, and nothing is decided by these floats.
pub data Place { x: F64, y: F64, is_on_border: Bool }

// Returns where the calm point is, in a triangle that has one and isn't flat.
pub fn Triangle.place(self, corners: Corners) -> Place {
  northwest = cross(corners.southeast, corners.third).abs()
  southeast = cross(corners.third, corners.northwest).abs()
  third = cross(corners.northwest, corners.southeast).abs()
  total = F64(northwest + southeast + third)
  (east, south) = match @half {
    :upper => (southeast + third, southeast)
    :lower => (southeast, southeast + third)
  }

  Place {
    x: F64(@x) + F64(east) / total,
    y: F64(@y) + F64(south) / total,
    is_on_border: northwest == 0 or southeast == 0 or third == 0,
  }
}
