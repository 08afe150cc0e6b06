import parallel
import ./promises { keeps_gaps }
import ./sample { Sample }
import ./wind { max_component }

// A packed file holds each side in 32 bits.
pub type Side = Int where 1 <= it < 1 << 31

// A component has nine digits, and any number of them may follow the decimal point.
pub type Decimals = Int where 0 <= it <= 9

// The rows run from north to south, and each row from west to east.
pub data Grid {
  width: Side,
  height: Side,
  decimals: Decimals,
  fill: Int? = none,  // The number that marks a gap in the grid's text, if any.
  winds: List<Sample>,
} where winds.size == width * height, allows_fill(decimals, fill), avoids(winds, fill)

// A fill has at most nine digits before the point, so it may be longer than a component.
pub fn allows_fill(decimals: Decimals, fill: Int?) -> Bool {
  limit = (max_component + 1) * 10.pow(decimals)
  number = fill else return true
  -limit < number < limit
}

// A wind with the fill for a component would read as missing, once it was written.
pub fn avoids(winds: [Sample], fill: Int?) -> Bool {
  fill is none or winds.all(sample => not sample.has(fill))
}

pub fn Grid.row(self, y: Int) -> [Sample] {
  require 0 <= y < @height
  claim result.size == @width

  @winds[y * @width..(y + 1) * @width]
}

pub fn Grid.has_shape_of(self, other: Grid) -> Bool {
  @width == other.width and @height == other.height and @decimals == other.decimals
}

// Returns the column and the row of the first place where one grid has a gap and the other a wind.
pub fn Grid.first_unshared_gap(self, other: Grid) -> (Int, Int)? {
  require @width == other.width, @height == other.height
  claim (result is none) == keeps_gaps(@winds, other.winds)
  claim if result is some((x, y)) {
    0 <= x < @width
      and 0 <= y < @height
      and @row(y)[x].is_gap() != other.row(y)[x].is_gap()
      and keeps_gaps(@winds[..y * @width + x], other.winds[..y * @width + x])
  }

  claim never panics

  columns = parallel.filled_by(@height, y => first_unshared(@row(y), other.row(y)))
  for y, column in columns {
    invariant keeps_gaps(@winds[..y * @width], other.winds[..y * @width])

    if column is some(x) { return (x, y) }
  }

  none
}

simd fn first_unshared(a: [Sample], b: [Sample]) -> Int? {
  require a.size == b.size
  claim if result is some(x) {
    0 <= x < a.size and a[x].is_gap() != b[x].is_gap() and keeps_gaps(a[..x], b[..x])
  } else {
    keeps_gaps(a, b)
  }

  claim never panics

  // A loop that can't stop early runs in vectors, and nearly every row ends here.
  var unshared = 0
  for x in 0..a.size { unshared += Int(a[x].is_gap() != b[x].is_gap()) }

  if unshared == 0 { return none }

  for x in 0..a.size {
    if a[x].is_gap() != b[x].is_gap() { return x }
  }

  none
}
