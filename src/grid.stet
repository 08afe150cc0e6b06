import ./sample { Sample }

// A packed file holds each side in 32 bits.
pub type Side = Int where 1 <= it < 1 << 31

// A component has nine digits, and any number of them may follow the decimal point.
pub type Decimals = Int where 0 <= it <= 9

// The rows run from north to south, and each row from west to east.
pub data Grid { width: Side, height: Side, decimals: Decimals, winds: List<Sample> }
  where winds.size == width * height

pub fn Grid.row(self, y: Int) -> [Sample] {
  require 0 <= y < @height
  claim result.size == @width

  @winds[y * @width..(y + 1) * @width]
}

pub fn Grid.has_shape_of(self, other: Grid) -> Bool {
  @width == other.width and @height == other.height and @decimals == other.decimals
}
