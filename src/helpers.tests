import ./wind { Wind }

pub fn arrow(u: Int, v: Int) -> Wind { Wind { u: i32(u), v: i32(v) } }

// Among winds this small, ties, zeros and winds in one line are common.
pub type Slight = Int where -4 <= it <= 4
pub data Breeze { u: Slight, v: Slight }

pub fn Breeze.wind(self) -> Wind { arrow(@u, @v) }
