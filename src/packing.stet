// Packs a grid, and checks the very bytes that will be saved.
import ./comparison { Comparison }
import ./grid { Grid }
import ./packed
import ./promises { is_faithful }
import ./rounding
import ./steps { MaxError }

// Only `pack` can make one. `decoded` is read back from `bytes`, and `found` compares it with the
// original.
pub type Packing {
  pub readonly bytes: List<u8>,
  pub readonly decoded: Grid,
  pub readonly found: Comparison,
}

pub fn pack(grid: Grid, max_error: MaxError) -> Packing {
  claim is_faithful(grid, packed.decode(result.bytes), max_error)
  claim result.found.keeps_every_center() and result.found.largest_error <= max_error
  claim packed.decode(result.bytes) == result.decoded
  claim comparison.compare(grid, result.decoded) == result.found
  claim result.found.fits(grid), result.found.fits(result.decoded)

  // So the checks below never fail. They stay, since a fault of the machine is outside any proof.
  claim never panics
  claim terminates

  bytes = packed.encode(rounding.round(grid, max_error), max_error)
  decoded = packed.decode(bytes) catch problem {
    panic("a new packed field is unreadable: {problem.message}")
  }

  if not decoded.has_shape_of(grid) { panic("packing changed the grid's size or decimals") }
  if decoded.fill != grid.fill { panic("packing changed the fill") }
  if grid.first_unshared_gap(decoded) is not none { panic("packing moved a gap") }
  found = comparison.compare(grid, decoded)
  if not found.keeps_every_center() { panic("packing changed a center") }
  if found.largest_error > max_error { panic("packing broke the error limit") }
  Packing { bytes, decoded, found }
}
