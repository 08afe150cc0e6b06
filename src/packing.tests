import ./helpers { Small, stormy, tiled_with_gaps }
import ./wind { Wind }

test "any grid passes the final check" (
  winds: List<Wind?>,
  width: Small,
  height: Small,
  max_error: MaxError,
) {
  grid = tiled_with_gaps(winds, width, height)
  packing = pack(grid, max_error)
  expect packed.decode(packing.bytes) == packing.decoded
  expect packing.decoded == rounding.round(grid, max_error)
}

test "a looser limit gives a smaller file" {
  sizes = [0, 2, 10, 50].map(max_error => pack(stormy(60, 50), max_error).bytes.size)
  for i in 1..sizes.size { expect sizes[i] < sizes[i - 1] }
}
