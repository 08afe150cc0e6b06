import random
import ./helpers { Small, arrow, sample_of }

fn restored(mask: [u8], winds: [Wind], width: Side) -> List<Sample> {
  var samples = List.filled(winds.size, Sample.gap())
  put_back(mask, winds, width, edit samples)
  samples
}

test "gaps that are taken out go back" (places: List<Wind?>, width: Small, step: Step) {
  samples = places[..places.size - places.size % width].map(sample_of)
  Parts { mask, winds, .. } = take_out(samples, width, step)
  expect restored(mask, winds, width) == samples
  expect mask.is_empty() == samples.all(sample => not sample.is_gap())
}

test "a random 5% of gaps take little more than their 0.29 bits a place" {
  var rng = random.new(1)
  samples = List.filled_by(40_000, _ => {
    if rng.below(20) == 0 { Sample.gap() } else { Sample.of(arrow(1, 1)) }
  })

  expect take_out(samples, 200, 1).mask.size < 5000 * 31 / 100
}

test "a gap on a slope is given the wind that continues it" {
  slope = List.filled_by(400, i => arrow(35 * (i % 20), 70 * (i / 20) - 21 * (i % 20)))
  var samples = slope.map(wind => Sample.of(wind))
  for i in [45, 46, 187, 305] { samples[i] = Sample.gap() }
  expect take_out(samples, 20, 7).winds == slope
}

test "a mask with anything but 0 and 1 is refused" {
  mask = plane.encode([0, each(-1, 2)], 2)
  expect restored(mask, [arrow(1, 1), arrow(1, 1)], 2) fails Damaged {}
}
