// Takes the gaps out of a band's samples, so that the rest can be coded as plain winds, and puts
// them back. The mask is a plane with 1 for each gap, or no bytes at all if there are none.
import ./grid { Side }
import ./plane { Predictor }
import ./range_coder { Damaged }
import ./sample { Sample }
import ./steps { Step, nearest_count }
import ./wind { Component, Wind }

// Whether `mask` turns these winds into these samples.
pub spec fn holds(mask: [u8], winds: [Wind], samples: [Sample], width: Side) -> Bool {
  has_every_wind(winds, samples)
    and if mask.size == 0 {
      every sample in samples { not sample.is_gap() }
    } else {
      plane.holds(mask, flags_of(samples), width)
    }
}

// Whether `winds` matches the samples wherever they aren't gaps.
spec fn has_every_wind(winds: [Wind], samples: [Sample]) -> Bool {
  winds.size == samples.size
    and every i in 0..samples.size { samples[i].is_gap() or samples[i] == Sample.of(winds[i]) }
}

spec fn flags_of(samples: [Sample]) -> [Component] {
  samples.map(sample => Component(Int(sample.is_gap())))
}

// `winds` has one made up for each gap, which costs least if the planes use these predictors.
pub data Parts {
  mask: List<u8>,
  winds: List<Wind>,
  u_predictor: Predictor? = none,
  v_predictor: Predictor? = none,
}

// `step` is the widest step.
pub simd fn take_out(samples: [Sample], width: Side, step: Step) -> Parts {
  require samples.size % width == 0
  claim holds(result.mask, result.winds, samples, width)
  claim never panics

  var winds = samples.map(sample => sample.wind() else Wind { u: 0, v: 0 })
  if samples.count(sample => sample.is_gap()) == 0 { return Parts { mask: [], winds } }

  flags = samples.map(sample => Component(Int(sample.is_gap())))
  (u_predictor, v_predictor) = make_up_winds(edit winds, flags, width, step)

  // An even average is the one predictor that doesn't expect a stray gap to go on.
  Parts { mask: plane.encode(flags, width, :noisy), winds, u_predictor, v_predictor }
}

// Gives each gap the wind that the planes will predict there.
fn make_up_winds(
  edit winds: [Wind],
  flags: [Component],
  width: Side,
  step: Step,
) -> (Predictor, Predictor) {
  require flags.size == winds.size
  claim every i in 0..winds.size { flags[i] != 0 or winds[i] == (old winds)[i] }

  var us = winds.map(wind => Component(nearest_count(wind.u, step)))
  var vs = winds.map(wind => Component(nearest_count(wind.v, step)))
  predictors =
    (plane.predict_flagged(edit us, flags, width), plane.predict_flagged(edit vs, flags, width))
  for i, flag in flags {
    if flag == 0 { continue }
    u = Component.of(us[i] * step) else continue
    v = Component.of(vs[i] * step) else continue
    winds[i] = Wind { u, v }
  }

  predictors
}

pub simd fn put_back(mask: [u8], winds: [Wind], width: Side, edit samples: [Sample]) {
  require winds.size == samples.size
  claim every original: List<Sample> {
    if holds(mask, winds, original, width) { succeeds and samples == original }
  }

  claim never panics

  for i, wind in winds { samples[i] = Sample.of(wind) }
  if mask.is_empty() { return }
  for i, flag in plane.decode(mask, samples.size, width) {
    if flag == 1 { samples[i] = Sample.gap() } else if flag != 0 { fail Damaged {} }
  }
}
