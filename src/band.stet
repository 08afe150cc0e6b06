// Codes some rows of winds exactly. Any winds will do, but rounded ones take far fewer bytes.
//
// A band has three messages, each after its length. The first two are planes of u and v, in widest
// steps. The third corrects the few winds that aren't on such a step.
import cursor
import leb128
import ./grid { Side }
import ./plane
import ./range_coder { Damaged, Decoder, Encoder, Model, max_symbols_per_byte }
import ./steps { Level, MaxError, Step, nearest_count, step_at }
import ./wind { Component, Wind }

pub fn encode(winds: [Wind], width: Side, max_error: MaxError) -> List<u8> {
  step = step_at(0, max_error)
  var us = List.filled(winds.size, Component(0)), vs = List.filled(winds.size, Component(0))
  var corrected = List<Int>()
  for i, wind in winds {
    (u, v) = (nearest_count(wind.u, step), nearest_count(wind.v, step))
    (us[i], vs[i]) = (i32(u), i32(v))
    if u * step != wind.u or v * step != wind.v { corrected.push(i) }
  }

  var bytes = List<u8>()
  cursor.put_length_prefixed(edit bytes, plane.encode(us, width))
  cursor.put_length_prefixed(edit bytes, plane.encode(vs, width))
  cursor.put_length_prefixed(edit bytes, encode_corrections(winds, corrected, max_error))
  bytes
}

// Each wind has a symbol in both planes, so no band of this many bytes has more winds.
pub fn max_winds(bytes: [u8]) -> Int { bytes.size * max_symbols_per_byte / 2 }

pub fn decode(bytes: [u8], width: Side, max_error: MaxError, edit winds: [Wind]) {
  var input = cursor.new(bytes)
  (u_bytes, v_bytes, corrections) = {
    (input.length_prefixed(), input.length_prefixed(), input.length_prefixed())
  } catch _ {
    fail Damaged {}
  }

  if not input.is_at_end() { fail Damaged {} }
  us = plane.decode(u_bytes, winds.size, width)
  vs = plane.decode(v_bytes, winds.size, width)

  step = step_at(0, max_error)
  var decoder = Decoder.new(corrections), models = CorrectionModels.new(), done = 0
  loop {
    gap = decoder.get_number(edit models.gap)
    if gap > winds.size - done { fail Damaged {} }
    for i in done..done + gap {
      winds[i] = Wind { u: scaled(us[i], step), v: scaled(vs[i], step) }
    }

    done += gap
    if done == winds.size { break }

    level = Level.of(decoder.get_number(edit models.level)) else fail Damaged {}
    fine = step_at(level, max_error)
    u = get_correction(edit decoder, edit models.change[level], us[done], step, fine)
    v = get_correction(edit decoder, edit models.change[level], vs[done], step, fine)
    winds[done] = Wind { u, v }
    done += 1
  }

  decoder.finish()
}

inline fn scaled(count: Int, step: Step) -> Component {
  Component.of(count * step) else fail Damaged {}
}

data CorrectionModels { gap: Model, level: Model, change: [Model; 31] }

fn CorrectionModels.new() -> CorrectionModels {
  CorrectionModels { gap: Model.new(), level: Model.new(), change: [Model.new(); 31] }
}

// Each correction has the count of winds since the last, a level, and a change in each component in
// that level's steps. One more count reaches the end of the band.
fn encode_corrections(winds: [Wind], corrected: [Int], max_error: MaxError) -> List<u8> {
  step = step_at(0, max_error)
  var encoder = Encoder.new(), models = CorrectionModels.new(), done = 0
  for i in corrected {
    level = widest_level(winds[i], max_error)
    fine = step_at(level, max_error)
    encoder.put_number(edit models.gap, i - done)
    encoder.put_number(edit models.level, level)
    for value in [winds[i].u, winds[i].v] {
      change = value / fine - in_fine_steps(nearest_count(value, step), step, fine)
      encoder.put_number(edit models.change[level], Int(leb128.zigzag(change)))
    }

    done = i + 1
  }

  encoder.put_number(edit models.gap, winds.size - done)
  encoder.finish()
}

fn get_correction(
  edit decoder: Decoder,
  edit model: Model,
  count: Component,
  step: Step,
  fine: Step,
) -> Component {
  change = leb128.from_zigzag(u64(decoder.get_number(edit model)))
  scaled(Component.of(in_fine_steps(count, step, fine) + change) else fail Damaged {}, fine)
}

// Returns the first level whose step divides both components.
fn widest_level(wind: Wind, max_error: MaxError) -> Level {
  for level in 0..30 {
    step = step_at(level, max_error)
    if wind.u % step == 0 and wind.v % step == 0 { return level }
  }

  30
}

fn in_fine_steps(count: Int, step: Step, fine: Step) -> Int {
  (count * step + fine / 2).floor_div(fine)
}
