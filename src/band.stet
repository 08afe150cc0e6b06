// Codes some rows of a grid exactly. Any winds will do, but rounded ones take far fewer bytes.
//
// A band has three messages, each after its length. The first two are planes of u and v, in widest
// steps. The third corrects the few winds that aren't on such a step. If the band has gaps, the
// rest of its bytes are their mask.
import cursor
import leb128
import ./grid { Side }
import ./mask
import ./plane
import ./range_coder { Damaged, Decoder, Encoder, Model, Natural }
import ./sample { Sample }
import ./span { Span, max_symbols_per_byte }
import ./steps { Level, MaxError, Step, finest_level, level_count, nearest_count, step_at }
import ./wind { Component, Wind }

part proofs/band

// Whether `bytes` are a band of these samples.
pub spec fn holds(bytes: [u8], samples: [Sample], width: Side, max_error: MaxError) -> Bool {
  opaque
  any us: List<u8>, vs: List<u8>, corrections: List<u8>, mask_bytes: List<u8>, winds: List<Wind> {
    bytes == joined(us, vs, corrections) + mask_bytes
      and mask.holds(mask_bytes, winds, samples, width)
      and parts_hold(us, vs, corrections, winds, width, max_error)
  }
}

pub fn encode(samples: [Sample], width: Side, max_error: MaxError) -> List<u8> {
  require samples.size % width == 0
  claim holds(result, samples, width, max_error), samples.size <= max_winds(result)
  claim never panics

  step = step_at(0, max_error)
  mask.Parts { mask: mask_bytes, winds, u_predictor, v_predictor } =
    mask.take_out(samples, width, step)
  var us = List.filled(winds.size, Component(0)), vs = List.filled(winds.size, Component(0))
  var corrected = List<Int>()
  for i, wind in winds {
    invariant every k in 0..i {
      us[k] == u_counts(winds, step)[k] and vs[k] == v_counts(winds, step)[k]
    }

    invariant lists_corrections(corrected, winds, step, i)

    (u, v) = (nearest_count(wind.u, step), nearest_count(wind.v, step))
    (us[i], vs[i]) = (i32(u), i32(v))
    if u * step != wind.u or v * step != wind.v { corrected.push(i) }
  }

  prove us == u_counts(winds, step), vs == v_counts(winds, step)
  u_bytes = plane.encode(us, width, u_predictor)
  v_bytes = plane.encode(vs, width, v_predictor)
  corrections = encode_corrections(winds, corrected, max_error)
  var bytes = List<u8>()
  cursor.put_length_prefixed(edit bytes, u_bytes)
  cursor.put_length_prefixed(edit bytes, v_bytes)
  cursor.put_length_prefixed(edit bytes, corrections)
  bytes.extend(mask_bytes)
  prove bytes == joined(u_bytes, v_bytes, corrections) + mask_bytes
  prove parts_hold(u_bytes, v_bytes, corrections, winds, width, max_error)
  bytes
}

// Each wind has a symbol in both planes, so no band of this many bytes has more winds.
pub fn max_winds(bytes: [u8]) -> Int { bytes.size * max_symbols_per_byte / 2 }

pub fn decode(bytes: [u8], width: Side, max_error: MaxError, edit samples: [Sample]) {
  claim every original: List<Sample> {
    if original.size == samples.size and holds(bytes, original, width, max_error) {
      succeeds and samples == original
    }
  }

  claim never panics

  (u_bytes, v_bytes, corrections, mask_bytes) = split(bytes) else fail Damaged {}

  us = plane.decode(u_bytes, samples.size, width)
  vs = plane.decode(v_bytes, samples.size, width)
  var winds = List.filled(samples.size, Wind { u: 0, v: 0 })
  decode_corrections(corrections, us, vs, max_error, edit winds)
  mask.put_back(mask_bytes, winds, width, edit samples)
}

fn split(bytes: [u8]) -> ([u8], [u8], [u8], [u8])? {
  claim every a: List<u8>, b: List<u8>, c: List<u8>, rest: List<u8> {
    if bytes == joined(a, b, c) + rest {
      result is some(parts) and parts.0 == a and parts.1 == b and parts.2 == c and parts.3 == rest
    }
  }

  var input = cursor.new(bytes)
  parts = {
    (input.length_prefixed(), input.length_prefixed(), input.length_prefixed())
  } catch _ {
    return none
  }

  (parts.0, parts.1, parts.2, input.rest)
}

fn decode_corrections(
  bytes: [u8],
  us: [Component],
  vs: [Component],
  max_error: MaxError,
  edit winds: [Wind],
) {
  require us.size == winds.size, vs.size == winds.size
  claim every original: List<Wind> {
    if corrects(bytes, us, vs, original, max_error) { succeeds and winds == original }
  }

  claim never panics

  step = step_at(0, max_error)
  var decoder = Decoder.new(bytes), history = History.new(), done = 0
  loop {
    spec progress = Progress { span: decoder.span, history }

    invariant 0 <= done <= winds.size, decoder.bytes == bytes
    invariant every original: List<Wind> {
      if corrects(bytes, us, vs, original, max_error) {
        progress.last_span(original, max_error, done).ends_in(bytes)
          and every k in 0..done { winds[k] == original[k] }
      }
    }

    spec before = Progress { span: decoder.span, history }
    proof has_next_skip(before, bytes, max_error, done)
    skip = decoder.get_number(edit history.skip_model())
    if skip > winds.size - done { fail Damaged {} }
    spec after_skip = Progress { span: decoder.span, history }
    prove every original: List<Wind> {
      if corrects(bytes, us, vs, original, max_error) {
        done + skip == next_corrected(original, step, done)
          and after_skip == before.after_skip(skip)
      }
    }

    for i in done..done + skip {
      invariant every original: List<Wind> {
        if corrects(bytes, us, vs, original, max_error) {
          every k in 0..i { winds[k] == original[k] }
        }
      }

      winds[i] = Wind { u: scaled(us[i], step), v: scaled(vs[i], step) }
    }

    done += skip
    if done == winds.size { break }

    prove every original: List<Wind> {
      if corrects(bytes, us, vs, original, max_error) {
        winds[..done].last() == original[..done].last()
          and after_skip.after_wind(skip, original[..done].last(), original[done], max_error).span
            .contains(bytes)
      }
    }

    wind = get_wind(
      edit decoder,
      edit history,
      skip,
      winds[..done].last(),
      us[done],
      vs[done],
      max_error,
    )
    winds[done] = wind
    done += 1
  }

  decoder.finish()
}

inline fn scaled(count: Component, step: Step) -> Component {
  Component.of(count * step) else fail Damaged {}
}

// Each correction has a skip, which is the count of winds since the last, then a level, and a
// change in each component in that level's steps. One more skip reaches the end of the band.
fn encode_corrections(winds: [Wind], corrected: [Int], max_error: MaxError) -> List<u8> {
  proved require lists_corrections(corrected, winds, widest_step(max_error), winds.size)
  claim Progress.new().last_span(winds, max_error, 0).ends_in(result)
  claim never panics

  var encoder = Encoder.new(), history = History.new(), done = 0
  for k, i in corrected {
    invariant done == if k == 0 { 0 } else { corrected[k - 1] + 1 }
    invariant 0 <= done <= winds.size
    invariant Progress { span: encoder.span, history }.last_span(winds, max_error, done)
      == Progress.new().last_span(winds, max_error, 0)

    proof finds_correction(corrected, winds, widest_step(max_error), k)
    spec before = Progress { span: encoder.span, history }
    encoder.put_number(edit history.skip_model(), i - done)
    prove Progress { span: encoder.span, history } == before.after_skip(i - done)
    put_wind(edit encoder, edit history, i - done, winds[..i].last(), winds[i], max_error)
    done = i + 1
  }

  proof finds_correction(corrected, winds, widest_step(max_error), corrected.size)
  encoder.put_number(edit history.skip_model(), winds.size - done)
  encoder.finish()
}

// Writes the rest of a correction, after its skip. `last` is the wind before this one.
fn put_wind(
  edit encoder: Encoder,
  edit history: History,
  skip: Int,
  last: Wind?,
  wind: Wind,
  max_error: MaxError,
) {
  claim Progress { span: encoder.span, history }
    == Progress { span: old encoder.span, history: old history }.after_wind(
      skip, last, wind, max_error,
    )
  claim never panics

  history.note_skip(skip)
  level = widest_level(wind, max_error)
  encoder.put_number(edit history.level_model(), level)
  history.note_level(level)
  (step, fine) = (step_at(0, max_error), step_at(level, max_error))
  (u, v) = (nearest_count(wind.u, step), nearest_count(wind.v, step))
  (near_u, near_v) = history.expected(last, u * step, v * step)
  encoder.put_number(edit history.change_model(), change(near_u, fine, wind.u))
  encoder.put_number(edit history.change_model(), change(near_v, fine, wind.v))
}

// `u` and `v` are from the planes.
fn get_wind(
  edit decoder: Decoder,
  edit history: History,
  skip: Int,
  last: Wind?,
  u: Component,
  v: Component,
  max_error: MaxError,
) -> Wind {
  spec before = Progress { span: old decoder.span, history: old history }
  claim decoder.bytes == old decoder.bytes
  claim every put: Wind {
    if before.after_wind(skip, last, put, max_error).span.contains(decoder.bytes)
        and u == nearest_count(put.u, widest_step(max_error))
        and v == nearest_count(put.v, widest_step(max_error)) {
      succeeds
        and result == put
        and Progress { span: decoder.span, history }
          == before.after_wind(skip, last, put, max_error)
    }
  }

  claim never panics

  proof finds_wind(Progress { span: decoder.span, history }, decoder.bytes, skip, last, max_error)
  history.note_skip(skip)
  level = Level.of(decoder.get_number(edit history.level_model())) else fail Damaged {}
  history.note_level(level)
  (step, fine) = (step_at(0, max_error), step_at(level, max_error))
  (near_u, near_v) = history.expected(last, u * step, v * step)
  exact_u = changed(near_u, fine, decoder.get_number(edit history.change_model()))
    else fail Damaged {}
  exact_v = changed(near_v, fine, decoder.get_number(edit history.change_model()))
    else fail Damaged {}
  Wind { u: exact_u, v: exact_v }
}

// A component, or a forged count of steps times the step.
type Near = Int where -(1 << 61) < it < 1 << 61

fn change(near: Near, fine: Step, value: Component) -> Natural {
  claim if value % fine == 0 { changed(near, fine, result) == value }
  claim never panics

  Int(leb128.zigzag(value / fine - in_steps(near, fine)))
}

fn changed(near: Near, fine: Step, number: Natural) -> Component? {
  claim never panics

  count = try Component.of(in_steps(near, fine) + leb128.from_zigzag(u64(number)))
  Component.of(count * fine)
}

fn in_steps(value: Near, step: Step) -> Int {
  claim result.abs() <= 1 << 61

  (value + step / 2).floor_div(step)
}

// What the earlier corrections say about the next. Where the wind is lighter than the error limit,
// they come in long runs, and each is much like the one before.
type History {
  is_in_run: Bool,
  level: Level,
  is_same_level: Bool,
  skips: [Model; 2],
  levels: [Model; level_count],
  changes: [[Model; level_count]; 2],
}

fn History.new() -> History {
  History {
    is_in_run: false,
    level: 0,
    is_same_level: false,
    skips: [Model.new(); 2],
    levels: [Model.new(); level_count],
    changes: [[Model.new(); level_count]; 2],
  }
}

fn History.skip_model(self) -> edit Model { @skips[Int(@is_in_run)] }

fn History.level_model(self) -> edit Model {
  @levels[if @is_in_run { @level } else { 0 }]
}

fn History.change_model(self) -> edit Model { @changes[Int(@is_in_run and @is_same_level)][@level] }

fn History.note_skip(edit self, skip: Int) { @is_in_run = skip == 0 }

fn History.note_level(edit self, level: Level) {
  @is_same_level = level == @level
  @level = level
}

// In a run, a wind is expected to be like the last. Otherwise it's near the planes' u and v.
fn History.expected(self, last: Wind?, u: Near, v: Near) -> (Near, Near) {
  if @is_in_run and last is some(wind) { (wind.u, wind.v) } else { (u, v) }
}

// Returns the first level whose step divides both components.
fn widest_level(wind: Wind, max_error: MaxError) -> Level {
  claim wind.u % step_at(result, max_error) == 0, wind.v % step_at(result, max_error) == 0
  claim never panics
  claim terminates

  for level in 0..finest_level {
    step = step_at(level, max_error)
    if wind.u % step == 0 and wind.v % step == 0 { return level }
  }

  finest_level
}
