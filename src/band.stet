// Codes some rows of winds exactly. Any winds will do, but rounded ones take far fewer bytes.
//
// A band has three messages, each after its length. The first two are planes of u and v, in widest
// steps. The third corrects the few winds that aren't on such a step.
import cursor
import leb128
import ./grid { Side }
import ./plane
import ./range_coder { Damaged, Decoder, Encoder, Model }
import ./span { max_symbols_per_byte }
import ./steps { Level, MaxError, Step, nearest_count, step_at }
import ./wind { Component, Wind }

pub fn encode(winds: [Wind], width: Side, max_error: MaxError) -> List<u8> {
  step = step_at(0, max_error)
  var us = List.filled(winds.size, Component(0)), vs = List.filled(winds.size, Component(0))
  var corrected = List<Int>()
  for i, wind in winds {
    (u, v) = (nearest_count(wind.u, step), nearest_count(wind.v, step))
    (us[i], vs[i]) = (i32(u), i32(v))
    if u * step != wind.u or v * step != wind.v { corrected.push(i) }
  }

  var bytes = List<u8>()
  cursor.put_length_prefixed(edit bytes, plane.encode(us, width))
  cursor.put_length_prefixed(edit bytes, plane.encode(vs, width))
  cursor.put_length_prefixed(edit bytes, encode_corrections(winds, corrected, max_error))
  bytes
}

// Each wind has a symbol in both planes, so no band of this many bytes has more winds.
pub fn max_winds(bytes: [u8]) -> Int { bytes.size * max_symbols_per_byte / 2 }

pub fn decode(bytes: [u8], width: Side, max_error: MaxError, edit winds: [Wind]) {
  var input = cursor.new(bytes)
  (u_bytes, v_bytes, corrections) = {
    (input.length_prefixed(), input.length_prefixed(), input.length_prefixed())
  } catch _ {
    fail Damaged {}
  }

  if not input.is_at_end() { fail Damaged {} }
  us = plane.decode(u_bytes, winds.size, width)
  vs = plane.decode(v_bytes, winds.size, width)

  step = step_at(0, max_error)
  var decoder = Decoder.new(corrections), history = History.new(), done = 0
  loop {
    gap = decoder.get_number(edit history.gap_model())
    if gap > winds.size - done { fail Damaged {} }
    for i in done..done + gap {
      winds[i] = Wind { u: scaled(us[i], step), v: scaled(vs[i], step) }
    }

    done += gap
    if done == winds.size { break }

    history.note_gap(gap)
    level = Level.of(decoder.get_number(edit history.level_model())) else fail Damaged {}
    history.note_level(level)
    fine = step_at(level, max_error)
    (near_u, near_v) = history.expected(winds[..done], us[done] * step, vs[done] * step)
    u = get_change(edit decoder, edit history.change_model(), near_u, fine)
    v = get_change(edit decoder, edit history.change_model(), near_v, fine)
    winds[done] = Wind { u, v }
    done += 1
  }

  decoder.finish()
}

inline fn scaled(count: Int, step: Step) -> Component {
  Component.of(count * step) else fail Damaged {}
}

// Each correction has the count of winds since the last, a level, and a change in each component in
// that level's steps. One more count reaches the end of the band.
fn encode_corrections(winds: [Wind], corrected: [Int], max_error: MaxError) -> List<u8> {
  step = step_at(0, max_error)
  var encoder = Encoder.new(), history = History.new(), done = 0
  for i in corrected {
    wind = winds[i]
    encoder.put_number(edit history.gap_model(), i - done)
    history.note_gap(i - done)
    level = widest_level(wind, max_error)
    encoder.put_number(edit history.level_model(), level)
    history.note_level(level)
    fine = step_at(level, max_error)
    (u, v) = (nearest_count(wind.u, step), nearest_count(wind.v, step))
    (near_u, near_v) = history.expected(winds[..i], u * step, v * step)
    put_change(edit encoder, edit history.change_model(), near_u, fine, wind.u)
    put_change(edit encoder, edit history.change_model(), near_v, fine, wind.v)
    done = i + 1
  }

  encoder.put_number(edit history.gap_model(), winds.size - done)
  encoder.finish()
}

fn put_change(edit encoder: Encoder, edit model: Model, near: Int, fine: Step, value: Component) {
  encoder.put_number(edit model, Int(leb128.zigzag(value / fine - in_steps(near, fine))))
}

fn get_change(edit decoder: Decoder, edit model: Model, near: Int, fine: Step) -> Component {
  change = leb128.from_zigzag(u64(decoder.get_number(edit model)))
  scaled(Component.of(in_steps(near, fine) + change) else fail Damaged {}, fine)
}

fn in_steps(value: Int, step: Step) -> Int { (value + step / 2).floor_div(step) }

// What the earlier corrections say about the next. Where the wind is lighter than the error limit,
// they come in long runs, and each is much like the one before.
type History {
  is_in_run: Bool,
  level: Level,
  is_same_level: Bool,
  gaps: [Model; 2],
  levels: [Model; 31],
  changes: [[Model; 31]; 2],
}

fn History.new() -> History {
  History {
    is_in_run: false,
    level: 0,
    is_same_level: false,
    gaps: [Model.new(); 2],
    levels: [Model.new(); 31],
    changes: [[Model.new(); 31]; 2],
  }
}

fn History.gap_model(self) -> edit Model { @gaps[Int(@is_in_run)] }

fn History.level_model(self) -> edit Model {
  @levels[if @is_in_run { @level } else { 0 }]
}

fn History.change_model(self) -> edit Model { @changes[Int(@is_in_run and @is_same_level)][@level] }

fn History.note_gap(edit self, gap: Int) { @is_in_run = gap == 0 }

fn History.note_level(edit self, level: Level) {
  @is_same_level = level == @level
  @level = level
}

// In a run, a wind is expected to be like the last. Otherwise it's near the planes' u and v.
fn History.expected(self, earlier: [Wind], u: Int, v: Int) -> (Int, Int) {
  if @is_in_run and earlier.last() is some(last) { (last.u, last.v) } else { (u, v) }
}

// Returns the first level whose step divides both components.
fn widest_level(wind: Wind, max_error: MaxError) -> Level {
  for level in 0..30 {
    step = step_at(level, max_error)
    if wind.u % step == 0 and wind.v % step == 0 { return level }
  }

  30
}
