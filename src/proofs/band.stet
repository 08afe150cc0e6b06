part of band

spec fn prefixed(bytes: [u8]) -> [u8] { leb128.encoding(bytes.size) + bytes }

spec fn joined(a: [u8], b: [u8], c: [u8]) -> [u8] { prefixed(a) + prefixed(b) + prefixed(c) }

spec fn widest_step(max_error: MaxError) -> Step { 2 * max_error + 1 }

spec fn count_of(value: Component, step: Step) -> Component {
  count = (Int(value).abs() + step / 2) / step
  i32(if value < 0 { -count } else { count })
}

spec fn u_counts(winds: [Wind], step: Step) -> [Component] {
  winds.map(wind => count_of(wind.u, step))
}

spec fn v_counts(winds: [Wind], step: Step) -> [Component] {
  winds.map(wind => count_of(wind.v, step))
}

spec fn parts_hold(
  us: [u8],
  vs: [u8],
  corrections: [u8],
  winds: [Wind],
  width: Side,
  max_error: MaxError,
) -> Bool {
  step = widest_step(max_error)
  plane.holds(us, u_counts(winds, step), width)
    and plane.holds(vs, v_counts(winds, step), width)
    and corrects(corrections, u_counts(winds, step), v_counts(winds, step), winds, max_error)
}

// Whether `bytes` are the corrections that turn these planes into these winds.
spec fn corrects(
  bytes: [u8],
  us: [Component],
  vs: [Component],
  winds: [Wind],
  max_error: MaxError,
) -> Bool {
  step = widest_step(max_error)
  us == u_counts(winds, step)
    and vs == v_counts(winds, step)
    and Progress.new().last_span(winds, max_error, 0).ends_in(bytes)
}

spec fn is_on_step(wind: Wind, step: Step) -> Bool {
  count_of(wind.u, step) * step == wind.u and count_of(wind.v, step) * step == wind.v
}

spec fn next_corrected(winds: [Wind], step: Step, from: Int) -> Int {
  require 0 <= from <= winds.size
  decreases winds.size - from
  claim from <= result <= winds.size, every i in from..result { is_on_step(winds[i], step) }
  claim result == winds.size or not is_on_step(winds[result], step)

  if from < winds.size and is_on_step(winds[from], step) {
    next_corrected(winds, step, from + 1)
  } else {
    from
  }
}

// Whether `corrected` has just the positions before `end` that need a correction, in order.
spec fn lists_corrections(corrected: [Int], winds: [Wind], step: Step, end: Int) -> Bool {
  0 <= end <= winds.size
    and (every i in corrected { 0 <= i < end })
    and (every k in 0..corrected.size {
      corrected[k] == next_corrected(winds, step, start_of_skip(corrected, k))
    })
    and next_corrected(winds, step, start_of_skip(corrected, corrected.size)) >= end
}

spec fn start_of_skip(corrected: [Int], k: Int) -> Int {
  require 0 <= k <= corrected.size

  if k == 0 { 0 } else { corrected[k - 1] + 1 }
}

proof fn finds_correction(corrected: [Int], winds: [Wind], step: Step, k: Int) {
  require lists_corrections(corrected, winds, step, winds.size), 0 <= k <= corrected.size
  claim next_corrected(winds, step, start_of_skip(corrected, k))
    == (corrected.get(k) else winds.size)
}

// All that the encoder or the decoder has, between two numbers of the corrections.
spec data Progress { span: Span, history: History }

spec fn Progress.new() -> Progress { Progress { span: Span.whole(), history: History.new() } }

spec fn Progress.after_skip(self, skip: Natural) -> Progress {
  var history = @history
  run = Int(history.is_in_run)
  model = history.skips[run]
  history.skips[run] = model.after_number(skip)
  Progress { span: range_coder.after_number(@span, model, skip), history }
}

spec fn Progress.after_level(self, skip: Int, level: Level) -> Progress {
  var history = History {
    ..@history,
    is_in_run: skip == 0,
    level,
    is_same_level: level == @history.level,
  }

  context = if skip == 0 { @history.level } else { 0 }
  model = history.levels[context]
  history.levels[context] = model.after_number(level)
  Progress { span: range_coder.after_number(@span, model, level), history }
}

spec fn Progress.after_change(self, number: Natural) -> Progress {
  var history = @history
  run = Int(history.is_in_run and history.is_same_level)
  model = history.changes[run][history.level]
  history.changes[run][history.level] = model.after_number(number)
  Progress { span: range_coder.after_number(@span, model, number), history }
}

// The level and the two changes that a correction has.
spec data Numbers { level: Level, u: Natural, v: Natural }

spec fn Progress.numbers(self, skip: Int, last: Wind?, wind: Wind, max_error: MaxError) -> Numbers {
  level = widest_level(wind, max_error)
  (step, fine) = (widest_step(max_error), step_at(level, max_error))
  (near_u, near_v) = @after_level(skip, level).history
    .expected(last, count_of(wind.u, step) * step, count_of(wind.v, step) * step)
  Numbers { level, u: change(near_u, fine, wind.u), v: change(near_v, fine, wind.v) }
}

spec fn Progress.after_wind(
  self,
  skip: Int,
  last: Wind?,
  wind: Wind,
  max_error: MaxError,
) -> Progress {
  opaque

  claim result.span.is_inside(@span)

  Numbers { level, u, v } = @numbers(skip, last, wind, max_error)
  @after_level(skip, level).after_change(u).after_change(v)
}

// The span once the winds from `done` on have been corrected too.
spec fn Progress.last_span(self, winds: [Wind], max_error: MaxError, done: Int) -> Span {
  require 0 <= done <= winds.size, winds.size <= Size.max_items()
  decreases winds.size - done
  claim result.is_inside(@span)

  i = next_corrected(winds, widest_step(max_error), done)
  next = @after_skip(i - done)
  if i == winds.size { return next.span }
  next.after_wind(i - done, winds[..i].last(), winds[i], max_error)
    .last_span(winds, max_error, i + 1)
}

proof fn has_next_skip(before: Progress, bytes: [u8], max_error: MaxError, done: Int) {
  require done >= 0, bytes.size <= Size.max_items()
  claim every winds: List<Wind> {
    if done <= winds.size and before.last_span(winds, max_error, done).ends_in(bytes) {
      i = next_corrected(winds, widest_step(max_error), done)
      next = before.after_skip(i - done)
      next.span.contains(bytes)
        and if i == winds.size {
          next.span.ends_in(bytes)
        } else {
          later = next.after_wind(i - done, winds[..i].last(), winds[i], max_error)
          later.span.contains(bytes) and later.last_span(winds, max_error, i + 1).ends_in(bytes)
        }
    }
  }
}

proof fn finds_wind(before: Progress, bytes: [u8], skip: Int, last: Wind?, max_error: MaxError) {
  require bytes.size <= Size.max_items()
  claim every put: Wind {
    if before.after_wind(skip, last, put, max_error).span.contains(bytes) {
      Numbers { level, u, v } = before.numbers(skip, last, put, max_error)
      before.after_level(skip, level).span.contains(bytes)
        and before.after_level(skip, level).after_change(u).span.contains(bytes)
        and before.after_level(skip, level).after_change(u).after_change(v)
          == before.after_wind(skip, last, put, max_error)
    }
  } by {
    unfold before.after_wind(skip, last, put, max_error)
  }
}
