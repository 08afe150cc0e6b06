part of plane

// All that coding one value reads and changes.
spec data Coders { span: Span, model: Model, large: Model }

spec fn Guess.high_of(self, value: Component) -> Natural { @rank_of(value) >> @shift }

// After all but the low bits of a value.
spec fn Coders.after_high(self, high: Natural) -> Coders {
  symbol = min(high, escape)
  (narrower, model) = (range_coder.after_symbol(@span, @model, symbol), @model.after(symbol))
  if high < escape { return Coders { span: narrower, model, large: @large } }
  Coders {
    span: range_coder.after_number(narrower, @large, high - escape),
    model,
    large: @large.after_number(high - escape),
  }
}

spec fn Coders.after(self, guess: Guess, value: Component) -> Coders {
  opaque

  claim result.span.is_inside(@span), result.span.cuts > @span.cuts

  next = @after_high(guess.high_of(value))
  Coders { ..next, span: range_coder.after_bits(next.span, guess.rank_of(value), guess.shift) }
}

// All that the encoder or the decoder has, between two values.
spec data Coding { walk: Walk, span: Span, models: [Model; contexts], large: Model }

spec fn Coding.coders_after(self, value: Component) -> Coders {
  guess = @walk.guess()
  Coders { span: @span, model: @models[guess.context], large: @large }.after(guess, value)
}

spec fn Coding.after(self, value: Component) -> Coding {
  guess = @walk.guess()
  coders = @coders_after(value)
  var walk = @walk, models = @models
  walk.advance(guess, value)
  models[guess.context] = coders.model
  Coding { walk, span: coders.span, models, large: coders.large }
}

spec fn after_predictor(predictor: Predictor) -> Span {
  range_coder.after_bits(Span.whole(), Int(predictor), 8)
}

// After the first `count` values.
spec fn coded(values: [Component], width: Side, predictor: Predictor, count: Int) -> Coding {
  require 0 <= count <= values.size
  decreases count
  claim result.span.cuts >= count

  if count > 0 {
    return coded(values, width, predictor, count - 1).after(values[count - 1])
  }

  Coding {
    walk: Walk.new(width, predictor),
    span: after_predictor(predictor),
    models: [Model.new(); contexts],
    large: Model.new(),
  }
}

spec fn holds_by(bytes: [u8], values: [Component], width: Side, predictor: Predictor) -> Bool {
  coded(values, width, predictor, values.size).span.ends_in(bytes)
}

// The finished message is in the span that each value left.
proof fn is_in_every_span(
  bytes: [u8],
  values: [Component],
  width: Side,
  predictor: Predictor,
  count: Int,
) {
  require holds_by(bytes, values, width, predictor),
    0 <= count <= values.size,
    bytes.size <= Size.max_items()
  decreases values.size - count
  claim coded(values, width, predictor, count).span.contains(bytes)

  if count < values.size { is_in_every_span(bytes, values, width, predictor, count + 1) }
}

proof fn begins_with_predictor(bytes: [u8], width: Side) {
  require bytes.size <= Size.max_items()
  claim every values: List<Component>, predictor: Predictor {
    if holds_by(bytes, values, width, predictor) {
      after_predictor(predictor).contains(bytes)
        and Predictor.all.get(range_coder.bits_between(Int(predictor), 0, 8)) == predictor
    }
  } by {
    is_in_every_span(bytes, values, width, predictor, 0)
  }
}

proof fn has_next_value(bytes: [u8], width: Side, predictor: Predictor, i: Int) {
  require i >= 0, bytes.size <= Size.max_items()
  claim every values: List<Component> {
    if i < values.size and holds_by(bytes, values, width, predictor) {
      coded(values, width, predictor, i).coders_after(values[i]).span.contains(bytes)
    }
  } by {
    is_in_every_span(bytes, values, width, predictor, i + 1)
  }
}

proof fn rank_comes_apart(rank: Natural, shift: Shift) {
  require rank < max_rank
  claim (((rank >> shift) << shift) | range_coder.bits_between(rank, 0, shift)) == rank by bits
  claim rank >> shift <= max_rank >> shift by bits
}

proof fn finds_value(before: Coders, guess: Guess, bytes: [u8]) {
  require bytes.size <= Size.max_items()
  claim every put: Component {
    if before.after(guess, put).span.contains(bytes) {
      (rank, high) = (guess.rank_of(put), guess.high_of(put))
      range_coder.after_symbol(before.span, before.model, min(high, escape)).contains(bytes)
        and before.after_high(high).span.contains(bytes)
        and range_coder.after_bits(before.after_high(high).span, rank, guess.shift).contains(bytes)
        and high <= max_rank >> guess.shift
        and ((high << guess.shift) | range_coder.bits_between(rank, 0, guess.shift)) == rank
    }
  } by {
    rank_comes_apart(guess.rank_of(put), guess.shift)
  }
}
