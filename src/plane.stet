// Codes a rectangle of whole numbers exactly, by predicting each from the neighbors to its west and
// north. Only the difference is written, by a model that suits how well those neighbors were
// predicted.
import leb128
import ./grid { Side }
import ./range_coder { Damaged, Decoder, Encoder, Model, Natural }
import ./span { Span, max_symbols_per_byte }
import ./wind { Component, max_component }

part proofs/plane

// The weights are in eighths. The first rows follow a slope best, and the last even out noise best.
pub table Predictor | west: Int | north: Int | northwest: Int | northeast: Int {
  slope             | 8         | 8          | -8             | 0
  smooth            | 7         | 5          | -5             | 1
  mixed             | 5         | 4          | -3             | 2
  rough             | 4         | 3          | -1             | 2
  noisy             | 2         | 2          | 2              | 2
  west_only         | 8         | 0          | 0              | 0
}

// Eight times the prediction.
inline fn Predictor.eighths(
  self,
  west: Component,
  northwest: Component,
  north: Component,
  northeast: Component,
) -> Int {
  claim result.abs() <= 24 * max_component

  @west * west + @northwest * northwest + @north * north + @northeast * northeast
}

// Tries each predictor on every eighth row.
fn best_predictor(values: [Component], width: Side) -> Predictor {
  require values.size % width == 0
  claim never panics

  misses = Predictor.all.map(predictor => {
    var total = 0.0
    for y in 1..values.size / width by 8 {
      start = y * width
      (above, row) = (values[start - width..start], values[start..start + width])
      for x in 1..width - 1 {
        eighths = predictor.eighths(row[x - 1], above[x - 1], above[x], above[x + 1])
        total += F64((8 * Int(row[x]) - eighths).abs())
      }
    }

    total
  })

  Predictor.all[misses.find_min_by(total => total) else panic("there are predictors")]
}

// What both sides know about a value before it's coded.
data Guess {
  eighths: Eighths,
  nearest: Nearest,
  lean: Lean,    // 1 if the prediction is at or above `nearest`, and -1 if it's below
  shift: Shift,  // how many low bits of the difference are too noisy to model
  context: Context,
}

// No predictor's weights add up to more than 3, leaving out their signs.
type Eighths = Int where -24 * max_component <= it <= 24 * max_component
type Nearest = Int where -3 * max_component <= it <= 3 * max_component
type Miss = Int where 0 <= it <= 32 * max_component
type Lean = Int where it == 1 or it == -1
type Shift = Int where 0 <= it <= 31
type Context = Int where 0 <= it < contexts

const fractions = 5  // A prediction is from 0 to 4 eighths away from a whole number.
const contexts = 16 * fractions
const escape = 15

// `roughness` is a weighted sum of how far the predictions of four neighbors missed, in eighths.
inline fn Guess.new(eighths: Eighths, roughness: Int) -> Guess {
  require 0 <= roughness < 1 << 38
  claim never panics

  nearest = (eighths + 4) >> 3
  fraction = eighths - 8 * nearest
  shift = (roughness >> 7).bit_width()
  Guess {
    eighths,
    nearest,
    lean: (fraction >> 63) | 1,
    shift,
    context: (roughness >> (shift + 3)) * fractions + fraction.abs(),
  }
}

// Ranks the values by how close they are to the prediction: `nearest` is 0, the next best is 1…
inline fn Guess.rank_of(self, value: Component) -> Int {
  claim 0 <= result < max_rank, @value_of(result) == value

  Int(leb128.zigzag((@nearest - value) * @lean))
}

inline fn Guess.value_of(self, rank: Natural) -> Int {
  @nearest - leb128.from_zigzag(u64(rank)) * @lean
}

// No component is far enough from a prediction to have this rank.
const max_rank = 1 << 34

// Guesses each value in turn. The encoder and the decoder share this, so that they always make the
// same guesses.
type Walk {
  width: Side,
  chosen: Predictor,
  predictor: Predictor,
  x: Size = 0,

  // The row above, which is replaced as the walk goes along. The last item stands past the east
  // edge.
  above: List<Component>,
  misses: List<Miss>,
  west: Component = 0,
  northwest: Component = 0,
  west_miss: Miss = 0,
  northwest_miss: Miss = 0,
} where x < width, above.size == width + 1, misses.size == width + 1

inline fn Walk.new(width: Side, chosen: Predictor) -> Walk {
  claim never panics

  Walk {
    width,
    chosen,
    predictor: :west_only,
    above: List.filled(width + 1, Component(0)),
    misses: List.filled(width + 1, Miss(0)),
  }
}

inline fn Walk.guess(self) -> Guess {
  claim never panics

  eighths = @predictor.eighths(@west, @northwest, @above[@x], @above[@x + 1])
  Guess(eighths, 2 * (@west_miss + @misses[@x]) + @northwest_miss + @misses[@x + 1])
}

// Moves past a value, for which `guess` was made.
inline fn Walk.advance(edit self, guess: Guess, value: Component) {
  claim never panics

  (@northwest, @northwest_miss) = (@above[@x], @misses[@x])
  (@west, @west_miss) = (value, (8 * Int(value) - guess.eighths).abs())
  @above[@x] = value
  @misses[@x] = @west_miss
  if @x + 1 < @width {
    @x += 1
    return
  }

  @above[@width] = value
  @misses[@width] = @west_miss
  (@x, @predictor) = (0, @chosen)
  (@west, @northwest) = (@above[0], @above[0])
  (@west_miss, @northwest_miss) = (@misses[0], @misses[0])
}

// Replaces each value whose flag isn't 0 with its prediction, and returns the predictor.
pub fn predict_flagged(edit values: [Component], flags: [Component], width: Side) -> Predictor {
  require flags.size == values.size
  claim never panics

  // A predictor feeds on its own guesses, so each is judged by a whole walk.
  misses = Predictor.all.map(predictor => predict_flagged_by(edit values, flags, width, predictor))
  best = Predictor.all[misses.find_min_by(total => total) else panic("there are predictors")]
  _ = predict_flagged_by(edit values, flags, width, best)
  best
}

// Returns the sum of the squares of its misses, for the values that it left alone.
simd fn predict_flagged_by(
  edit values: [Component],
  flags: [Component],
  width: Side,
  predictor: Predictor,
) -> F64 {
  require flags.size == values.size
  claim never panics

  var walk = Walk.new(width, predictor), total = 0.0
  for i, flag in flags {
    guess = walk.guess()
    if flag == 0 {
      miss = F64(8 * Int(values[i]) - guess.eighths)
      total += miss * miss
    } else if Component.of(guess.nearest) is some(predicted) {
      values[i] = predicted
    }

    walk.advance(guess, values[i])
  }

  total
}

// Whether `bytes` are these values, coded with one predictor or another.
pub spec fn holds(bytes: [u8], values: [Component], width: Side) -> Bool {
  opaque
  any predictor: Predictor { holds_by(bytes, values, width, predictor) }
}

// If it isn't given a predictor, it picks the best.
pub simd fn encode(values: [Component], width: Side, chosen: Predictor? = none) -> List<u8> {
  require values.size % width == 0
  claim holds(result, values, width)
  claim values.size <= max_symbols_per_byte * result.size
  claim never panics

  var encoder = Encoder.new(), models = [Model.new(); contexts], large = Model.new()
  predictor = chosen else best_predictor(values, width)
  encoder.put_bits(Int(predictor), 8)
  var walk = Walk.new(width, predictor)
  for i, value in values {
    invariant Coding { walk, span: encoder.span, models, large }
      == coded(values, width, predictor, i)

    guess = walk.guess()
    put_value(edit encoder, edit models[guess.context], edit large, guess, value)
    walk.advance(guess, value)
  }

  bytes = encoder.finish()
  bytes
}

inline fn put_value(
  edit encoder: Encoder,
  edit model: Model,
  edit large: Model,
  guess: Guess,
  value: Component,
) {
  claim Coders { span: encoder.span, model, large }
    == Coders { span: old encoder.span, model: old model, large: old large }.after(guess, value)
  claim never panics

  rank = guess.rank_of(value)
  high = rank >> guess.shift
  encoder.put(edit model, min(high, escape))
  if high >= escape { encoder.put_number(edit large, high - escape) }
  encoder.put_bits(rank, guess.shift)
}

pub simd fn decode(bytes: [u8], size: Size, width: Side) -> List<Component> {
  claim if succeeds { result.size == size }
  claim every original: List<Component> {
    if original.size == size and holds(bytes, original, width) { succeeds and result == original }
  }

  claim never panics

  proof begins_with_predictor(bytes, width)
  var decoder = Decoder.new(bytes), models = [Model.new(); contexts], large = Model.new()
  predictor = Predictor.all.get(decoder.get_bits(8)) else fail Damaged {}
  var values = List.filled(size, Component(0)), walk = Walk.new(width, predictor)
  for i in 0..size {
    invariant decoder.bytes == bytes
    invariant every original: List<Component> {
      if original.size == size and holds(bytes, original, width) {
        holds_by(bytes, original, width, predictor)
          and Coding { walk, span: decoder.span, models, large }
            == coded(original, width, predictor, i)
          and every k in 0..i { values[k] == original[k] }
      }
    }

    proof has_next_value(bytes, width, predictor, i)
    guess = walk.guess()
    value = get_value(edit decoder, edit models[guess.context], edit large, guess)
    values[i] = value
    walk.advance(guess, value)
  }

  decoder.finish()
  values
}

inline fn get_value(
  edit decoder: Decoder,
  edit model: Model,
  edit large: Model,
  guess: Guess,
) -> Component {
  spec before = Coders { span: old decoder.span, model: old model, large: old large }
  claim decoder.bytes == old decoder.bytes
  claim every put: Component {
    if before.after(guess, put).span.contains(decoder.bytes) {
      succeeds
        and result == put
        and Coders { span: decoder.span, model, large } == before.after(guess, put)
    }
  }

  claim never panics

  proof finds_value(Coders { span: decoder.span, model, large }, guess, decoder.bytes)
  var high: Int = decoder.get(edit model)
  if high == escape {
    extra = decoder.get_number(edit large)
    if extra > max_rank >> guess.shift { fail Damaged {} }
    high += extra
  }

  rank = (high << guess.shift) | decoder.get_bits(guess.shift)
  Component.of(guess.value_of(rank)) else fail Damaged {}
}
