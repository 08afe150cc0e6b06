// Codes a rectangle of whole numbers exactly, by predicting each from the neighbors to its west and
// north. Only the difference is written, by a model that suits how well those neighbors were
// predicted.
import leb128
import ./grid { Side }
import ./range_coder { Damaged, Decoder, Encoder, Model }
import ./wind { Component }

// The weights are in eighths. The first rows follow a slope best, and the last even out noise best.
table Predictor | west: Int | north: Int | northwest: Int | northeast: Int {
  slope         | 8         | 8          | -8             | 0
  smooth        | 7         | 5          | -5             | 1
  mixed         | 5         | 4          | -3             | 2
  rough         | 4         | 3          | -1             | 2
  noisy         | 2         | 2          | 2              | 2
  west_only     | 8         | 0          | 0              | 0
}

// Eight times the prediction.
inline fn Predictor.eighths(self, west: Int, northwest: Int, north: Int, northeast: Int) -> Int {
  @west * west + @northwest * northwest + @north * north + @northeast * northeast
}

// Tries each predictor on every eighth row.
fn best_predictor(values: [Component], width: Side) -> Predictor {
  misses = Predictor.all.map(predictor => {
    var total = 0.0
    for start in width..values.size by 8 * width {
      (above, row) = (values[start - width..start], values[start..start + width])
      for x in 1..width - 1 {
        eighths = predictor.eighths(row[x - 1], above[x - 1], above[x], above[x + 1])
        total += F64((8 * Int(row[x]) - eighths).abs())
      }
    }

    total
  })

  Predictor.all[misses.find_min_by(total => total) else panic("there are predictors")]
}

// What both sides know about a value before it's coded.
data Guess {
  nearest: Int,
  lean: Int,   // 1 if the prediction is at or above `nearest`, and -1 if it's below
  shift: Int,  // how many low bits of the difference are too noisy to model
  context: Int,
}

const fractions = 5  // A prediction is from 0 to 4 eighths away from a whole number.
const contexts = 16 * fractions
const escape = 15

// `roughness` is a weighted sum of how far the predictions of four neighbors missed, in eighths.
inline fn Guess.new(eighths: Int, roughness: Int) -> Guess {
  nearest = (eighths + 4) >> 3
  fraction = eighths - 8 * nearest
  shift = (roughness >> 7).bit_width()
  Guess {
    nearest,
    lean: (fraction >> 63) | 1,
    shift,
    context: (roughness >> (shift + 3)) * fractions + fraction.abs(),
  }
}

// Ranks the values by how close they are to the prediction: `nearest` is 0, the next best is 1…
inline fn Guess.rank_of(self, value: Component) -> Int {
  Int(leb128.zigzag((@nearest - value) * @lean))
}

inline fn Guess.value_of(self, rank: Int) -> Int {
  @nearest - leb128.from_zigzag(u64(rank)) * @lean
}

// Calls `code` with the position and the guess for each value in turn, and it returns the value.
// The encoder and the decoder share this, so that they always make the same guesses.
inline fn walk<E>(
  size: Size,
  width: Side,
  chosen: Predictor,
  code: fn(Int, Guess) -> Component fails E,
) {
  // The row above, which is replaced as the walk goes along. The last item stands past the east
  // edge.
  var above = List.filled(width + 1, i32(0)), misses = List.filled(width + 1, 0)
  for start in 0..size by width {
    predictor = if start == 0 { Predictor.west_only } else { chosen }
    above[width] = above[width - 1]
    misses[width] = misses[width - 1]

    var west = Int(above[0]), northwest = west, west_miss = misses[0], northwest_miss = west_miss
    for x in 0..width {
      eighths = predictor.eighths(west, northwest, above[x], above[x + 1])
      roughness = 2 * (west_miss + misses[x]) + northwest_miss + misses[x + 1]
      value = code(start + x, Guess(eighths, roughness))
      (northwest, northwest_miss) = (above[x], misses[x])
      (west, west_miss) = (value, (8 * Int(value) - eighths).abs())
      above[x] = value
      misses[x] = west_miss
    }
  }
}

pub simd fn encode(values: [Component], width: Side) -> List<u8> {
  require values.size % width == 0

  var encoder = Encoder.new(), models = [Model.new(); contexts], large = Model.new()
  predictor = best_predictor(values, width)
  encoder.put_bits(Int(predictor), 8)
  walk(values.size, width, predictor, (i, guess) => {
    rank = guess.rank_of(values[i])
    high = rank >> guess.shift
    encoder.put(edit models[guess.context], min(high, escape))
    if high >= escape { encoder.put_number(edit large, high - escape) }
    encoder.put_bits(rank, guess.shift)
    values[i]
  })

  encoder.finish()
}

// No component is far enough from a prediction to have this rank.
const max_rank = 1 << 34

pub simd fn decode(bytes: [u8], size: Size, width: Side) -> List<Component> {
  require size % width == 0

  var decoder = Decoder.new(bytes), models = [Model.new(); contexts], large = Model.new()
  predictor = Predictor.all.get(decoder.get_bits(8)) else fail Damaged {}
  var values = List.filled(size, Component(0))
  walk(size, width, predictor, (i, guess) => {
    var high: Int = decoder.get(edit models[guess.context])
    if high == escape {
      extra = decoder.get_number(edit large)
      if extra > max_rank >> guess.shift { fail Damaged {} }
      high += extra
    }

    rank = (high << guess.shift) | decoder.get_bits(guess.shift)
    values[i] = Component.of(guess.value_of(rank)) else fail Damaged {}
    values[i]
  })

  decoder.finish()
  values
}
