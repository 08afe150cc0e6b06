import random
import ./span { max_symbols_per_byte }

type Item = symbol(Symbol) | number(Natural) | byte(u8)

fn encoded(items: [Item]) -> List<u8> {
  var encoder = Encoder.new(), model = Model.new()
  for item in items {
    match item {
      :symbol(symbol) => encoder.put(edit model, symbol)
      :number(number) => encoder.put_number(edit model, number)
      :byte(byte) => encoder.put_bits(byte, 8)
    }
  }

  encoder.finish()
}

// Reads one item for each of `shapes`.
fn decoded(bytes: [u8], shapes: [Item]) -> List<Item> {
  var decoder = Decoder.new(bytes), model = Model.new(), items = List<Item>()
  for shape in shapes {
    items.push(match shape {
      :symbol(_) => :symbol(decoder.get(edit model))
      :number(_) => :number(decoder.get_number(edit model))
      :byte(_) => :byte(u8(decoder.get_bits(8)))
    })
  }

  decoder.finish()
  items
}

test "decoding undoes encoding" (items: List<Item>) {
  expect decoded(encoded(items), items) == items
}

test "a skewed source takes little more than its entropy" {
  // Halves, quarters and two eighths have 1.75 bits a symbol, which is 4,375 bytes here.
  var rng = random.new(1)
  items = List.filled_by(20_000, _ => Item.symbol([0, 0, 0, 0, 7, 7, 3, 15][rng.below(8)]))
  expect 4300 < encoded(items).size < 4460
  expect decoded(encoded(items), items) == items
}

test "after a long run of one symbol, every other can still be written" {
  items = List.filled(3000, Item.symbol(each(0, 8, 15))) + List.filled_by(16, k => Item.symbol(k))
  expect decoded(encoded(items), items) == items
}

test "the cheapest message is no denser than the limit says" {
  items = List.filled(200_000, Item.symbol(each(0, 15)))
  expect items.size <= (encoded(items).size - 8) * max_symbols_per_byte
}

test "a carry passes through full digits" {
  var digits = [u8(7), 8, 255, 255]
  carry(edit digits)
  expect digits == [7, 9, 0, 0]
}

test "a message that's too short or too long is refused" {
  items = List.filled_by(40, i => Item.number(i * i * i))
  bytes = encoded(items)
  expect decoded(bytes[..each(0..bytes.size)], items) fails Damaged {}
  expect decoded(bytes + [0], items) fails Damaged {}
}

test "any bytes give items or a failure" (bytes: List<u8>, shapes: List<Item>) {
  items = decoded(bytes, shapes) catch Damaged(_) { return }
  expect items.size == shapes.size
}
