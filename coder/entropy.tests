import random

type Item = symbol(Symbol) | bits(u64, BitCount) | number(u64)

fn written(items: [Item]) -> List<u8> {
  var writer = Writer(), odds = Distribution(), widths = Distribution(), stream = List<u8>()
  for item in items {
    match item {
      :symbol(symbol) => writer.symbol(edit odds, symbol)
      :bits(value, count) => writer.bits(value, count)
      :number(number) => writer.number(edit widths, number)
    }
  }

  writer.finish(edit stream)
  stream
}

fn reads_as(stream: [u8], items: [Item]) -> Bool {
  var reader = Reader(stream), odds = Distribution(), widths = Distribution()
  for item in items {
    is_same = match item {
      :symbol(symbol) => reader.symbol(edit odds) == symbol
      :bits(value, count) => i128(reader.bits(count)) == i128(value) % (i128(1) << count)
      :number(number) => reader.number(edit widths) == number
    }

    if not is_same { return false }
  }

  reader.is_finished()
}

test "the format, worked by hand" {
  expect written([]) == [0]

  // At first each symbol has 2048 slots, so symbol 3 makes the state 6144.
  expect written([:symbol(3)]) == [0x80, 48]
}

test "what's written is read back" (items: List<Item>) { expect reads_as(written(items), items) }

test "numbers of every width are read back" {
  var items = List<Item>()
  for width in 0..64 {
    items += [:number(u64(1) << width), :number(u64.max_value() >> width)]
  }

  expect reads_as(written(items), items)
}

test "a stream with a word too few or too many doesn't pass" {
  items: List<Item> = List.filled_by(100, i => :symbol(i % 16))
  stream = written(items)
  expect not reads_as(stream[..stream.size - 4], items)
  expect not reads_as(stream + [1, 0, 0, 0], items)
}

test "skewed symbols cost little more than their entropy" {
  // One symbol in ten is a 5, so the entropy is 0.469 bits each, or 1172 bytes in all.
  var rng = random.new(1)
  items: List<Item> = List.filled_by(20_000, _ => :symbol(if rng.chance(0.1) { 5 } else { 2 }))
  stream = written(items)
  expect stream.size < 1250
  expect reads_as(stream, items)
}
