import random

type Entry = number(Number) | difference(Difference) | bits(Number, Width)

fn written(items: [Entry]) -> List<u8> {
  var writer = Writer()
  for item in items {
    match item {
      :number(value) => writer.number(0, value)
      :difference(value) => writer.difference(0, value)
      :bits(value, width) => writer.bits(value, width)
    }
  }

  writer.finish()
}

fn expect_to_read(bytes: [u8], items: [Entry]) {
  var reader = Reader(bytes)
  for item in items {
    (found, wanted) = match item {
      :number(value) => (reader.number(0), value)
      :difference(value) => (reader.difference(0), value)
      :bits(value, width) => (reader.bits(width), value % (1 << width))
    }

    expect found == wanted
  }

  expect reader.is_at_end()
}

test "reading undoes writing" (items: List<Entry>) { expect_to_read(written(items), items) }

test "a long stream with every width reads back" {
  var rng = random.new(1)
  items = List.filled_by(20_000, i => Entry.number(rng.below(1 << (i % 61))))
  expect_to_read(written(items), items)
}

test "a surprise after a long run reads back, and the run costs almost nothing" {
  items = List.filled(5000, Entry.number(each(0, 3))) + [:number(1 << 59), :number(1)]
  expect written(items).size < 100
  expect_to_read(written(items), items)
}

test "a stream that's cut short is refused" {
  items = List.filled_by(20, i => Entry.number(i * i))
  bytes = written(items)
  expect expect_to_read(bytes[..each(0..bytes.size)], items) fails Damaged {}
}

test "any bytes can be read without a panic" (bytes: List<u8>) {
  var reader = Reader(bytes) catch _ { return }
  for _ in 0..50 {
    _ = reader.difference(0) catch _ { return }
  }
}
