test "a carry passes through words that are all ones" {
  var words: List<u16> = [7, 0xffff, 0xffff], low: Low = widest - 1, range: Span = 1 << 41
  narrow(edit words, edit low, edit range, Step { start: 1, size: 1, bits: 1 })
  expect words == [8, 0, 0] and low == (1 << 40) - 1
}

test "the range can fall to exactly its narrowest" {
  var words = List<u16>(), low: Low = 0, range: Span = narrowest + 1
  for start in [7, 8, 9] {
    narrow(edit words, edit low, edit range, Step { start, size: 1, bits: 16 })
  }

  var bytes = List<u8>()
  for word in words { put_word(edit bytes, word) }
  for shift in [32, 16, 0] { put_word(edit bytes, low >> shift) }

  var reader = Reader { ..Reader(bytes), range: narrowest + 1 }
  for start in [7, 8, 9] {
    expect reader.offset / (reader.range >> 16) == start
    reader.pass(Step { start, size: 1, bits: 16 })
    expect reader.range == narrowest
  }
}
