import codec

fn column(bytes: List<u8>) -> Picture { Picture { width: 1, height: bytes.size / 3, bytes } }

test "a PNG is the same as one made with Python's zlib" {
  expect codec.hex(column([10, 20, 30, 40, 50, 255]).to_png())
    == "89504e470d0a1a0a0000000d494844520000000100000002080200000016e321700000001349"
      + "4441547801010800f7ff000a141e002832ff03370196359a83340000000049454e44ae426082"
}

test "a stream that fills its block exactly ends with an empty one" {
  stream = stored_zlib(List.filled(65_535, 255))
  expect stream[2..7] == [0, 255, 255, 0, 0]
  expect stream[7 + 65_535..] == [1, 0, 0, 255, 255, 0x68, 0xa5, 0x0d, 0xf3]
}

test "a comparison has before, after and their difference" {
  both = comparison(column([10, 20, 0, 1, 1, 1]), column([11, 18, 200, 1, 1, 1]))
  expect both.row(0) == [10, 20, 0, 11, 18, 200, 4, 8, 255]
  expect both.row(1) == [1, 1, 1, 1, 1, 1, 0, 0, 0]
}

test "likeness, worked by hand" {
  expect likeness(column([1, 2, 3]), column([1, 2, 3])) is :identical
  expect likeness(column([0, 0, 255]), column([255, 255, 0])) == :decibels(0.0)
  expect likeness(column([1, 2, 3]), column([2, 1, 4])) is :decibels(ratio)
    and ratio.is_near(48.13, 0.01)
}

test "a black original has nothing in view, and the dimmest dot is something" {
  black = column(List.filled(6, 0))
  var dot = copy black.bytes
  dot[each(0..6)] = 1
  expect likeness(black, black) is :nothing_in_view
  expect likeness(black, column(dot)) is :nothing_in_view
  expect likeness(column(dot), column(dot)) is :identical
  expect likeness(column(dot), black) is :decibels(_)
}

test "exactly a tenth lit isn't mostly empty, however dimly, and less is, however brightly" {
  var dots = List.filled(3 * 20, u8(0))
  dots[each(0..3)] = 1
  dots[each(57..60)] = 1
  expect not column(dots).is_mostly_empty()
  expect column(dots + [0, 0, 0]).is_mostly_empty()
  expect column(List.filled(3, u8(255)) + List.filled(3 * 10, 0)).is_mostly_empty()
}
