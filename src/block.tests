import vectors { Vec3 }
import ./fixtures { cloud }

fn rounded_cloud(count: Size) -> List<Rounded> {
  cloud(count, 1).map(splat => rounded.round_finely(splat, Vec3.zero()))
}

test "any splats read back, in any order" (splats: List<Rounded>) {
  expect decode_splats(encode_splats(splats)) == splats
}

test "any shapes read back" (shapes: List<Shape>) {
  expect decode_shapes(encode_shapes(shapes)) == shapes
}

test "spatial order saves over five bits a splat" {
  splats = rounded_cloud(1000)
  in_order = splats.sorted_by(splat => splat.cell.rank())
  expect decode_splats(encode_splats(in_order)) == in_order
  expect encode_splats(in_order).size < encode_splats(splats).size - 5 * 1000 / 8
}

test "bytes that are missing or left over are refused" {
  bytes = encode_splats(rounded_cloud(3))
  expect decode_splats(each(bytes + [0], copy bytes[..bytes.size - 1])) fails Damaged {}
}

test "damage never panics" (position: u16, byte: u8) {
  var bytes = encode_splats(rounded_cloud(5))
  bytes[Int(position) % bytes.size] = byte
  _ = decode_splats(bytes) catch _ { [] }
  _ = decode_shapes(bytes) catch _ { [] }
}

test "a stream has at most 16,384 splats" {
  expect decode_splats(encode_splats(List.filled(16_384, before_first))).size == 16_384
  expect decode_splats(encode_splats(List.filled(16_385, before_first))) fails Damaged {}
}

test "a false count of shapes runs into the end of the bytes" {
  var writer = Writer()
  writer.number(count_kind, 1 << 59)
  expect decode_shapes(writer.finish() + List.filled(1000, u8(0))) fails Damaged {}
}
