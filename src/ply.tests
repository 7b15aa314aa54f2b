import ./fixtures { cloud }
import ./grid { Cell }
import ./rounded { Rounded }
import ./shape { Shape }

const plain_row: [F32; 14] = [
  1.0, 2.0, 3.0, 0.0, 1.0, -9.0, 0.0, 0.0, -1.0, 1.0, 2.0, 0.0, 0.0, 0.0,
]

fn file_with(row: [F32], first_lines: Str = "", last_lines: Str = "") -> List<u8> {
  names = property_names.map(name => "property float {name}\n").join("")
  start = "ply\nformat binary_little_endian 1.0\nelement vertex 1\n"
  var file = concat([start, first_lines, names, last_lines, "end_header\n"])
  for value in row { file.put_le32(value.bits()) }
  file
}

fn changed(index: Int, value: F32) -> List<u8> {
  var row = plain_row
  row[index] = value
  file_with(row)
}

test "a row, worked by hand" {
  [splat] = decode(file_with(plain_row)) else panic("expected one splat")
  expect splat.position == vec3(1.0, 2.0, 3.0) and splat.opacity == 0.5
  expect (splat.color - vec3<F32>(0.5, 0.7820948, 0.0)).length() < 1e-6
  expect (splat.size - vec3<F32>(1.0, 0.3678794, 2.7182817)).length() < 1e-6
  expect splat.rotation.parts == [0.0, 0.0, 0.0, 1.0]
}

test "other properties and elements are skipped" {
  first = "comment from a phone\r\nproperty double time\n"
  last = "property float f_rest_0\nelement face 0\nproperty list uchar int corners\n"
  expect decode(file_with([7.0, 7.0] + plain_row + [7.0], first, last))
    == decode(file_with(plain_row))
}

test "a value is shine unless it's zero, and only if it's a splat's" {
  named = "property float f_rest_0\n"
  expect has_shine(file_with(plain_row + [each(1e-45, -1.0, F32.infinity(), F32.nan())], "", named))
  expect has_shine(
    file_with(plain_row + [each(1e-45, -0.0), 0.0], "", "property double f_rest_0\n")
  )
  expect not has_shine(file_with(plain_row + [each(0.0, -0.0)], "", named))
  expect not has_shine(file_with(plain_row + [1.0], "", "element camera 1\n" + named))
  faces = "element face 15\nproperty float area\n"
  expect not has_shine(file_with(plain_row + [0.0] + [1.0; 15], "", named + faces))
}

test "what's written reads back" (count: u8, seed: Int) {
  splats = cloud(count, seed)
  read_back = decode(encode(splats))
  expect read_back.size == splats.size
  for i, splat in read_back {
    expect splat.position == splats[i].position
    expect (splat.axes().x - splats[i].axes().x).length() < 1e-5
    expect (splat.size - splats[i].size).length() < 1e-5
    expect (splat.color - splats[i].color).length() < 1e-5
    expect splat.opacity.is_near(splats[i].opacity, 1e-5)
  }
}

fn stored(length: shape.Length, opacity: rounded.Amount) -> Splat {
  Rounded {
    cell: Cell { shell: 0, level: 0, key: 0 },
    grade: 0,
    amounts: [length, opacity, 256, 1024, 1024],
    source: :shared(0),
  }.restore(Vec3.zero(), Shape { middle: 0, thin: 0, pivot: 3, turn: [511; 3] })
}

test "every opacity that a packed file can hold is valid, and the same, in a PLY" {
  splats = List.filled_by(2049, opacity => stored(shape.unit_length, opacity))
  for i, splat in decode(encode(splats)) {
    expect 0.0 < splat.opacity < 1.0 and splat.opacity.is_near(splats[i].opacity, 1e-6)
  }
}

// The proofs stop at the logarithm, so this tries all 1.6 million.
test "every size that a packed file can hold is valid, and the same, in a PLY" {
  set_time_limit(120s)
  var splat = stored(0, 256)
  for length in 0..=shape.largest_length {
    for middle in 0..=shape.unit_length by 2 {
      outline = Shape { middle, thin: min(middle + 1, shape.unit_length), pivot: 3, turn: [511; 3] }
      splat.size = outline.lengths(length)
      back = from_values(to_values(splat)) else panic("the splat is refused")
      for axis in 0..3 {
        expect (back.size.component(axis) / splat.size.component(axis)).is_near(1.0, 1e-5)
      }
    }
  }
}

test "a fully solid splat and a perfectly flat one are accepted" {
  expect decode(changed(6, F32.infinity()))[0].opacity == 1.0
  expect decode(changed(7, -F32.infinity()))[0].size.x == 0.0
}

test "a rotation of any length is made a unit one" {
  expect decode(changed(10, each(4.1890704e-23, 1e-44, 3e38)))[0].rotation.parts
    == [0.0, 0.0, 0.0, 1.0]
}

test "unusable numbers are refused" {
  expect decode(changed(each(0..14), F32.nan())) fails :bad_splat(1)
  expect decode(changed(each(0, 3, 7, 11), F32.infinity())) fails :bad_splat(1)
  expect decode(changed(10, 0.0)) fails :bad_splat(1)
}

test "a wrong header or length is refused" {
  file = file_with(plain_row)
  expect decode("hello\n") fails :not_ply
  expect decode(file.replace("binary_little_endian", "ascii")) fails :not_binary
  expect decode(file.replace("float opacity", "uchar opacity")) fails :missing_property("opacity")
  expect decode(file.replace("vertex 1", "vertex -1")) fails :bad_header_line(3)
  expect decode(file.replace("vertex 1", "vertex 70000000000000000")) fails :wrong_length
  expect decode(file[..file.size - 1]) fails :wrong_length
  expect decode(file + [0]) fails :wrong_length
}

test "damage never panics" (extras: List<Extra>, position: u16, byte: u8?) {
  var file = file_with_extras(extras, 0)
  at = Int(position) % file.size
  if byte is some(value) { file[at] = value } else { file.truncate(at) }
  _ = decode(file) catch _ { [] }
}

table Whole | size: Size {
  char      | 1
  uchar     | 1
  int8      | 1
  uint8     | 1
  short     | 2
  ushort    | 2
  int16     | 2
  uint16    | 2
  int       | 4
  uint      | 4
  int32     | 4
  uint32    | 4
}

table Item | size: Size {
  uchar    | 1
  short    | 2
  float    | 4
  float32  | 4
  double   | 8
  float64  | 8
}

// An element that follows the splats. A property with a `length` is a list, with as many items in
// each row as `items` says.
type Extra { rows: Few, properties: List<ExtraProperty> }
type ExtraProperty { length: Whole?, item: Item, items: [Length; 3] }
type Few = Int where 0 <= it <= 3
type Length = Int where 0 <= it <= 300

fn file_with_extras(extras: [Extra], filler: u8) -> List<u8> {
  var lines = "", tail = List<u8>()
  for extra in extras {
    lines.add("element thing {extra.rows}\n")
    for one in extra.properties {
      list: Text = if one.length is some(length) { "list {length.name} " } else { "" }
      lines.add("property {list}{one.item.name} x\n")
    }

    for row in 0..extra.rows {
      for one in extra.properties {
        var items = 1
        if one.length is some(length) {
          most = if length.size > 1 { 300 } else if length is :char | :int8 { 127 } else { 255 }
          items = min(one.items[row], most)
          tail.extend(u32(items).le_bytes()[..length.size])
        }

        tail.grow_by(items * one.item.size, filler)
      }
    }
  }

  file_with(plain_row, "", lines) + tail
}

test "whatever follows the splats, a capture is read only if it ends where its header says" (
  extras: List<Extra>,
  filler: u8,
  change: u16,
) {
  file = file_with_extras(extras, filler)
  expect decode(file) == decode(file_with(plain_row))

  (_, some(body)) = file.cut_bytes("end_header\n") else panic("a PLY has a header")
  for bytes in [1, 1 + change % body.size] {
    expect decode(file[..file.size - bytes]) fails :wrong_length
    expect decode(file + List.filled(bytes, filler)) fails :wrong_length
  }
}

test "an element whose length the header doesn't give is refused, even with no rows" {
  line = each(
    "property half x",
    "property list uchar half x",
    "property list half int x",
    "property list float int x",
    "property list uchar x",
    "property x",
    "element edge -1",
    "element edge some",
  )

  expect decode(
    file_with(plain_row, "", "element face {each(0, 1)}\n{line}\n")
  ) fails :bad_header_line(19)
}

test "a list's length can't be negative, and no count is too large to check" {
  tail = each(0, 255, 65_535)
  for (length, size) in [("char", 1), ("int16", 2), ("int", 4)] {
    start = file_with(plain_row, "", "element face 1\nproperty list {length} uchar x\n")
    expect decode(start + List.filled(size + tail, 0xff)) fails :wrong_length
  }

  many = "element face 70000000000000000\n"
  expect decode(file_with(plain_row, "", many)) == decode(file_with(plain_row))
  properties = each("property double x\n".repeat(40), "property list uchar int x\n")
  expect decode(file_with(plain_row + [0.0], "", many + properties)) fails :wrong_length
}
