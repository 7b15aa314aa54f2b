import ./fixtures { cloud }
import ./grid { Cell }
import ./ply_builder { Ply, Row, float_bytes }
import ./rounded { Rounded }
import ./shape { Shape }

const plain_row: Row = [1.0, 2.0, 3.0, 0.0, 1.0, -9.0, 0.0, 0.0, -1.0, 1.0, 2.0, 0.0, 0.0, 0.0]
const plain = Ply([plain_row])

fn changed(index: Int, value: F32) -> List<u8> {
  var row = plain_row
  row[index] = value
  Ply([row]).bytes()
}

test "a row, worked by hand" {
  [splat] = decode(plain.bytes()).splats else panic("expected one splat")
  expect splat.position == vec3(1.0, 2.0, 3.0) and splat.opacity == 0.5
  expect (splat.color - vec3<F32>(0.5, 0.7820948, 0.0)).length() < 1e-6
  expect (splat.size - vec3<F32>(1.0, 0.3678794, 2.7182817)).length() < 1e-6
  expect splat.rotation.parts == [0.0, 0.0, 0.0, 1.0]
}

test "other properties and elements are skipped" {
  capture = plain.with_comment("from a phone\r")
    .with_property("double time", float_bytes([7.0, 7.0]), at: 0)
    .with_property("float f_rest_0", float_bytes([7.0]))
    .with_element("element face 0\nproperty list uchar int corners\n")
  expect decode(capture.bytes()).splats == decode(plain.bytes()).splats
}

fn with_f_rest(type_name: Str, words: [F32]) -> Ply {
  plain.with_property("{type_name} f_rest_0", float_bytes(words))
}

test "a value is shine unless it's zero, and only if it's a splat's" {
  expect decode(
    with_f_rest("float", [each(1e-45, -1.0, F32.infinity(), F32.nan())]).bytes()
  ).has_shine
  expect decode(with_f_rest("double", [each(1e-45, -0.0), 0.0]).bytes()).has_shine
  expect not decode(with_f_rest("float", [each(0.0, -0.0)]).bytes()).has_shine
  camera = "element camera 1\nproperty float f_rest_0\n"
  expect not decode(plain.with_element(camera, float_bytes([1.0])).bytes()).has_shine
  faces = "element face 15\nproperty float area\n"
  expect not decode(
    with_f_rest("float", [0.0]).with_element(faces, float_bytes([1.0; 15])).bytes()
  ).has_shine
}

test "what's written reads back" (count: u8, seed: Int) {
  splats = cloud(count, seed)
  read_back = decode(encode(splats)).splats
  expect read_back.size == splats.size
  for i, splat in read_back {
    expect splat.position == splats[i].position
    expect (splat.axes().x - splats[i].axes().x).length() < 1e-5
    expect (splat.size - splats[i].size).length() < 1e-5
    expect (splat.color - splats[i].color).length() < 1e-5
    expect splat.opacity.is_near(splats[i].opacity, 1e-5)
  }
}

fn stored(length: shape.Length, opacity: rounded.Amount) -> Splat {
  Rounded {
    cell: Cell { shell: 0, level: 0, key: 0 },
    grade: 0,
    amounts: [length, opacity, 256, 1024, 1024],
    source: :shared(0),
  }.restore(Vec3.zero(), Shape { middle: 0, thin: 0, pivot: 3, turn: [511; 3] })
}

test "every opacity that a packed file can hold is valid, and the same, in a PLY" {
  splats = List.filled_by(2049, opacity => stored(shape.unit_length, opacity))
  for i, splat in decode(encode(splats)).splats {
    expect 0.0 < splat.opacity < 1.0 and splat.opacity.is_near(splats[i].opacity, 1e-6)
  }
}

// The proofs stop at the logarithm, so this tries all 1.6 million.
test "every size that a packed file can hold is valid, and the same, in a PLY" {
  set_time_limit(120s)
  var splat = stored(0, 256)
  for length in 0..=shape.largest_length {
    for middle in 0..=shape.unit_length by 2 {
      outline = Shape { middle, thin: min(middle + 1, shape.unit_length), pivot: 3, turn: [511; 3] }
      splat.size = outline.lengths(length)
      back = from_values(to_values(splat)) else panic("the splat is refused")
      for axis in 0..3 {
        expect (back.size.component(axis) / splat.size.component(axis)).is_near(1.0, 1e-5)
      }
    }
  }
}

test "a fully solid splat and a perfectly flat one are accepted" {
  expect decode(changed(6, F32.infinity())).splats[0].opacity == 1.0
  expect decode(changed(7, -F32.infinity())).splats[0].size.x == 0.0
}

test "a rotation of any length is made a unit one" {
  expect decode(changed(10, each(4.1890704e-23, 1e-44, 3e38))).splats[0].rotation.parts
    == [0.0, 0.0, 0.0, 1.0]
}

test "unusable numbers are refused" {
  expect decode(changed(each(0..14), F32.nan())) fails :bad_splat(1)
  expect decode(changed(each(0, 3, 7, 11), F32.infinity())) fails :bad_splat(1)
  expect decode(changed(10, 0.0)) fails :bad_splat(1)
}

test "a wrong header or length is refused" {
  file = plain.bytes()
  expect decode("hello\n") fails :not_ply
  expect decode(file.replace("binary_little_endian", "ascii")) fails :not_binary
  expect decode(file.replace("float opacity", "uchar opacity")) fails :missing_property("opacity")
  expect decode(file.replace("vertex 1", "vertex -1")) fails :bad_header_line(3)
  expect decode(file.replace("vertex 1", "vertex 70000000000000000")) fails :wrong_length
  expect decode(file[..file.size - 1]) fails :wrong_length
  expect decode(file + [0]) fails :wrong_length
}

test "a header's lines have to be in order, and a splat can't have a list" {
  file = plain.bytes()
  for early in ["property float x", "element face 0"] {
    expect decode(file.replace("element vertex", "{early}\nelement vertex")) fails :bad_header_line(
      3
    )
  }

  expect decode(plain.with_property("list uchar float x", [0]).bytes()) fails :bad_header_line(18)
  expect decode("ply\nformat binary_little_endian 1.0\nend_header\n") fails :missing_property("x")
  expect decode(file.replace("end_header", "comment")) fails :not_ply
}

test "a value is read from the last float that has its name, in the first list of vertices" {
  capture = plain
    .with_property("float32 x", float_bytes([9.0]))
    .with_property("int x", [1, 0, 0, 0])
    .with_element("element vertex 1\nproperty float x\n", float_bytes([5.0]))
  expect decode(capture.bytes()).splats.map(splat => splat.position.x) == [9.0]
}

test "damage never panics" (elements: List<LaterElement>, position: u16, byte: u8?) {
  var file = followed_by(elements, 0)
  at = Int(position) % file.size
  if byte is some(value) { file[at] = value } else { file.truncate(at) }
  _ = decode(file).splats catch _ { [] }
}

table Whole | size: Size {
  char      | 1
  uchar     | 1
  int8      | 1
  uint8     | 1
  short     | 2
  ushort    | 2
  int16     | 2
  uint16    | 2
  int       | 4
  uint      | 4
  int32     | 4
  uint32    | 4
}

table Item | size: Size {
  uchar    | 1
  short    | 2
  float    | 4
  float32  | 4
  double   | 8
  float64  | 8
}

// An element that follows the splats. A property with a `length` is a list, with as many items in
// each row as `items` says.
type LaterElement { rows: Few, properties: List<LaterProperty> }
type LaterProperty { length: Whole?, item: Item, items: [Length; 3] }
type Few = Int where 0 <= it <= 3
type Length = Int where 0 <= it <= 300

fn LaterElement.lines(self) -> Text {
  var lines = "element thing {@rows}\n"
  for one in @properties {
    list: Text = if one.length is some(length) { "list {length.name} " } else { "" }
    lines.add("property {list}{one.item.name} x\n")
  }

  lines
}

// All but the lists' lengths are `filler`.
fn LaterElement.bytes(self, filler: u8) -> List<u8> {
  var bytes = List<u8>()
  for row in 0..@rows {
    for one in @properties {
      var items = 1
      if one.length is some(length) {
        most = if length.size > 1 { 300 } else if length is :char | :int8 { 127 } else { 255 }
        items = min(one.items[row], most)
        bytes.extend(u32(items).le_bytes()[..length.size])
      }

      bytes.grow_by(items * one.item.size, filler)
    }
  }

  bytes
}

fn followed_by(elements: [LaterElement], filler: u8) -> List<u8> {
  var capture = plain
  for element in elements {
    capture = capture.with_element(element.lines(), element.bytes(filler))
  }

  capture.bytes()
}

test "whatever follows the splats, a capture is read only if it ends where its header says" (
  elements: List<LaterElement>,
  filler: u8,
  change: u16,
) {
  file = followed_by(elements, filler)
  expect decode(file).splats == decode(plain.bytes()).splats

  (_, some(body)) = file.cut_bytes("end_header\n") else panic("a PLY has a header")
  for bytes in [1, 1 + change % body.size] {
    expect decode(file[..file.size - bytes]) fails :wrong_length
    expect decode(file + List.filled(bytes, filler)) fails :wrong_length
  }
}

test "an element whose length the header doesn't give is refused, even with no rows" {
  line = each(
    "property half x",
    "property list uchar half x",
    "property list half int x",
    "property list float int x",
    "property list uchar x",
    "property x",
    "element edge -1",
    "element edge some",
  )

  capture = plain.with_element("element face {each(0, 1)}\n{line}\n")
  expect decode(capture.bytes()) fails :bad_header_line(19)
}

test "a list's length can't be negative, and no count is too large to check" {
  tail = each(0, 255, 65_535)
  for (length, size) in [("char", 1), ("int16", 2), ("int", 4)] {
    faces = "element face 1\nproperty list {length} uchar x\n"
    capture = plain.with_element(faces, List.filled(size + tail, 0xff))
    expect decode(capture.bytes()) fails :wrong_length
  }

  many = "element face 70000000000000000\n"
  expect decode(plain.with_element(many).bytes()).splats == decode(plain.bytes()).splats
  properties = each("property double x\n".repeat(40), "property list uchar int x\n")
  expect decode(plain.with_element(many + properties, [0; 4]).bytes()) fails :wrong_length
}
