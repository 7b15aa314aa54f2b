// Reads and writes captures in the binary PLY that Gaussian splat trainers and viewers use.
//
// A text header lists the properties of each vertex, and a row of numbers follows for each. Sizes
// are stored as logarithms, opacity as a logit, and color as a spherical harmonic's coefficient.
import cursor
import parallel
import vectors { Vec3, vec3 }
import extra/space { Quat }
import ./splat { Splat }

const property_names: List<Text> = [
  "x", "y", "z", "f_dc_0", "f_dc_1", "f_dc_2", "opacity",
  "scale_0", "scale_1", "scale_2", "rot_0", "rot_1", "rot_2", "rot_3",
]

const property_count = 14
const written_row_size = 4 * property_count
const color_per_coefficient: F32 = 0.28209479

pub type Invalid =
  | not_ply
  | not_binary
  | bad_header_line(Size)
  | missing_property(Text)
  | wrong_length
  | bad_splat(Size)

pub Invalid is Shown {
  fn text(self) -> Text {
    match self {
      :not_ply => "it isn't a PLY file"
      :not_binary => "only binary little-endian PLY is supported"
      :bad_header_line(line) => "line {line} of the header isn't that of a splat capture"
      :missing_property(name) => "its splats have no float property named {name}"
      :wrong_length => "its length doesn't match the number of splats in its header"
      :bad_splat(number) => "splat {number} has a value that isn't a usable number"
    }
  }
}

// What a header says. The splats' rows start at `size`, and the later elements' rows follow them.
type Header { size: Size, splats: Element, later_elements: List<Element> }

// Rows that all have the same properties, such as the splats or a mesh's faces.
type Element { rows: Size, properties: List<Property> = [] }

// It's one number, unless it's a list of them, which starts with its length.
type Property { name: Text, number: NumberType, length: NumberType? = none }

type NumberType { size: NumberSize, kind: NumberKind }
type NumberSize = Int where 1 <= it <= 8
type NumberKind = signed | unsigned | float

table number_type(name: Str) -> NumberType? {
  "char" or "int8"      => NumberType { size: 1, kind: :signed }
  "uchar" or "uint8"    => NumberType { size: 1, kind: :unsigned }
  "short" or "int16"    => NumberType { size: 2, kind: :signed }
  "ushort" or "uint16"  => NumberType { size: 2, kind: :unsigned }
  "int" or "int32"      => NumberType { size: 4, kind: :signed }
  "uint" or "uint32"    => NumberType { size: 4, kind: :unsigned }
  "float" or "float32"  => NumberType { size: 4, kind: :float }
  "double" or "float64" => NumberType { size: 8, kind: :float }
  else                  => none
}

// `words` are those that follow "property". Returns none if they don't say how long it is.
fn read_property(words: [Str]) -> Property? {
  match words {
    [type_name, name] => Property { name, number: try number_type(type_name) }
    ["list", length_type, type_name, name] => {
      length = try number_type(length_type)
      if length.kind is :float { return none }
      Property { name, number: try number_type(type_name), length }
    }
    else => none
  }
}

fn read_count(digits: Str) -> Size? { Size.of(try digits.parse_digits(10)) }

fn read_header(file: [u8]) -> Header {
  claim if succeeds { result.size <= file.size }

  if not file.starts_with("ply") { fail Invalid.not_ply }
  var at: Size = 0, line_number: Size = 0, is_binary = false, elements = List<Element>()
  loop {
    length = file[at..].find('\n') else fail Invalid.not_ply
    line = file[at..at + length].utf8_lossy()
    at += length + 1
    line_number += 1
    bad_line = Invalid.bad_header_line(line_number)
    words = line.words().list()
    match words {
      ["end_header"] => break
      [] | ["ply"] | ["comment", ..] | ["obj_info", ..] => {}
      ["format", name, _] => is_binary = name == "binary_little_endian"

      // The first element has to be the splats, which have no lists.
      ["element", name, digits] if name == "vertex" or not elements.is_empty() =>
        elements.push(Element { rows: read_count(digits) else fail bad_line })
      ["property", ..] if not elements.is_empty() => {
        property = read_property(words[1..]) else fail bad_line
        if elements.size == 1 and property.length is not none { fail bad_line }
        elements[elements.size - 1].properties.push(property)
      }
      else => fail bad_line
    }
  }

  if not is_binary { fail Invalid.not_binary }

  // A header with no splats lacks all of their properties, and the first is the one that's named.
  if elements.is_empty() { fail Invalid.missing_property(property_names[0]) }
  splats = elements.remove(0)
  Header { size: at, splats, later_elements: elements }
}

// Returns how many bytes a row of these properties takes, if none is a list.
fn row_size_of(properties: [Property]) -> Int { properties.sum(property => property.number.size) }

// Returns where in a row the last 32-bit float with this name is.
fn offset_of(name: Str, properties: [Property]) -> Int {
  claim if succeeds { 0 <= result <= row_size_of(properties) - 4 }

  at = properties.find_last_where(property => {
    property.name == name and property.number == NumberType { size: 4, kind: :float }
  }) else fail Invalid.missing_property(name)

  row_size_of(properties[..at])
}

// Returns the bits of a row that are all clear if its f_rest_ values are zero.
fn shine_mask(properties: [Property]) -> List<u8> {
  claim result.size == row_size_of(properties)

  var mask = List<u8>()
  for property in properties {
    is_shine = property.name.starts_with("f_rest_")
    mask.grow_by(property.number.size, if is_shine { 0xff } else { 0 })

    // A float's last bit is its sign, and negative zero is zero.
    if property.number.kind is :float { mask[mask.size - 1] &= 0x7f }
  }

  mask
}

// Returns none for a NaN, an infinite position, size or color, or a rotation that's all zeros.
fn from_values(v: [F32; property_count]) -> Splat? {
  claim if result is some(splat) { splat.is_captured() }

  position = vec3(v[0], v[1], v[2])
  coefficients = vec3(v[3], v[4], v[5])
  opacity = 1.0 / (1.0 + (-v[6]).exp())
  size = vec3(v[7].exp(), v[8].exp(), v[9].exp())

  // In an F32, the squares of very small parts would lose their digits.
  turn = try Quat { parts: [F64(v[11]), F64(v[12]), F64(v[13]), F64(v[10])] }.normalize()
  is_finite = position.is_finite() and size.is_finite() and coefficients.is_finite()
  is_in_range = 0.0 <= opacity <= 1.0 and size.x >= 0.0 and size.y >= 0.0 and size.z >= 0.0
  if not (is_finite and is_in_range) { return none }

  // Viewers draw a negative color as black.
  color = coefficients.map(c => max(0.5 + c * color_per_coefficient, 0.0))
  Splat { position, size, rotation: turn.to_f32(), color, opacity }
}

// A viewer that reads this logit gets an opacity strictly between 0 and 1.
fn is_valid_logit(logit: F32) -> Bool { 0.0 < 1.0 / (1.0 + (-logit).exp()) < 1.0 }

pub fn has_valid_logit(opacity: F32) -> Bool { is_valid_logit((opacity / (1.0 - opacity)).ln()) }

// It's valid, and its opacity isn't so near 0 or 1 that a logit would round it there.
pub spec fn can_write(splat: Splat) -> Bool { splat.is_valid() and has_valid_logit(splat.opacity) }

// The row that starts at `at` has a valid opacity, and the logarithms of the splat's sizes.
spec fn is_valid_row(bytes: [u8], at: Int, splat: Splat) -> Bool {
  0 <= at <= bytes.size - written_row_size
    and is_valid_logit(F32.from_bits(bytes.load_le32(at + 24)))
    and bytes.load_le32(at + 28) == splat.size.x.ln().bits()
    and bytes.load_le32(at + 32) == splat.size.y.ln().bits()
    and bytes.load_le32(at + 36) == splat.size.z.ln().bits()
}

// The file ends with a valid row for each splat.
pub spec fn has_valid_rows(file: [u8], splats: [Splat]) -> Bool {
  every i, splat in splats {
    splat.is_valid() and is_valid_row(file, file.size - (splats.size - i) * written_row_size, splat)
  }
}

fn to_values(splat: Splat) -> [F32; property_count] {
  claim if can_write(splat) { is_valid_logit(result[6]) }
  claim identical(result[7], splat.size.x.ln())
    and identical(result[8], splat.size.y.ln())
    and identical(result[9], splat.size.z.ln())

  at = splat.position
  color = splat.color.map(c => (c - 0.5) / color_per_coefficient)
  logit = (splat.opacity / (1.0 - splat.opacity)).ln()
  size = splat.size.map(s => s.ln())
  [x, y, z, w] = splat.rotation.parts
  [at.x, at.y, at.z, color.x, color.y, color.z, logit, size.x, size.y, size.z, w, x, y, z]
}

// Reads `count` things of this size.
fn read_run(edit input: cursor.Cursor, count: Int, size: Size) -> [u8] {
  claim if succeeds { result.size == count * size }

  length = count.checked_mul(size) else fail Invalid.wrong_length
  input.bytes(length) catch _ { fail Invalid.wrong_length }
}

fn NumberType.read_length(self, edit input: cursor.Cursor) -> u32 {
  bytes = read_run(edit input, 1, @size)
  if @kind is :signed and bytes.last() is some(0x80..=0xff) { fail Invalid.wrong_length }
  var length = u32(0)
  for byte in reverse bytes { length = (length <<% 8) | byte }
  length
}

fn Element.skip(self, edit input: cursor.Cursor) {
  // Only rows with a list are taken one by one. Each has a byte or more, so a false count just runs
  // into the end of the file.
  if @properties.all(property => property.length is none) {
    for property in @properties { _ = read_run(edit input, @rows, property.number.size) }
    return
  }

  for _ in 0..@rows {
    for property in @properties {
      count = if property.length is some(length) { length.read_length(edit input) } else { 1 }
      _ = read_run(edit input, count, property.number.size)
    }
  }
}

// Returns the splats' rows, if the later elements take exactly the rest of the file.
fn Header.splat_rows(self, file: [u8], row_size: Size) -> [u8] {
  require @size <= file.size
  claim if succeeds { result.size == @splats.rows * row_size }

  var input = cursor.new(file[@size..])
  rows = read_run(edit input, @splats.rows, row_size)
  for element in @later_elements { element.skip(edit input) }
  if not input.is_at_end() { fail Invalid.wrong_length }
  rows
}

fn has_shine(rows: [u8], mask: [u8]) -> Bool {
  if mask.all(bits => bits == 0) { return false }
  rows.chunks(mask.size).any(row => {
    var found = u8(0)
    for k, byte in row { found |= byte & mask[k] }
    found != 0
  })
}

// `has_shine` says whether any splat's color changes with the angle, which `splats` leaves out.
pub data Decoded { splats: List<Splat>, has_shine: Bool }

pub fn decode(file: [u8]) -> Decoded {
  claim never panics
  claim if succeeds {
    every splat in result.splats { splat.is_captured() }
  }

  header = read_header(file)
  properties = header.splats.properties
  offsets = property_names.map(name => offset_of(name, properties))
  row_size = row_size_of(properties)
  rows = header.splat_rows(file, row_size)
  splats = parallel.filled_by(header.splats.rows, i => {
    var values = [F32(0); property_count]
    for k in 0..property_count {
      values[k] = F32.from_bits(rows.load_le32(i * row_size + offsets[k]))
    }

    from_values(values) else fail Invalid.bad_splat(i + 1)
  })

  Decoded { splats, has_shine: has_shine(rows, shine_mask(properties)) }
}

inline fn write_row(edit row: [u8], splat: Splat) {
  require row.size == written_row_size
  claim if can_write(splat) { is_valid_row(row, 0, splat) }

  values = to_values(splat)
  for k, value in values {
    invariant every done in 0..k { row.load_le32(4 * done) == values[done].bits() }

    row.store_le32(4 * k, value.bits())
  }
}

fn write_rows(edit rows: [u8], splats: [Splat]) {
  require rows.size == splats.size * written_row_size
  claim if every splat in splats { can_write(splat) } { has_valid_rows(rows, splats) }

  rows.parallel_chunks(written_row_size, (at, edit row) => {
    invariant every i in 0..at / written_row_size {
      if can_write(splats[i]) { is_valid_row(rows, i * written_row_size, splats[i]) }
    }

    write_row(edit row, splats[at / written_row_size])
  })
}

pub fn encode(splats: [Splat]) -> List<u8> {
  claim never panics
  claim if every splat in splats { can_write(splat) } { has_valid_rows(result, splats) }

  var header = "ply\nformat binary_little_endian 1.0\nelement vertex {splats.size}\n"
  for name in property_names { header.add("property float {name}\n") }
  header.add("end_header\n")

  start = header.size
  var file = header.into_bytes()
  file.grow_by(splats.size * written_row_size, 0)
  write_rows(edit file[start..], splats)

  file
}
