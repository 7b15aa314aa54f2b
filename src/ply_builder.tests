// Builds captures for tests, byte by byte. For an ordinary capture of some splats, `ply.encode` is
// enough. This is for one whose stored numbers, properties or elements matter.
import ./ply
import ./splat { Splat }

const usual_names =
  "x y z f_dc_0 f_dc_1 f_dc_2 opacity scale_0 scale_1 scale_2 rot_0 rot_1 rot_2 rot_3"

// One splat as it's stored, with a number for each of those names.
pub type Row = [F32; 14]

// The nine f_rest_ values that a trainer writes for a splat.
pub type Shine = [F32; 9]
pub const matte: Shine = [0.0; 9]

// Returns a large blue ball on the z axis. `red` is a coefficient, and `logit` is its opacity's.
pub fn ball_row(z: F32, red: F32 = 0.5, logit: F32 = 0.0) -> Row {
  [0.0, 0.0, z, red, 0.0, 2.0, logit, 0.0, 0.0, 0.0, 2.0, 0.0, 0.0, 0.0]
}

// Returns the rows that the program writes for these splats.
pub fn rows_of(splats: [Splat]) -> List<Row> {
  file = ply.encode(splats)
  List.filled_by(splats.size, i => {
    start = file.size - (splats.size - i) * 14 * 4
    var row: Row = [0.0; 14]
    for k in 0..14 { row[k] = F32.from_bits(file.load_le32(start + 4 * k)) }
    row
  })
}

pub fn float_bytes(values: [F32]) -> List<u8> {
  values.flat_map(value => copy value.bits().le_bytes()[..])
}

// `declaration` is a type and a name, and `values` has the same number of bytes for each splat.
type Property { declaration: Text, values: List<u8> }

pub type Ply {
  count: Size,
  properties: List<Property>,
  comments: Text = "",
  element_lines: Text = "",
  element_bytes: List<u8> = [],
}

pub fn Ply.new(rows: [Row]) -> Ply {
  var capture = Ply { count: rows.size, properties: [] }
  for k, name in usual_names.words().list() {
    capture = capture.with_property("float {name}", float_bytes(rows.map(row => row[k])))
  }

  capture
}

// Gives the splats another property, which comes last unless `at` is its position.
pub fn Ply.with_property(take self, declaration: Str, values: [u8], at: Size? = none) -> Ply {
  @properties.insert(at else @properties.size, Property { declaration, values })
  self
}

// Gives each splat its shine, between its color and its opacity, as a trainer does.
pub fn Ply.with_shine(self, shines: [Shine]) -> Ply {
  var capture = self
  for k in 0..9 {
    values = float_bytes(shines.map(shine => shine[k]))
    capture = capture.with_property("float f_rest_{k}", values, at: 6 + k)
  }

  capture
}

pub fn Ply.with_comment(take self, comment: Str) -> Ply {
  @comments.add("comment {comment}\n")
  self
}

// Adds these lines to the end of the header, and these bytes to the end of the file.
pub fn Ply.with_element(take self, lines: Str, bytes: [u8] = []) -> Ply {
  @element_lines.add(lines)
  @element_bytes.extend(bytes)
  self
}

pub fn Ply.bytes(self) -> List<u8> {
  var file = concat(["ply\nformat binary_little_endian 1.0\nelement vertex {@count}\n", @comments])
  for property in @properties { file.extend("property {property.declaration}\n") }
  file.extend("{@element_lines}end_header\n")
  for i in 0..@count {
    for property in @properties {
      size = property.values.size / @count
      file.extend(property.values[i * size..(i + 1) * size])
    }
  }

  file + @element_bytes
}
