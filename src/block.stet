// Codes a run of rounded splats, or of shapes, as one stream of the range coder.
//
// Each field of a splat is stored as its difference from the splat before. Any order reads back,
// but spatial order is far shorter, since neighbors are alike.
import ./coder { Kind, Reader, Writer }
import ./grid { Cell }
import ./range { Damaged }
import ./rounded { Amount, Channel, Grade, Rounded, ShapeSource }
import ./shape { Shape, Shortfall, TurnPart }

// The kinds of number that the coder tells apart.
const count_kind = 0
const shell_kind = 1
const level_kind = 2
const key_kind = 3
const grade_kind = 4
const middle_kind = 5
const thin_kind = 6

fn source_kind(grade: Grade) -> Kind { 7 + grade }
fn amount_kind(grade: Grade, channel: Channel) -> Kind { 14 + 5 * grade + Int(channel) }

const before_first = Rounded {
  cell: Cell { shell: 0, level: 0, key: 0 },
  grade: 0,
  amounts: [0; 5],
  source: :shared(0),
}

fn expected_amount(previous: Rounded, channel: Channel, grade: Grade) -> Int {
  channel.in_steps_of(grade, previous.fine_amount(channel))
}

// A larger splat tends to have a larger cell.
fn expected_level(previous: Rounded, fine_size: Int) -> Int {
  growth = fine_size - previous.fine_amount(:size)
  previous.cell.level + (growth + shape.steps_per_doubling / 2).floor_div(shape.steps_per_doubling)
}

fn key_mask(level: grid.Level) -> grid.Key { (1 << (grid.key_bits - 3 * level)) - 1 }

fn write_shape(edit writer: Writer, outline: Shape) {
  writer.number(middle_kind, outline.middle)
  writer.number(thin_kind, outline.thin)
  writer.bits(outline.pivot, 2)
  for part in outline.turn { writer.bits(part, 10) }
}

fn read_shape(edit reader: Reader) -> Shape {
  middle = Shortfall.of(reader.number(middle_kind)) else fail Damaged {}
  thin = Shortfall.of(reader.number(thin_kind)) else fail Damaged {}
  pivot = reader.bits(2)
  var turn: [TurnPart; 3] = [0; 3]
  for k in 0..3 { turn[k] = reader.bits(10) }
  Shape { middle, thin, pivot, turn }
}

fn write_splat(edit writer: Writer, previous: Rounded, splat: Rounded) {
  (grade, cell) = (splat.grade, splat.cell)
  writer.difference(grade_kind, grade - previous.grade)
  for channel in Channel.all {
    change = splat.amounts[Int(channel)] - expected_amount(previous, channel, grade)
    writer.difference(amount_kind(grade, channel), change)
  }

  writer.difference(shell_kind, cell.shell - previous.cell.shell)
  writer.difference(level_kind, cell.level - expected_level(previous, splat.fine_amount(:size)))

  // A step back, as at the start of a shell, wraps around.
  writer.number(key_kind, (cell.key - previous.cell.key_at(cell.level)) & key_mask(cell.level))
  match splat.source {
    :shared(index) => writer.number(source_kind(grade), index + 1)
    :own(outline) => {
      writer.number(source_kind(grade), 0)
      write_shape(edit writer, outline)
    }
  }
}

fn read_splat(edit reader: Reader, previous: Rounded) -> Rounded {
  grade = Grade.of(previous.grade + reader.difference(grade_kind)) else fail Damaged {}
  var splat = Rounded { ..before_first, grade }
  for channel in Channel.all {
    change = reader.difference(amount_kind(grade, channel))
    amount = expected_amount(previous, channel, grade) + change
    splat.amounts[Int(channel)] = Amount.of(amount) else fail Damaged {}
  }

  shell_change = reader.difference(shell_kind)
  shell = grid.Shell.of(previous.cell.shell + shell_change) else fail Damaged {}
  level_change = reader.difference(level_kind)
  level = grid.Level.of(expected_level(previous, splat.fine_amount(:size)) + level_change)
    else fail Damaged {}
  key = (previous.cell.key_at(level) + reader.number(key_kind)) & key_mask(level)
  splat.cell = Cell { shell, level, key }

  choice = reader.number(source_kind(grade))
  splat.source = if choice == 0 {
    :own(read_shape(edit reader))
  } else {
    :shared(Size.of(choice - 1) else fail Damaged {})
  }

  splat
}

pub fn encode_splats(splats: [Rounded]) -> List<u8> {
  var writer = Writer(), previous = before_first
  writer.number(count_kind, splats.size)
  for splat in splats {
    write_splat(edit writer, previous, splat)
    previous = splat
  }

  writer.finish()
}

// The count isn't used to reserve memory, so a false one just runs into the end of the bytes.
pub fn decode_splats(bytes: [u8]) -> List<Rounded> {
  var reader = Reader(bytes), previous = before_first
  var splats = List<Rounded>()
  for _ in 0..reader.number(count_kind) {
    previous = read_splat(edit reader, previous)
    splats.push(previous)
  }

  if not reader.is_at_end() { fail Damaged {} }
  splats
}

pub fn encode_shapes(shapes: [Shape]) -> List<u8> {
  var writer = Writer()
  writer.number(count_kind, shapes.size)
  for outline in shapes { write_shape(edit writer, outline) }
  writer.finish()
}

pub fn decode_shapes(bytes: [u8]) -> List<Shape> {
  var reader = Reader(bytes), shapes = List<Shape>()
  for _ in 0..reader.number(count_kind) { shapes.push(read_shape(edit reader)) }
  if not reader.is_at_end() { fail Damaged {} }
  shapes
}
