// Codes a run of rounded splats, or of shapes, as one stream of the range coder.
//
// Each field of a splat is stored as its difference from the splat before. Any order reads back,
// but spatial order is far shorter, since neighbors are alike.
//
// Each part has a spec function that lists its items. Its writer claims to add those. Its reader
// claims that if they come next, it returns the same value and moves past them.
import ./coder { Item, Items, Kind, Reader, Writer, difference_item }
import ./grid { Cell }
import ./range { Damaged }
import ./rounded { Amount, Channel, Grade, Rounded, ShapeSource }
import ./shape { Shape, Shortfall, TurnPart }

pub const most_splats = 16_384  // in one stream

// The kinds of number that the coder tells apart.
const count_kind = 0
const shell_kind = 1
const level_kind = 2
const key_kind = 3
const grade_kind = 4
const middle_kind = 5
const thin_kind = 6

fn source_kind(grade: Grade) -> Kind { 7 + grade }
fn amount_kind(grade: Grade, channel: Channel) -> Kind { 14 + 5 * grade + Int(channel) }

const before_first = Rounded {
  cell: Cell { shell: 0, level: 0, key: 0 },
  grade: 0,
  amounts: [0; 5],
  source: :shared(0),
}

fn expected_amount(previous: Rounded, channel: Channel, grade: Grade) -> Int {
  channel.in_steps_of(grade, previous.fine_amount(channel))
}

type Likely = Int where -10_000 <= it <= 10_000  // a guess at a level, which may be out of range

// A larger splat tends to have a larger cell.
fn expected_level(previous: Rounded, splat: Rounded) -> Likely {
  growth = splat.fine_amount(:size) - previous.fine_amount(:size)
  previous.cell.level + (growth + shape.steps_per_doubling / 2).floor_div(shape.steps_per_doubling)
}

fn key_mask(level: grid.Level) -> grid.Key { (1 << (grid.key_bits - 3 * level)) - 1 }

// The items of `first` come next, and then those of `later`.
spec fn is_next(reader: Reader, first: [Item], later: Items) -> Bool {
  reader.holds(first + later.list)
}

spec fn shape_items(outline: Shape) -> List<Item> {
  [
    :number(middle_kind, outline.middle),
    :number(thin_kind, outline.thin),
    :bits(outline.pivot, 2),
    :bits(outline.turn[0], 10),
    :bits(outline.turn[1], 10),
    :bits(outline.turn[2], 10),
  ]
}

fn write_shape(edit writer: Writer, outline: Shape) {
  claim writer.written.list == old writer.written.list + shape_items(outline)

  writer.number(middle_kind, outline.middle)
  writer.number(thin_kind, outline.thin)
  writer.bits(outline.pivot, 2)
  for part in outline.turn { writer.bits(part, 10) }
}

fn read_shape(edit reader: Reader) -> Shape {
  claim every outline: Shape {
    every later: Items {
      if is_next(old reader, shape_items(outline), later) {
        succeeds and result == outline and reader.holds(later.list)
      }
    }
  }

  middle = Shortfall.of(reader.number(middle_kind)) else fail Damaged {}
  thin = Shortfall.of(reader.number(thin_kind)) else fail Damaged {}
  pivot = reader.bits(2)
  var turn: [TurnPart; 3] = [0; 3]
  for k in 0..3 { turn[k] = reader.bits(10) }
  Shape { middle, thin, pivot, turn }
}

spec fn amount_item(previous: Rounded, splat: Rounded, channel: Channel) -> Item {
  change = splat.amounts[Int(channel)] - expected_amount(previous, channel, splat.grade)
  difference_item(amount_kind(splat.grade, channel), change)
}

spec fn amounts_items(previous: Rounded, splat: Rounded) -> List<Item> {
  [
    amount_item(previous, splat, :size),
    amount_item(previous, splat, :opacity),
    amount_item(previous, splat, :brightness),
    amount_item(previous, splat, :orange),
    amount_item(previous, splat, :green),
  ]
}

fn write_amounts(edit writer: Writer, previous: Rounded, splat: Rounded) {
  claim writer.written.list == old writer.written.list + amounts_items(previous, splat)

  for channel in Channel.all {
    change = splat.amounts[Int(channel)] - expected_amount(previous, channel, splat.grade)
    writer.difference(amount_kind(splat.grade, channel), change)
  }
}

fn read_amounts(edit reader: Reader, previous: Rounded, grade: Grade) -> [Amount; 5] {
  claim every splat: Rounded {
    every later: Items {
      if splat.grade == grade and is_next(old reader, amounts_items(previous, splat), later) {
        succeeds and result == splat.amounts and reader.holds(later.list)
      }
    }
  }

  var amounts: [Amount; 5] = [0; 5]
  for i, channel in Channel.all {
    invariant every splat: Rounded {
      every later: Items {
        if splat.grade == grade and is_next(old reader, amounts_items(previous, splat), later) {
          amounts[..i] == splat.amounts[..i]
            and reader.holds(amounts_items(previous, splat)[i..] + later.list)
        }
      }
    }

    prove Int(channel) == i
    prove every splat: Rounded {
      amounts_items(previous, splat)[i] == amount_item(previous, splat, channel)
    }

    change = reader.difference(amount_kind(grade, channel))
    amount = expected_amount(previous, channel, grade) + change
    prove every splat: Rounded {
      every later: Items {
        if splat.grade == grade and is_next(old reader, amounts_items(previous, splat), later) {
          amount == splat.amounts[i]
            and reader.holds(amounts_items(previous, splat)[i + 1..] + later.list)
        }
      }
    }

    amounts[Int(channel)] = Amount.of(amount) else fail Damaged {}
  }

  amounts
}

// A step back, as at the start of a shell, wraps around.
fn key_step(previous: Cell, cell: Cell) -> grid.Key {
  claim (previous.key_at(cell.level) + result) & key_mask(cell.level) == cell.key

  (cell.key - previous.key_at(cell.level)) & key_mask(cell.level)
}

spec fn cell_items(previous: Cell, likely_level: Likely, cell: Cell) -> List<Item> {
  [
    difference_item(shell_kind, cell.shell - previous.shell),
    difference_item(level_kind, cell.level - likely_level),
    :number(key_kind, key_step(previous, cell)),
  ]
}

fn write_cell(edit writer: Writer, previous: Cell, likely_level: Likely, cell: Cell) {
  claim writer.written.list == old writer.written.list + cell_items(previous, likely_level, cell)

  writer.difference(shell_kind, cell.shell - previous.shell)
  writer.difference(level_kind, cell.level - likely_level)
  writer.number(key_kind, key_step(previous, cell))
}

fn read_cell(edit reader: Reader, previous: Cell, likely_level: Likely) -> Cell {
  claim every cell: Cell {
    every later: Items {
      if is_next(old reader, cell_items(previous, likely_level, cell), later) {
        succeeds and result == cell and reader.holds(later.list)
      }
    }
  }

  shell = grid.Shell.of(previous.shell + reader.difference(shell_kind)) else fail Damaged {}
  level = grid.Level.of(likely_level + reader.difference(level_kind)) else fail Damaged {}
  key = (previous.key_at(level) + reader.number(key_kind)) & key_mask(level)
  Cell { shell, level, key }
}

spec fn source_items(grade: Grade, source: ShapeSource) -> List<Item> {
  match source {
    :shared(index) => [:number(source_kind(grade), index + 1)]
    :own(outline) => [Item.number(source_kind(grade), 0)] + shape_items(outline)
  }
}

fn write_source(edit writer: Writer, grade: Grade, source: ShapeSource) {
  claim writer.written.list == old writer.written.list + source_items(grade, source)

  match source {
    :shared(index) => writer.number(source_kind(grade), index + 1)
    :own(outline) => {
      writer.number(source_kind(grade), 0)
      write_shape(edit writer, outline)
    }
  }
}

fn read_source(edit reader: Reader, grade: Grade) -> ShapeSource {
  claim every source: ShapeSource {
    every later: Items {
      if is_next(old reader, source_items(grade, source), later) {
        succeeds and result == source and reader.holds(later.list)
      }
    }
  }

  choice = reader.number(source_kind(grade))
  if choice == 0 { return :own(read_shape(edit reader)) }
  :shared(Size.of(choice - 1) else fail Damaged {})
}

spec fn splat_items(previous: Rounded, splat: Rounded) -> List<Item> {
  [difference_item(grade_kind, splat.grade - previous.grade)]
    + amounts_items(previous, splat)
    + cell_items(previous.cell, expected_level(previous, splat), splat.cell)
    + source_items(splat.grade, splat.source)
}

fn write_splat(edit writer: Writer, previous: Rounded, splat: Rounded) {
  claim writer.written.list == old writer.written.list + splat_items(previous, splat)

  writer.difference(grade_kind, splat.grade - previous.grade)
  write_amounts(edit writer, previous, splat)
  write_cell(edit writer, previous.cell, expected_level(previous, splat), splat.cell)
  write_source(edit writer, splat.grade, splat.source)
}

fn read_splat(edit reader: Reader, previous: Rounded) -> Rounded {
  claim every wanted: Rounded {
    every later: Items {
      if is_next(old reader, splat_items(previous, wanted), later) {
        succeeds and result == wanted and reader.holds(later.list)
      }
    }
  }

  grade = Grade.of(previous.grade + reader.difference(grade_kind)) else fail Damaged {}
  prove every wanted: Rounded {
    every later: Items {
      if is_next(old reader, splat_items(previous, wanted), later) {
        grade == wanted.grade and is_next(reader, amounts_items(previous, wanted), Items {
          list: cell_items(previous.cell, expected_level(previous, wanted), wanted.cell)
            + source_items(grade, wanted.source)
            + later.list,
        })
      }
    }
  }

  var splat = Rounded { ..before_first, grade, amounts: read_amounts(edit reader, previous, grade) }
  likely_level = expected_level(previous, splat)
  prove every wanted: Rounded {
    every later: Items {
      if is_next(old reader, splat_items(previous, wanted), later) {
        splat.amounts == wanted.amounts
          and is_next(reader, cell_items(previous.cell, likely_level, wanted.cell), Items {
            list: source_items(grade, wanted.source) + later.list,
          })
      }
    }
  }

  splat.cell = read_cell(edit reader, previous.cell, likely_level)

  splat.source = read_source(edit reader, grade)
  splat
}

spec fn run_items(previous: Rounded, splats: [Rounded]) -> List<Item> {
  decreases splats.size

  first = splats.first() else return []
  splat_items(previous, first) + run_items(first, splats[1..])
}

// Returns the stream that has these splats.
pub spec fn splats_bytes(splats: [Rounded]) -> List<u8> {
  opaque

  coder.encoding([Item.number(count_kind, splats.size)] + run_items(before_first, splats))
}

pub fn encode_splats(splats: [Rounded]) -> List<u8> {
  claim never panics
  claim result == splats_bytes(splats)

  var writer = Writer(), previous = before_first
  writer.number(count_kind, splats.size)
  for i, splat in splats {
    invariant writer.written.list + run_items(previous, splats[i..])
      == [Item.number(count_kind, splats.size)] + run_items(before_first, splats)

    write_splat(edit writer, previous, splat)
    previous = splat
  }

  writer.finish()
}

// A splat that's like the last takes far less than a bit, so the bytes don't limit the count.
pub fn decode_splats(bytes: [u8]) -> List<Rounded> {
  claim if succeeds { result.size <= most_splats }
  claim every wanted: List<Rounded> {
    if wanted.size <= most_splats and bytes == splats_bytes(wanted) {
      succeeds and result == wanted
    }
  }

  var reader = Reader(bytes), previous = before_first
  var splats = List<Rounded>()
  count = reader.number(count_kind)
  if count > most_splats { fail Damaged {} }
  for i in 0..count {
    invariant every wanted: List<Rounded> {
      if bytes == splats_bytes(wanted) {
        count == wanted.size
          and splats == wanted[..i]
          and reader.holds(run_items(previous, wanted[i..]))
      }
    }

    prove every wanted: List<Rounded> {
      if bytes == splats_bytes(wanted) {
        is_next(reader, splat_items(previous, wanted[i]), Items {
          list: run_items(wanted[i], wanted[i + 1..]),
        })
      }
    }

    previous = read_splat(edit reader, previous)
    splats.push(previous)
  }

  if not reader.is_at_end() { fail Damaged {} }
  splats
}

// Returns the stream that has these shapes.
pub spec fn shapes_bytes(shapes: [Shape]) -> List<u8> {
  opaque

  coder.encoding([Item.number(count_kind, shapes.size)] + shapes.flat_map(shape_items))
}

pub fn encode_shapes(shapes: [Shape]) -> List<u8> {
  claim never panics
  claim result == shapes_bytes(shapes)

  var writer = Writer()
  writer.number(count_kind, shapes.size)
  for i, outline in shapes {
    invariant writer.written.list
      == [Item.number(count_kind, shapes.size)] + shapes[..i].flat_map(shape_items)

    write_shape(edit writer, outline)
  }

  writer.finish()
}

// Each shape takes at least four bytes, so a false count just runs into the end of them.
pub fn decode_shapes(bytes: [u8]) -> List<Shape> {
  claim every wanted: List<Shape> {
    if bytes == shapes_bytes(wanted) { succeeds and result == wanted }
  }

  var reader = Reader(bytes), shapes = List<Shape>()
  count = reader.number(count_kind)
  for i in 0..count {
    invariant every wanted: List<Shape> {
      if bytes == shapes_bytes(wanted) {
        count == wanted.size
          and shapes == wanted[..i]
          and reader.holds(wanted[i..].flat_map(shape_items))
      }
    }

    prove every wanted: List<Shape> {
      if bytes == shapes_bytes(wanted) {
        is_next(reader, shape_items(wanted[i]), Items {
          list: wanted[i + 1..].flat_map(shape_items),
        })
      }
    }

    shapes.push(read_shape(edit reader))
  }

  if not reader.is_at_end() { fail Damaged {} }
  shapes
}
