// Rounds positions to cells, and puts the cells in spatial (Morton) order.
//
// Captures have stray splats far outside the room, so one grid over all of them would be too
// coarse. Instead there are nested cubes around an origin, called shells, each 8 times as wide as
// the last. A position belongs to the smallest shell that holds it. Each shell has 2^19 cells along
// a side at level 0, and half as many at each level after that.
part proofs/grid

import vectors { Vec3, vec3 }

const axis_bits = 19
pub const key_bits = 3 * axis_bits

pub type Shell = Int where 0 <= it <= 52  // The last holds any difference between two F32s.
pub type Level = Int where 0 <= it <= axis_bits

// a cell's three coordinates, with their bits interleaved
pub type Key = Int where 0 <= it < 1 << key_bits

pub data Cell { shell: Shell, level: Level, key: Key } where key < 1 << (key_bits - 3 * level)

// Moves bit k to bit 3k.
fn spread(coordinate: u64) -> u64 {
  claim if coordinate < 1 << axis_bits { gather(result) == coordinate } by bits

  var x = coordinate & 0x1f_ffff
  x = (x | (x <<% 32)) & 0x001f_0000_0000_ffff
  x = (x | (x <<% 16)) & 0x001f_0000_ff00_00ff
  x = (x | (x <<% 8)) & 0x100f_00f0_0f00_f00f
  x = (x | (x <<% 4)) & 0x10c3_0c30_c30c_30c3
  (x | (x <<% 2)) & 0x1249_2492_4924_9249
}

fn gather(key: u64) -> u64 {
  var x = key & 0x1249_2492_4924_9249
  x = (x | (x >> 2)) & 0x10c3_0c30_c30c_30c3
  x = (x | (x >> 4)) & 0x100f_00f0_0f00_f00f
  x = (x | (x >> 8)) & 0x001f_0000_ff00_00ff
  x = (x | (x >> 16)) & 0x001f_0000_0000_ffff
  (x | (x >> 32)) & 0x1f_ffff
}

// Returns the base 2 logarithm of the width of a shell's cells at level 0.
fn finest_exponent(shell: Shell) -> Int { 3 * shell - 23 - axis_bits }

type Exponent = Int where -200 <= it <= 200

inline fn power_of_two(exponent: Exponent) -> F64 { F64.from_bits(u64((1023 + exponent) << 52)) }

// Returns the base 2 logarithm, rounded down.
inline fn exponent_of(x: F64) -> Int {
  claim if 1e-50 <= x <= 1e50 {
    -190 <= result <= 190 and power_of_two(result) <= x < power_of_two(result + 1)
  }

  Int(x.bits() >> 52) - 1023
}

// Returns the width of a shell's cells at level 0.
inline fn finest_width(shell: Shell) -> F64 { power_of_two(finest_exponent(shell)) }

// Returns the smallest shell that reaches this far from the origin.
inline fn shell_for(reach: F64) -> Shell {
  claim if 0.0 <= reach <= 7e38 {
    reach < 262_144.0 * finest_width(result)
      and (result == 0 or 32_768.0 * finest_width(result) <= reach)
  }

  exponent = exponent_of(max(reach, 1e-9))
  shell: Shell = max(exponent + 27, 0) / 3
  proof if 0.0 <= reach <= 7e38 {
    widths_are_powers(shell, 18)
    widths_are_powers(shell, 15)
  }

  shell
}

type Coordinate = Int where 0 <= it < 1 << axis_bits

// The offset is in this cell of level 0, along one axis.
spec fn is_coordinate(coordinate: Coordinate, offset: F64, shell: Shell) -> Bool {
  (F64(coordinate) - 262_143.5 - offset / finest_width(shell)).abs() <= 0.500_000_01
}

// Returns how many cells of level 0 come before this offset from the origin, along one axis.
inline fn coordinate_of(offset: F64, shell: Shell) -> Coordinate {
  claim if offset.abs() < 262_144.0 * finest_width(shell) { is_coordinate(result, offset, shell) }

  cells = offset / finest_width(shell)
  (cells.floor().to_int() else panic("positions are finite")) + (1 << (axis_bits - 1))
}

// Returns one of a key's coordinates.
inline fn along(key: Key, axis: vectors.Axis) -> Coordinate { Int(gather(u64(key) >> axis)) }

fn interleave(x: Coordinate, y: Coordinate, z: Coordinate) -> Key {
  claim along(result, 0) == x and along(result, 1) == y and along(result, 2) == z by bits

  Int(spread(u64(x)) | (spread(u64(y)) << 1) | (spread(u64(z)) << 2))
}

// Returns the position's cell at level 0.
pub fn locate(origin: Vec3<F32>, position: Vec3<F32>) -> Cell {
  claim result.level == 0
  claim if origin.is_finite() and position.is_finite() { result.has(origin, position) }

  proof distance_is_most(origin, position)
  offset = position.to_f64() - origin.to_f64()
  shell = shell_for(offset.max_abs_component())
  key = interleave(
    coordinate_of(offset.x, shell),
    coordinate_of(offset.y, shell),
    coordinate_of(offset.z, shell),
  )
  Cell { shell, level: 0, key }
}

// Returns the largest cell around this one that's at most `width` wide, or this one if it's wider.
pub fn Cell.widened(self, width: F32) -> Cell {
  claim result.shell == @shell and @level <= result.level
  claim result.key == @key >> (3 * (result.level - @level))
  claim result.level == @level or F64(1 << result.level) * finest_width(@shell) <= F64(width)

  if not (width > 0.0) { return self }
  exponent = exponent_of(F64(min(width, F32.max_value())))
  level = (exponent - finest_exponent(@shell)).clamp(@level, axis_bits)
  proof { widths_are_powers(@shell, level) }

  Cell { shell: @shell, level, key: @key >> (3 * (level - @level)) }
}

// Returns the key of the cell at another level that has this cell's lowest corner.
pub fn Cell.key_at(self, level: Level) -> Key { (@key << (3 * @level)) >> (3 * level) }

// Cells that are sorted by this are in spatial order.
pub fn Cell.rank(self) -> Int { (@shell << key_bits) | @key_at(0) }

// Returns the middle of a cell along one axis, where `coordinate` counts cells of its own level.
inline fn middle_along(origin: F32, coordinate: Coordinate, shell: Shell, level: Level) -> F32 {
  cells = (F64(coordinate) + 0.5) * F64(1 << level) - F64(1 << (axis_bits - 1))
  to_position(F64(origin) + cells * finest_width(shell))
}

inline fn to_position(exact: F64) -> F32 {
  // A cell that's just as wide as the gap between two F32s has its center halfway between them.
  // Only the lower one is in the cell, so a tie has to round down.
  lowered = exact - exact.abs() * 4e-16

  // The outermost cells reach beyond what an F32 can hold.
  limit = F64(F32.max_value())
  F32(lowered.clamp(-limit, limit))
}

pub fn Cell.center(self, origin: Vec3<F32>) -> Vec3<F32> {
  vec3(
    middle_along(origin.x, along(@key, 0), @shell, @level),
    middle_along(origin.y, along(@key, 1), @shell, @level),
    middle_along(origin.z, along(@key, 2), @shell, @level),
  )
}

spec fn most_move(width: F64, distance: F64) -> F64 {
  1.000_001 * max(max(width / 2.0, distance / 65_536.0), 1.15e-13)
}

// It has moved by at most `most`, apart from the rounding of an F32.
pub spec fn is_within(moved: F32, position: F32, most: F64) -> Bool {
  opaque

  (F64(moved) - F64(position)).abs() <= most + 1e-7 * F64(position).abs()
}

// A position moves along each axis by at most half of the width that was asked for, or by 1/65,536
// of its distance from the origin, or by half of the very finest cell, whichever is most.
pub spec fn is_near(moved: Vec3<F32>, position: Vec3<F32>, origin: Vec3<F32>, width: F64) -> Bool {
  distance = (position.to_f64() - origin.to_f64()).max_abs_component()
  most = most_move(width, distance)
  is_within(moved.x, position.x, most)
    and is_within(moved.y, position.y, most)
    and is_within(moved.z, position.z, most)
}

// Returns the position's largest cell that's at most `width` wide, or else its finest.
pub fn cell_for(origin: Vec3<F32>, position: Vec3<F32>, width: F32) -> Cell {
  claim if origin.is_finite() and position.is_finite() and 0.0 <= width <= F32.max_value() {
    is_near(result.center(origin), position, origin, F64(width))
  }

  finest = locate(origin, position)
  cell = finest.widened(width)
  proof if origin.is_finite() and position.is_finite() and 0.0 <= width <= F32.max_value() {
    center_is_near(origin, position, width, finest, cell)
  }

  cell
}

// It's the cell of level 0 that has the position, in the position's own shell.
spec fn Cell.has(self, origin: Vec3<F32>, position: Vec3<F32>) -> Bool {
  offset = position.to_f64() - origin.to_f64()
  distance = offset.max_abs_component()
  distance < 262_144.0 * finest_width(@shell)
    and (@shell == 0 or 32_768.0 * finest_width(@shell) <= distance)
    and is_coordinate(along(@key, 0), offset.x, @shell)
    and is_coordinate(along(@key, 1), offset.y, @shell)
    and is_coordinate(along(@key, 2), offset.z, @shell)
}
