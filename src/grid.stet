// Rounds positions to cells, and puts the cells in spatial (Morton) order.
//
// Captures have stray splats far outside the room, so one grid over all of them would be too
// coarse. Instead there are nested cubes around an origin, called shells, each 8 times as wide as
// the last. A position belongs to the smallest shell that holds it. Each shell has 2^19 cells along
// a side at level 0, and half as many at each level after that.
import vectors { Vec3, vec3 }

const axis_bits = 19
pub const key_bits = 3 * axis_bits

pub type Shell = Int where 0 <= it <= 52  // The last holds any difference between two F32s.
pub type Level = Int where 0 <= it <= axis_bits

// a cell's three coordinates, with their bits interleaved
pub type Key = Int where 0 <= it < 1 << key_bits

pub data Cell { shell: Shell, level: Level, key: Key } where key < 1 << (key_bits - 3 * level)

// Moves bit k to bit 3k.
fn spread(coordinate: u64) -> u64 {
  claim if coordinate < 1 << axis_bits { gather(result) == coordinate } by bits

  var x = coordinate & 0x1f_ffff
  x = (x | (x <<% 32)) & 0x001f_0000_0000_ffff
  x = (x | (x <<% 16)) & 0x001f_0000_ff00_00ff
  x = (x | (x <<% 8)) & 0x100f_00f0_0f00_f00f
  x = (x | (x <<% 4)) & 0x10c3_0c30_c30c_30c3
  (x | (x <<% 2)) & 0x1249_2492_4924_9249
}

fn gather(key: u64) -> u64 {
  var x = key & 0x1249_2492_4924_9249
  x = (x | (x >> 2)) & 0x10c3_0c30_c30c_30c3
  x = (x | (x >> 4)) & 0x100f_00f0_0f00_f00f
  x = (x | (x >> 8)) & 0x001f_0000_ff00_00ff
  x = (x | (x >> 16)) & 0x001f_0000_0000_ffff
  (x | (x >> 32)) & 0x1f_ffff
}

// Returns the base 2 logarithm of the width of a shell's cells at level 0.
fn finest_exponent(shell: Shell) -> Int { 3 * shell - 23 - axis_bits }

// Returns the position's cell at level 0.
pub fn locate(origin: Vec3<F32>, position: Vec3<F32>) -> Cell {
  offset = position.to_f64() - origin.to_f64()
  (_, exponent) = max(offset.max_abs_component(), 1e-9).frexp()
  shell: Shell = max(exponent + 26, 0) / 3
  cells = offset * F64(1).ldexp(-finest_exponent(shell))
  var key = u64(0)
  for axis in 0..3 {
    from_middle = cells.component(axis).floor().to_int() else panic("positions are finite")
    key |= spread(u64(from_middle + (1 << (axis_bits - 1)))) << axis
  }

  Cell { shell, level: 0, key: Int(key) }
}

// Returns the largest cell around this one that's at most `width` wide, or this one if it's wider.
pub fn Cell.widened(self, width: F32) -> Cell {
  if not (width > 0.0) { return self }
  (_, exponent) = F64(min(width, F32.max_value())).frexp()
  level = (exponent - 1 - finest_exponent(@shell)).clamp(@level, axis_bits)
  Cell { shell: @shell, level, key: @key >> (3 * (level - @level)) }
}

// Returns the key of the cell at another level that has this cell's lowest corner.
pub fn Cell.key_at(self, level: Level) -> Key { (@key << (3 * @level)) >> (3 * level) }

// Cells that are sorted by this are in spatial order.
pub fn Cell.rank(self) -> Int { (@shell << key_bits) | @key_at(0) }

pub fn Cell.center(self, origin: Vec3<F32>) -> Vec3<F32> {
  key = u64(@key)
  corner = vec3(F64(gather(key)), F64(gather(key >> 1)), F64(gather(key >> 2)))
  cells = corner.map(x => (x + 0.5) * F64(1 << @level) - F64(1 << (axis_bits - 1)))
  exact = origin.to_f64() + cells * F64(1).ldexp(finest_exponent(@shell))

  // A cell that's just as wide as the gap between two F32s has its center halfway between them.
  // Only the lower one is in the cell, so a tie has to round down.
  lowered = exact.map(x => x - x.abs() * 4e-16)

  // The outermost cells reach beyond what an F32 can hold.
  limit = F64(F32.max_value())
  lowered.map(x => x.clamp(-limit, limit)).to_f32()
}
