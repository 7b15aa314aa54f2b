// A splat's rounded size and shape. A size is the length of its longest axis, and a shape is the
// rest: how its other two axes compare with that one, and which way it's turned.
part proofs/shape

import vectors { Vec3, vec3 }
import extra/space { Mat3, Quat }
import ./splat { Splat }

pub const steps_per_doubling = 32
pub const largest_length = 1791
pub const unit_length = 896  // the code of the length 1
const turn_steps = 511

// A code for a length from 2^-28 to nearly 2^28. There's no code for zero.
pub type Length = Int where 0 <= it <= largest_length

// How many steps shorter than the longest axis another one is.
pub type Shortfall = Int where 0 <= it <= unit_length

// A rotation is a quaternion that's divided by its largest part, whose position is `pivot`. `turn`
// has the other three, from -1 to 1.
pub data Shape { middle: Shortfall, thin: Shortfall, pivot: Pivot, turn: [TurnPart; 3] }
pub type Pivot = Int where 0 <= it <= 3
pub type TurnPart = Int where 0 <= it < 1024

// Returns the nearest code. Codes are spaced like floats with five bits after the point.
pub fn round_length(length: F32) -> Length {
  steps = (Int(length.abs().bits()) + (1 << 17)) >> 18
  (steps - (127 * steps_per_doubling - unit_length)).clamp(0, largest_length)
}

// The code's length is within 2% of this one, or of the nearest that's from 2^-28 to 2^28.
pub spec fn is_near_length(kept: F32, length: F32) -> Bool {
  wanted = F64(length).clamp(1.0 / 268_435_456.0, 268_435_456.0)
  0.98 * wanted <= F64(kept) <= 1.02 * wanted
}

pub proof fn length_stays_near(length: F32) {
  require length >= 0.0
  claim is_near_length(length_of(round_length(length)), length)

  code = round_length(length)
  code_is_near(code)
  prove if code > 0 {
    least_length(code).bits() <= length.abs().bits() and least_length(code) <= length
  }

  prove if code < largest_length {
    length.abs().bits() <= least_length(code + 1).bits() and length <= least_length(code + 1)
  }

  if code == 0 {
    prove length_of(code) == 1.0 / 268_435_456.0 and length <= 3.784e-9
  } else if code == largest_length {
    prove length_of(code) == 264_241_152.0 and length >= 262_000_000.0
  } else {
    prove F64(length).clamp(1.0 / 268_435_456.0, 268_435_456.0) == F64(length) by {
      prove least_length(1).bits() <= least_length(code).bits()
    }

    prove F64(length_of(code)) <= 1.02 * F64(length)
    prove F64(length_of(code)) >= 0.98 * F64(length)
  }
}

pub fn length_of(code: Length) -> F32 {
  claim 1e-9 <= result <= 3e8
  claim if code <= unit_length { result <= 1.0 }

  whole = (steps_per_doubling + code % steps_per_doubling) << (code / steps_per_doubling)
  F32(whole) / 8_589_934_592.0  // 2^33
}

fn shortfall(length: F32, longest: F32) -> Shortfall {
  if length >= longest { 0 } else { unit_length - round_length(length / longest) }
}

// `lengths` go with the columns of `directions`, which have to be unit vectors at right angles.
pub fn Shape.of_axes(lengths: Vec3<F32>, directions: Mat3<F32>) -> Shape {
  var axes = [(lengths.x, directions.x), (lengths.y, directions.y), (lengths.z, directions.z)]
  for (i, j) in [(0, 1), (1, 2), (0, 1)] {
    if axes[i].0 < axes[j].0 { axes.swap(i, j) }
  }

  [(longest, x), (middle, y), (thinnest, _)] = axes
  rotation = Quat.from_mat3(Mat3 { x, y, z: x.cross(y) }) else panic("the axes are at right angles")
  parts = rotation.parts
  pivot: Pivot = parts.find_max_by(part => part.abs()) else panic("there are four parts")
  var turn: [TurnPart; 3] = [0; 3]
  for k in 0..3 {
    ratio = parts[(pivot + 1 + k) % 4] / parts[pivot]
    turn[k] = turn_steps + (ratio * turn_steps).round().to_int_clamped(-turn_steps, turn_steps)
  }

  Shape { middle: shortfall(middle, longest), thin: shortfall(thinnest, longest), pivot, turn }
}

pub fn Shape.of(splat: Splat) -> Shape { Shape.of_axes(splat.size, Mat3.from_quat(splat.rotation)) }

// Returns the lengths of the three axes, given the longest.
pub fn Shape.lengths(self, size: Length) -> Vec3<F32> {
  claim identical(result.x, length_of(size)) and result.y <= result.x and result.z <= result.x

  longest = length_of(size)
  vec3(
    longest,
    longest * length_of(unit_length - @middle),
    longest * length_of(unit_length - @thin),
  )
}

pub fn Shape.rotation(self) -> Quat<F32> {
  var parts = [F32(1); 4], square: F32 = 1.0
  for k, step in @turn {
    ratio = F32(step - turn_steps) / turn_steps
    parts[(@pivot + 1 + k) % 4] = ratio
    square += ratio * ratio
  }

  for edit part in parts { part /= square.sqrt() }
  Quat { parts }
}
