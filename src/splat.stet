// One translucent, oriented blob: a 3D Gaussian with a color.
import vectors { Vec3 }
import extra/space { Mat3, Quat }

pub data Splat {
  position: Vec3<F32>,
  size: Vec3<F32>,  // the standard deviation along each of its own axes
  rotation: Quat<F32>,
  color: Vec3<F32>,  // red, green and blue, where 1 is a screen's brightest
  opacity: F32,      // at its center, from 0 to 1
}

// Its sizes are positive and finite, and its opacity is strictly between 0 and 1.
pub spec fn Splat.is_valid(self) -> Bool {
  0.0 < @size.x < 1e9 and 0.0 < @size.y < 1e9 and 0.0 < @size.z < 1e9 and 0.0 < @opacity < 1.0
}

// It's one that a capture can have, which may be flat, clear or solid.
pub spec fn Splat.is_captured(self) -> Bool {
  @position.is_finite()
    and @size.is_finite()
    and @size.x >= 0.0
    and @size.y >= 0.0
    and @size.z >= 0.0
    and @color.x >= 0.0
    and @color.y >= 0.0
    and @color.z >= 0.0
    and 0.0 <= @opacity <= 1.0
}

// Returns a matrix whose columns are the splat's axes, each as long as its size that way.
pub fn Splat.axes(self) -> Mat3<F32> {
  turn = Mat3.from_quat(@rotation)
  Mat3 { x: turn.x * @size.x, y: turn.y * @size.y, z: turn.z * @size.z }
}

// Returns the second longest of its sizes, which is how wide it looks from most sides.
pub fn Splat.girth(self) -> F32 {
  claim if @is_captured() {
    [@size.x, @size.y, @size.z].count(size => size >= result) >= 2
      and [@size.x, @size.y, @size.z].count(size => size <= result) >= 2
  }

  max(min(@size.x, @size.y), min(max(@size.x, @size.y), @size.z))
}
