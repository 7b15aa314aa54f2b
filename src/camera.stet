// Turns a splat in the room into an ellipse on a picture, as common splat viewers do.
import vectors { Vec3 }
import extra/space { Mat3 }
import ./splat { Splat }
import ./tour { Side, Viewpoint }

const nearest_depth: F32 = 0.05
pub const blur: F32 = 0.3  // a variance in square pixels, which keeps tiny splats from flickering
pub const faintest: F32 = 1.0 / 255.0  // Anything less opaque isn't drawn.

pub type Camera {
  pub readonly position: Vec3<F32>,
  turn: Mat3<F32>,
  pub readonly focal_length: F32,  // in pixels
  pub readonly width: Side,
  pub readonly height: Side,
}

// A splat on a picture. At an offset of (dx, dy) from its center, its opacity has fallen by a
// factor of exp(xx·(dx - lean·dy)² + yy·dy²). Multiplied out, that would have large terms that
// cancel along a thin splat, and an F32 would lose what's left.
pub data Sprite {
  source: u32,  // the splat's index
  x: F32,
  y: F32,
  lean: F32,
  xx: F32,
  yy: F32,
  depth: F32,
  opacity: F32,
  color: Vec3<F32>,

  // The pixels that it may touch. `right` and `bottom` are just past the last of them.
  left: u16,
  right: u16,
  top: u16,
  bottom: u16,
}

pub fn Camera.new(view: Viewpoint) -> Camera {
  claim never panics

  Camera {
    position: tour.vector(view.from),
    turn: tour.facing(view.from, view.toward, view.up) else panic("a viewpoint faces somewhere"),
    focal_length: F32(view.width) / 2.0 / (view.degrees.to_radians() / 2.0).tan(),
    width: view.width,
    height: view.height,
  }
}

// Returns a square camera that's 90 degrees wide. It's aimed from zero and then moved, since far
// from zero a point just ahead of it would be rounded off course.
pub fn Camera.square(
  position: Vec3<F32>,
  forward: Vec3<F32>,
  top: Vec3<F32>,
  side: Side,
) -> Camera {
  view = Viewpoint {
    from: [0.0, 0.0, 0.0],
    toward: [forward.x, forward.y, forward.z],
    up: [top.x, top.y, top.z],
    degrees: 90.0,
    width: side,
    height: side,
  }

  Camera { ..Camera(view), position }
}

// Returns the range of the pixels whose centers are within `reach` of `center`.
fn pixels_near(center: F32, reach: F32, count: Side) -> (u16, u16) {
  first = (center - reach - 0.5).ceil().to_int_clamped(0, count)
  end = (center + reach + 0.5).floor().to_int_clamped(0, count)
  (u16(first), u16(end))
}

// Returns none if the splat touches no pixel.
pub inline fn Camera.project(self, splat: Splat, source: u32) -> Sprite? {
  seen = @turn.apply(splat.position - @position)
  if not (seen.z > nearest_depth and splat.opacity >= faintest) { return none }
  zoom = @focal_length / seen.z
  x = seen.x * zoom + F32(@width) / 2.0
  y = seen.y * zoom + F32(@height) / 2.0

  // The projection is treated as linear around the center, which would stretch a splat that's far
  // to one side over the whole picture, so its slope is limited.
  limit_x = 0.65 * F32(@width) / @focal_length
  limit_y = 0.65 * F32(@height) / @focal_length
  slope_x = (seen.x / seen.z).clamp(-limit_x, limit_x)
  slope_y = (seen.y / seen.z).clamp(-limit_y, limit_y)
  axes = @turn.times(splat.axes()).transpose()
  across = (axes.x - axes.z * slope_x) * zoom
  down = (axes.y - axes.z * slope_y) * zoom
  variance_x = across.length_squared() + blur
  variance_y = down.length_squared() + blur

  // Unlike the usual formula, this can't cancel to zero for a long, thin splat.
  determinant = across.cross(down).length_squared() + blur * (variance_x + variance_y - blur)
  if not (determinant.is_finite() and x.is_finite() and y.is_finite()) { return none }

  deviations = (2.0 * (splat.opacity / faintest).ln()).sqrt()
  (left, right) = pixels_near(x, deviations * variance_x.sqrt(), @width)
  (top, bottom) = pixels_near(y, deviations * variance_y.sqrt(), @height)
  if left >= right or top >= bottom { return none }
  Sprite {
    source,
    x,
    y,
    lean: across.dot(down) / variance_y,
    xx: 0.5 * variance_y / determinant,
    yy: 0.5 / variance_y,
    depth: seen.z,
    opacity: splat.opacity,
    color: splat.color,
    left,
    right,
    top,
    bottom,
  }
}
