// Splats and viewpoints for other modules' tests.
import random
import vectors { Vec3, vec3 }
import extra/space { Quat }
import ./splat { Splat }
import ./tour { Point, Side, Viewpoint }

pub fn ball(position: Vec3<F32>, size: F32, color: Vec3<F32>, opacity: F32 = 0.9) -> Splat {
  Splat { position, size: vec3(size, size, size), rotation: Quat.identity(), color, opacity }
}

fn between(edit rng: random.Rng, low: F32, high: F32) -> F32 {
  low + (high - low) * F32(rng.float())
}

fn vector(edit rng: random.Rng, low: F32, high: F32) -> Vec3<F32> {
  vec3(between(edit rng, low, high), between(edit rng, low, high), between(edit rng, low, high))
}

// Returns splats of all shapes and colors, whose centers are from -1 to 1 on each axis.
pub fn cloud(count: Size, seed: Int) -> List<Splat> {
  var rng = random.new(seed)
  List.filled_by(count, _ => Splat {
    position: vector(edit rng, -1.0, 1.0),
    size: vector(edit rng, -5.0, -1.5).map(x => x.exp()),
    rotation: Quat.from_rotation_vector(vector(edit rng, -3.0, 3.0)),
    color: vector(edit rng, 0.0, 1.0),
    opacity: between(edit rng, 0.01, 0.99),
  })
}

// Expects all that README.md promises of a keepsake, in a room with this middle.
pub fn expect_faithful(original: Splat, kept: Splat, middle: Vec3<F32>) {
  expect distance_moved(original, kept) <= allowed_move(original, middle)
  expect (kept.color - original.color.map(part => min(part, 4.0))).max_abs_component() < 1.0 / 255.0
  expect kept.opacity.is_near(original.opacity, 1.0 / 255.0)
  longest = original.size.max_abs_component().clamp(F32(1).ldexp(-28), F32(1).ldexp(28))
  expect kept.size.max_abs_component().is_near(longest, 0.02 * longest)
}

pub fn distance_moved(original: Splat, kept: Splat) -> F64 {
  (kept.position.to_f64() - original.position.to_f64()).max_abs_component()
}

pub fn allowed_move(original: Splat, middle: Vec3<F32>) -> F64 {
  width = F64([original.size.x, original.size.y, original.size.z].sorted_by(x => x)[1])
  distance = (original.position.to_f64() - middle.to_f64()).max_abs_component()
  1.000001 * max(max(width / 256.0, distance / 65_536.0), F64(1).ldexp(-43))
}

// Returns how far apart two splats' extents are, as a fraction of the first one's longest axis. It
// compares how far they reach in many directions, so it doesn't matter how their axes are numbered.
pub fn outline_error(a: Splat, b: Splat) -> F32 {
  var rng = random.new(0), worst: F32 = 0.0
  for _ in 0..20 {
    direction = vector(edit rng, -1.0, 1.0).normalize_or_zero()
    reaches = [a, b].map(one => one.axes().transpose().apply(direction).length())
    worst = max(worst, (reaches[0] - reaches[1]).abs())
  }

  worst / a.size.max_abs_component()
}

// Returns the six looks of someone who faces along -z with y up, typed as viewpoints.
pub fn looks_north(from: Point, side: Side) -> List<Viewpoint> {
  (x, y, z) = (from[0], from[1], from[2])
  ahead = Viewpoint { from, toward: [x, y, z - 1.0], degrees: 90.0, width: side, height: side }
  [
    ahead,
    Viewpoint { ..ahead, toward: [x + 1.0, y, z] },
    Viewpoint { ..ahead, toward: [x, y, z + 1.0] },
    Viewpoint { ..ahead, toward: [x - 1.0, y, z] },
    Viewpoint { ..ahead, toward: [x, y + 1.0, z], up: [0.0, 0.0, 1.0] },
    Viewpoint { ..ahead, toward: [x, y - 1.0, z], up: [0.0, 0.0, -1.0] },
  ]
}
