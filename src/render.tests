import random
import vectors { Vec3, vec3 }
import extra/space { Quat }
import ./fixtures { ball, cloud }
import ./tour { Viewpoint }

const red: Vec3<F32> = vec3(1.0, 0.0, 0.0)
const blue: Vec3<F32> = vec3(0.0, 0.0, 1.0)

// It stands at z = 2 and looks along -z. Its focal length is half of its width.
fn viewer(width: Int, height: Int) -> Camera {
  Camera(Viewpoint { from: [0.0, 0.0, 2.0], toward: [0.0, 0.0, 0.0], degrees: 90.0, width, height })
}

fn Picture.at(self, x: Int, y: Int) -> [u8] { @bytes[3 * (y * @width + x)..][..3] }

// Returns how much each splat gives to one pixel of `viewer`. It has no tiles, bounds or early
// exit, and shares no code with the camera.
fn plain_shares(splats: [Splat], width: Int, height: Int, x: Int, y: Int) -> List<F64> {
  focal = F64(width) / 2.0
  var shares = List.filled(splats.size, 0.0), light = 1.0
  for i in List.filled_by(splats.size, i => i).sorted_by(i => 2.0 - splats[i].position.z) {
    splat = splats[i]
    center = splat.position.to_f64()
    depth = 2.0 - center.z
    (limit_x, limit_y) = (1.3, 1.3 * F64(height) / F64(width))
    var a = 0.3, b = 0.0, c = 0.3
    for axis in [splat.axes().x, splat.axes().y, splat.axes().z] {
      u = focal / depth * (axis.x + axis.z * (center.x / depth).clamp(-limit_x, limit_x))
      v = -focal / depth * (axis.y + axis.z * (center.y / depth).clamp(-limit_y, limit_y))
      (a, b, c) = (a + u * u, b + u * v, c + v * v)
    }

    dx = F64(x) + 0.5 - F64(width) / 2.0 - focal * center.x / depth
    dy = F64(y) + 0.5 - F64(height) / 2.0 + focal * center.y / depth
    power = (c * dx * dx - 2.0 * b * dx * dy + a * dy * dy) / (a * c - b * b) / 2.0
    alpha = min(splat.opacity * (-power).exp(), 0.99)
    if alpha < 1.0 / 255.0 { continue }
    shares[i] = light * alpha
    light -= shares[i]
  }

  shares
}

fn plain_color(splats: [Splat], shares: [F64]) -> Vec3<F64> {
  var color = vec3(0.0, 0.0, 0.0)
  for i, share in shares { color += splats[i].color.to_f64() * share }
  color
}

type SmallSide = Int where 1 <= it <= 36
type Few = Int where 0 <= it <= 24

fn expect_plain_picture(splats: [Splat], width: Int, height: Int) {
  picture = draw(viewer(width, height), splats)
  for y in 0..height {
    for x in 0..width {
      color = plain_color(splats, plain_shares(splats, width, height, x, y))

      // Half a level is for rounding, and one is for a splat on the edge of being too faint.
      for k, byte in picture.at(x, y) {
        expect (F64(byte) - 255.0 * color.component(k)).abs() < 1.6
      }
    }
  }
}

test "matches a plain renderer" (width: SmallSide, height: SmallSide, count: Few, seed: Int) {
  expect_plain_picture(cloud(count, seed), width, height)
}

test "the nearer splat is in front, whichever is listed first" {
  near = ball(vec3(0.0, 0.0, 1.0), 0.1, red, opacity: 0.6)
  far = ball(vec3(0.0, 0.0, 0.0), 0.1, blue, opacity: 0.5)
  expect draw(viewer(33, 33), each([near, far], [far, near])).at(16, 16) == [153, 0, 51]
}

test "a splat that's up and to the right is drawn there" {
  picture = draw(viewer(40, 40), [ball(vec3(1.05, 0.55, 0.0), 0.01, red, opacity: 0.8)])
  expect picture.at(30, 14) == [204, 0, 0] and picture.at(9, 14) == [0, 0, 0]
}

test "nothing is drawn of what's behind the viewer, or too vast to compute" {
  splats = [
    ball(vec3(0.0, 0.0, 2.5), 1.0, red),
    ball(vec3(3e38, 0.0, 0.0), 1.0, red),
    ball(vec3(0.0, 0.0, 0.0), 1e30, red),
  ]

  expect draw(viewer(20, 20), splats).bytes.all(byte => byte == 0)
}

// Returns a thin red splat that lies across the middle of the view, with its center to one side.
fn needle(angle: F32, away: F32, length: F32, girth: F32) -> Splat {
  Splat {
    ..ball(vec3(angle.cos(), angle.sin(), 0.0) * away, girth, red),
    size: vec3(length, girth, girth),
    rotation: Quat.from_rotation_vector(vec3(0.0, 0.0, angle)),
  }
}

test "a needle whose center is 5,000 pixels away is drawn as an even line" {
  picture = draw(viewer(20, 20), [needle(F32(45).to_radians(), 1000.0, 1000.0, 1e-6)])

  // One deviation from its center, it's 0.9 × exp(-0.5) of 255.
  for x in 0..20 { expect (Int(picture.at(x, 19 - x)[0]) - 139).abs() <= 1 }
}

// The longest reach some 5,000 pixels from their centers.
test "needles of any length, width and direction match a plain renderer" (seed: Int) {
  var rng = random.new(seed)
  splats = List.filled_by(3, _ => {
    (length, girth) = (F32(300).pow(F32(rng.float())), F32(1e-6).pow(F32(rng.float())))
    needle(F32(7.0 * rng.float()), length * F32(2.0 * rng.float()), length, girth)
  })

  expect_plain_picture(splats, 36, 20)
}

test "a tile doesn't stop while one of its pixels is still clear" {
  cover = List.filled(200, ball(vec3(-1.0, 0.0, 1.0), 0.2, red))
  picture = draw(viewer(16, 16), cover + [ball(vec3(1.875, -0.125, 0.0), 0.01, blue, opacity: 0.8)])
  expect picture.at(15, 8) == [0, 0, 204]
}

test "falloff is close to exp" {
  for i in 0..2000 {
    expect falloff(F32(i) / 200.0).is_near((F32(-i) / 200.0).exp(), 4e-4)
  }
}

test "measuring matches a plain renderer" (
  width: SmallSide,
  height: SmallSide,
  count: Few,
  seed: Int,
) {
  splats = cloud(count, seed)
  var weights = List.filled(count, 0.0), contrasts = List.filled(count, 0.0)
  for y in 0..height {
    for x in 0..width {
      shares = plain_shares(splats, width, height, x, y)
      color = plain_color(splats, shares)
      for i, share in shares {
        weights[i] += share
        contrasts[i] += share * (splats[i].color.to_f64() - color).length_squared()
      }
    }
  }

  // The fixed part allows for a few pixels on the edge of being too faint.
  for i, sight in measure([viewer(width, height)], splats) {
    expect F64(sight.weight).is_near(weights[i], 0.02 + 0.005 * weights[i])
    expect F64(sight.contrast).is_near(contrasts[i], 0.02 + 0.005 * contrasts[i])
  }
}

test "a hidden splat isn't seen, and two viewpoints add up" {
  wall = List.filled(40, ball(vec3(0.0, 0.0, 1.0), 9.0, red))
  splats = wall + [ball(vec3(0.0, 0.0, 0.0), 0.3, blue)]
  once = measure([viewer(16, 16)], splats)
  expect once[0].weight > 200.0 and once[40].weight == 0.0
  expect measure([viewer(16, 16), viewer(16, 16)], splats)[0].weight == 2.0 * once[0].weight
}
