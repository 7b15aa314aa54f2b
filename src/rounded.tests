import ./fixtures { ball, cloud, expect_faithful, outline_error }

const origin: Vec3<F32> = vec3(0.1, 0.2, 0.3)

fn finely_restored(splat: Splat) -> Splat {
  round_finely(splat, origin).restore(origin, Shape.of(splat))
}

fn expect_kept(splat: Splat, middle: Vec3<F32>) {
  expect_faithful(splat, round_finely(splat, middle).restore(middle, Shape.of(splat)), middle)
}

test "fine rounding is too small to see" (seed: Int) {
  splat = cloud(1, seed)[0]
  expect_kept(splat, origin)
  expect outline_error(splat, finely_restored(splat)) < 0.035
}

// An outline's error is measured against the longest axis, so it can't show these.
test "a thin keepsake keeps its two shorter axes, and the way that it points" (seed: Int) {
  plain = cloud(1, seed)[0]
  [thin, wide, long] = [plain.size.x, plain.size.y, plain.size.z]
      .sorted_by(x => x)
      .map(length => length.powi(5))
    else panic("there are three")
  splat = Splat { ..plain, size: vec3(1.0, wide / long, thin / long) * 0.3 }
  kept = finely_restored(splat)
  expect (kept.size.y / splat.size.y).is_near(1.0, 0.035)
  expect (kept.size.z / splat.size.z).is_near(1.0, 0.035)
  turned = kept.axes().x.normalize_or_zero().cross(splat.axes().x.normalize_or_zero()).length()
  expect turned < F32(0.2).to_radians()
}

test "a keepsake stays close, wherever it and the capture are" {
  middle = vec3<F32>(1.0, -1.0, 0.7) * each(F32(0), 1.0, 10.0, 1024.0, 5e6)
  away = vec3<F32>(each(0.0, 0.125, -1.0, 8.0, 1000.0, 1e9), 0.0, 0.0)
  for i, one in cloud(240, 1) {
    position = middle + away + one.position * F32(0.1).powi(i % 4)
    expect_kept(Splat { ..one, position, size: one.size * F32(1).ldexp(3 - i % 15) }, middle)
  }
}

// Generated floats lean toward zeros, the extremes and the very small.
test "any keepsake that a capture can have stays close" (v: [F32; 13]) {
  [x, y, z, a, b, c, long, wide, thick, red, green, blue, opacity] =
    v.map(value => if value.is_finite() { value } else { 1.0 }) else panic("there are 13")
  splat = Splat {
    ..cloud(1, 0)[0],
    position: vec3(x, y, z),
    size: vec3(long.abs(), wide.abs(), thick.abs()),
    color: vec3(red.abs(), green.abs(), blue.abs()),
    opacity: min(opacity.abs(), 1.0),
  }

  expect_kept(splat, vec3(a, b, c))
}

test "a cell that's as narrow as an F32's step gives back the very same position" {
  middle = vec3<F32>(1000.0, -1000.0, 1000.0)
  position =
    middle + vec3<F32>(3.0, 1.0, 0.0) + vec3<F32>(1.0, 1.0, 1.0) * (F32(each(0..4)) / 16_384.0)
  splat = ball(position, each(0.001, 0.01), origin)
  expect round_finely(splat, middle).cell.center(middle) == position
}

test "a keepsake at the edge of a shell moves a hair more than 1/65,536 of its distance" {
  expect_kept(ball(vec3(6e-14, 0.0, 0.0), 0.0, origin), vec3(7.2017716e-14, 0.0, 1.0))
}

test "at any grade, gray stays gray" (grade: Grade, shade: u8) {
  splat = ball(origin, 1.0, vec3<F32>(1.0, 1.0, 1.0) * (F32(shade) / 255.0))
  outline = Shape.of(splat)
  color = round(splat, grid.locate(origin, origin), grade, 1.0, :own(outline))
    .restore(origin, outline).color
  expect color.x == color.y and color.y == color.z
  expect color.x.is_near(splat.color.x, F32((1 << grade) + 1) / 1024.0)
}

test "a splat with no size, or an extreme one, comes back valid" {
  color = vec3<F32>(each(0.0, 1e30), each(0.0, 1e30), each(0.0, 1e30))
  restored = finely_restored(ball(origin, each(0.0, 3e38), color, opacity: each(0.0, 1.0)))
  expect restored.size.z > 0.0 and restored.size.is_finite() and 0.0 < restored.opacity < 1.0
  expect restored.color == color.map(part => min(part, 4.0))
}

test "a color of exactly 4 is stored, and anything over is too bright" {
  var parts: [F32; 3] = [4.0; 3]
  expect not is_too_bright(vec3(parts[0], parts[1], parts[2]))
  parts[each(0..3)] = 4.0000005
  expect is_too_bright(vec3(parts[0], parts[1], parts[2]))
}
