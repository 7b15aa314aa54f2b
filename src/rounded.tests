import ./fixtures { ball, cloud, outline_error }

const origin: Vec3<F32> = vec3(0.1, 0.2, 0.3)

fn finely_restored(splat: Splat) -> Splat {
  round_finely(splat, origin).restore(origin, Shape.of(splat))
}

test "fine rounding is too small to see" (seed: Int) {
  splat = cloud(1, seed)[0]
  restored = finely_restored(splat)
  expect (restored.position - splat.position).max_abs_component()
    <= max(splat.girth() / 250.0, 2e-5)
  expect (restored.color - splat.color).max_abs_component() < 1.0 / 255.0
  expect restored.opacity.is_near(splat.opacity, 1.0 / 255.0)
  expect outline_error(splat, restored) < 0.035
}

test "at any grade, gray stays gray" (grade: Grade, shade: u8) {
  splat = ball(origin, 1.0, vec3<F32>(1.0, 1.0, 1.0) * (F32(shade) / 255.0))
  outline = Shape.of(splat)
  color = round(splat, grid.locate(origin, origin), grade, 1.0, :own(outline))
    .restore(origin, outline).color
  expect color.x == color.y and color.y == color.z
  expect color.x.is_near(splat.color.x, F32((1 << grade) + 1) / 1024.0)
}

test "a splat with no size, or an extreme one, comes back valid" {
  color = vec3<F32>(each(0.0, 1e30), each(0.0, 1e30), each(0.0, 1e30))
  restored = finely_restored(ball(origin, each(0.0, 3e38), color, opacity: each(0.0, 1.0)))
  expect restored.size.z > 0.0 and restored.size.is_finite() and 0.0 < restored.opacity < 1.0
  expect restored.color == color.map(part => min(part, 4.0))
}
