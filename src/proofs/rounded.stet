// Why a finely rounded splat's color and opacity are near the original's.
part of rounded

// The prover can't follow a logarithm in general, but it can try each of these.
proof fn logit_is_valid(root: Root) { claim ply.has_valid_logit(opacity_of(root)) }

proof fn squares_stay_near(steps: F64, root: F64) {
  require 1.0 <= steps <= 511.0, 0.0 <= root <= 1.0, (steps - 512.0 * root).abs() <= 0.501
  claim (steps * steps / 262_144.0 - root * root).abs() <= 0.003
}

proof fn shade_stays_near(steps: Int, original: F32) {
  require -8192 <= steps <= 8192, original >= 0.0
  require (F64(steps) - 512.0 * F64(original.clamp(0.0, brightest))).abs() <= 1.6
  claim is_near_shade(shade_of(steps), original)

  cases steps < 0, original > 4.0
}

proof fn sizes_are_in_range(splat: Splat) {
  require splat.is_captured()
  claim 0.0 <= splat.girth() / 128.0 <= F32.max_value()
  claim splat.size.max_abs_component() >= 0.0

  prove 0.0 <= splat.girth() <= F32.max_value()
}

proof fn opacity_stays_near(opacity: F32) {
  require 0.0 <= opacity <= 1.0
  claim is_near_shade(opacity_of(fine_steps(opacity.sqrt()).clamp(1, 511)), opacity)

  steps = fine_steps(opacity.sqrt())
  prove 0.0 <= opacity.sqrt() <= 1.0
  prove (F64(opacity.sqrt()) * F64(opacity.sqrt()) - F64(opacity)).abs() <= 1e-6
  root = steps.clamp(1, 511)
  prove (F64(opacity_of(root)) - F64(root) * F64(root) / 262_144.0).abs() <= 1e-6
  prove 1.0 <= F64(root) <= 511.0
  if steps > 511 {
    prove root == 511 and opacity >= 0.998
  } else if steps < 1 {
    prove root == 1 and opacity <= 0.001
  } else {
    squares_stay_near(F64(root), F64(opacity.sqrt()))
  }
}

proof fn color_stays_near(color: Vec3<F32>, brightness: Int, orange: Int, green: Int) {
  require color.x >= 0.0, color.y >= 0.0, color.z >= 0.0
  require 0 <= brightness <= 2048, 0 <= orange <= 2048, 0 <= green <= 2048
  require color_amounts(color) == (brightness, orange, green)
  claim is_near_color(color_of(brightness, orange, green), color)

  held = color.map(part => part.clamp(0.0, brightest))
  prove (F64(brightness + orange - green) - 512.0 * F64(held.x)).abs() <= 1.6
  prove (F64(brightness + green - neutral) - 512.0 * F64(held.y)).abs() <= 1.6
  prove (F64(brightness - orange - green + 2 * neutral) - 512.0 * F64(held.z)).abs() <= 1.6
  shade_stays_near(brightness + orange - green, color.x)
  shade_stays_near(brightness + green - neutral, color.y)
  shade_stays_near(brightness - orange - green + 2 * neutral, color.z)
}
