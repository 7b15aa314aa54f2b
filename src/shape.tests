import ./fixtures { cloud, outline_error }

test "every length has its own code" {
  expect length_of(unit_length) == 1.0 and length_of(unit_length + 48) == 3.0
  for code in 0..=largest_length { expect round_length(length_of(code)) == code }
}

test "a length that's out of range takes the nearest end" {
  expect round_length(0.0) == 0 and round_length(F32.max_value()) == largest_length
}

test "a shape is kept to within 2 percent" (seed: Int) {
  splat = cloud(1, seed)[0]
  rounded = Shape.of(splat)
  size = rounded.lengths(unit_length) * splat.size.max_abs_component()
  expect outline_error(splat, Splat { ..splat, size, rotation: rounded.rotation() }) < 0.02
}

test "every shape has a rotation of unit length" (any_shape: Shape) {
  expect any_shape.rotation().parts.sum(part => part * part).is_near(1.0, 1e-5)
}
