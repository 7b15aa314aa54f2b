import ./fixtures { cloud }

test "a quarter turn about z swaps x and y" {
  turn = Quat.from_rotation_vector(vec3<F32>(0.0, 0.0, 1.5707964))
  expect (stretching(vec3(1.0, 2.0, 3.0), turn) - Symmetric { xx: 2.0, yy: 1.0, zz: 3.0 }).square()
    < 1e-10
}

// Small numbers often tie, or are zero.
type Value = Int where 0 <= it <= 4

test "principal_axes undoes stretching" (x: Value, y: Value, z: Value, exponent: i8, seed: Int) {
  values = vec3(F64(x), F64(y), F64(z)) * F64(1).ldexp(exponent)
  matrix = stretching(values, cloud(1, seed)[0].rotation)
  (found, rotation) = matrix.principal_axes()
  expect (stretching(found, rotation) - matrix).square() <= 1e-10 * matrix.square()
}

test "distance is measured in standard deviations" (seed: Int) {
  rotation = cloud(1, seed)[0].rotation
  offset = rotation.rotate(vec3(1.0, 4.0, 9.0)).to_f64()
  expect stretching(vec3(1.0, 4.0, 9.0), rotation).distance_squared(offset).is_near(14.0, 1e-3)
}
