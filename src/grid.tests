const zero: Vec3<F32> = vec3(0.0, 0.0, 0.0)

test "a cell, worked by hand" {
  // The shell from -8 to 8 has four cells along a side at level 17. This is at 3, 0 and 2.
  cell = locate(zero, vec3(5.0, -7.0, 1.0)).widened(7.9)
  expect cell == Cell { shell: 9, level: 17, key: 0b101_001 }
  expect cell.center(zero) == vec3(6.0, -6.0, 2.0)
}

test "a position moves by at most half a cell" (from: [F32; 3], to: [F32; 3], exponent: i8) {
  (origin, position) = (vec3(from[0], from[1], from[2]), vec3(to[0], to[1], to[2]))
  if not (origin.is_finite() and position.is_finite()) { return }  // A capture's are finite.
  width = F32(1).ldexp(exponent)
  finest = (position.to_f64() - origin.to_f64()).max_abs_component() / 32_768.0 + 1e-12
  moved = locate(origin, position).widened(width).center(origin).to_f64() - position.to_f64()

  // The center is itself rounded to an F32.
  rounding = 1e-7 * (F64(position.max_abs_component()) + width + finest)
  expect moved.max_abs_component() <= max(F64(width), finest) / 2.0 + rounding
}

test "the farthest two positions" {
  far = zero.map(_ => F32.max_value())
  expect locate(-far, far).widened(each(F32(0), 1e38)).center(-far).is_finite()
}

test "the eight parts of a cell are next to each other in spatial order" (cell: Cell) {
  if cell.level == 0 { return }
  for part in 0..8 {
    smaller = Cell { shell: cell.shell, level: cell.level - 1, key: 8 * cell.key + part }
    expect smaller.rank() == cell.rank() + (part << (3 * smaller.level))
    expect smaller.key_at(cell.level) == cell.key
  }
}
