// Why a position is near the center of its cell, with each rounding of a float on the way.
part of grid

// The prover tries each pair of a shell and a level, if they're given as one number.
type Pair = Int where 0 <= it < 53 * 20

spec fn is_power(shell: Shell, level: Level) -> Bool {
  F64(1 << level) * finest_width(shell) == power_of_two(finest_exponent(shell) + level)
}

proof fn each_width_is_a_power(pair: Pair) { claim is_power(pair / 20, pair % 20) }

proof fn widths_are_in_range(shell: Shell) {
  claim 2e-13 <= finest_width(shell) <= 3e34
  claim if shell == 0 { finest_width(shell) <= 2.3e-13 } else { finest_width(shell) >= 1e-12 }
}

proof fn widths_are_powers(shell: Shell, level: Level) {
  claim 2e-13 <= finest_width(shell) <= 3e34 and (shell == 0 or finest_width(shell) >= 1e-12)
  claim is_power(shell, level)

  each_width_is_a_power(20 * shell + level)
}

proof fn coordinates_widen(key: Key, level: Level) {
  claim along(key >> (3 * level), 0) == along(key, 0) >> level
  claim along(key >> (3 * level), 1) == along(key, 1) >> level
  claim along(key >> (3 * level), 2) == along(key, 2) >> level
}

proof fn scaling_back_is_near(offset: F64, width: F64, cells: F64, size: F64) {
  require offset.abs() <= 1e39, 1e-13 <= width <= 1e35, 1.0 <= size <= 524_288.0
  require cells.abs() <= 262_144.0, (cells - offset / width).abs() <= 0.500_000_1 * size
  claim (cells * width - offset).abs() <= 0.500_000_2 * (size * width)
  claim (cells * width).abs() <= 1e6 * (0.500_000_2 * (size * width))

  cases offset >= 0.0, cells >= 0.0
}

proof fn adding_back_is_near(origin: F64, position: F64, step: F64, most: F64) {
  require origin.abs() <= 1e39, position.abs() <= 1e39, 1e-14 <= most <= 1e42
  require step.abs() <= 1e6 * most, (step - (position - origin)).abs() <= most
  claim (origin + step - position).abs() <= 1.000_000_01 * most + 1e-14 * position.abs()

  cases position - origin >= 0.0, origin + step >= 0.0
}

proof fn f32_is_near(exact: F64, position: F32, most: F64) {
  require position.is_finite(), 1e-14 <= most <= 1e43, (exact - F64(position)).abs() <= most

  spec limit = F64(F32.max_value())
  spec lowered = exact - exact.abs() * 4e-16
  claim (F64(to_position(exact)) - F64(position)).abs()
    <= 1.000_000_1 * most + 9e-8 * F64(position).abs()

  prove exact.abs() <= 1.000_000_001 * (most + F64(position).abs())
  prove (lowered - F64(position)).abs() <= 1.000_000_001 * most + 1e-14 * F64(position).abs()
  held = lowered.clamp(-limit, limit)
  prove (held - F64(position)).abs() <= 1.000_000_002 * most + 2e-14 * F64(position).abs()
  prove held.abs() <= 1.000_000_01 * (most + F64(position).abs())
  prove (F64(F32(held)) - held).abs() <= 6e-8 * held.abs() + 1e-44
}

proof fn middle_is_near(coordinate: Coordinate, level: Level, scaled: F64) {
  require (F64(coordinate) - 262_143.5 - scaled).abs() <= 0.500_000_01

  spec cells = (F64(coordinate >> level) + 0.5) * F64(1 << level) - F64(1 << (axis_bits - 1))
  claim cells.abs() <= 262_144.0 and (cells - scaled).abs() <= 0.500_000_1 * F64(1 << level)

  cases level
}

proof fn moves_half_a_cell(
  origin: F32,
  position: F32,
  shell: Shell,
  level: Level,
  coordinate: Coordinate,
) {
  spec offset = F64(position) - F64(origin)

  require origin.is_finite(), position.is_finite(), offset.abs() < 262_144.0 * finest_width(shell)
  require is_coordinate(coordinate, offset, shell)

  claim is_within(
    middle_along(origin, coordinate >> level, shell, level),
    position,
    0.500_000_3 * (F64(1 << level) * finest_width(shell)),
  )

  (width, size) = (finest_width(shell), F64(1 << level))
  widths_are_in_range(shell)
  prove 1.0 <= size <= 524_288.0 by { cases level }
  middle_is_near(coordinate, level, offset / width)
  cells = (F64(coordinate >> level) + 0.5) * size - F64(1 << (axis_bits - 1))
  scaling_back_is_near(offset, width, cells, size)
  most = 0.500_000_2 * (size * width)
  adding_back_is_near(F64(origin), F64(position), cells * width, most)
  exact = F64(origin) + cells * width
  f32_is_near(exact, position, 1.000_000_01 * most + 1e-14 * F64(position).abs())
  moved = middle_along(origin, coordinate >> level, shell, level)
  prove identical(moved, to_position(exact))
  errors_add_up((F64(moved) - F64(position)).abs(), F64(position).abs(), size * width)
}

proof fn errors_add_up(error: F64, position: F64, width: F64) {
  require 0.0 <= position <= 1e39, 1e-13 <= width <= 1e41
  require error
    <= 1.000_000_1 * (1.000_000_01 * (0.500_000_2 * width) + 1e-14 * position) + 9e-8 * position
  claim error <= 0.500_000_3 * width + 1e-7 * position
}

proof fn within_more(moved: F32, position: F32, less: F64, more: F64) {
  require position.is_finite(), 0.0 <= less <= more <= 1e45, is_within(moved, position, less)
  claim is_within(moved, position, more)
}

proof fn half_is_small(cell_width: F64, finest: F64, width: F64, distance: F64) {
  require 0.0 <= cell_width <= 1e41,
    0.0 <= width <= 1e39,
    0.0 <= distance <= 1e39,
    0.0 <= finest <= 1e35
  require cell_width <= width
    or (cell_width <= finest and (finest <= 2.3e-13 or 32_768.0 * finest <= distance))
  claim 0.0 <= 0.500_000_3 * cell_width <= most_move(width, distance) <= 1e45
}

proof fn distance_is_most(origin: Vec3<F32>, position: Vec3<F32>) {
  spec offset = position.to_f64() - origin.to_f64()
  spec distance = offset.max_abs_component()
  claim if origin.is_finite() and position.is_finite() {
    0.0 <= distance <= 7e38
      and offset.x.abs() <= distance
      and offset.y.abs() <= distance
      and offset.z.abs() <= distance
  }
}

proof fn center_is_near(
  origin: Vec3<F32>,
  position: Vec3<F32>,
  width: F32,
  finest: Cell,
  cell: Cell,
) {
  require origin.is_finite(), position.is_finite(), 0.0 <= width <= F32.max_value()
  require finest.has(origin, position),
    cell.shell == finest.shell,
    cell.key == finest.key >> (3 * cell.level)
  require cell.level == 0 or F64(1 << cell.level) * finest_width(cell.shell) <= F64(width)
  claim is_near(cell.center(origin), position, origin, F64(width))

  (shell, level) = (cell.shell, cell.level)
  offset = position.to_f64() - origin.to_f64()
  distance = offset.max_abs_component()
  distance_is_most(origin, position)
  widths_are_in_range(shell)
  (x, y, z) = (along(finest.key, 0), along(finest.key, 1), along(finest.key, 2))
  coordinates_widen(finest.key, level)
  moves_half_a_cell(origin.x, position.x, shell, level, x)
  moves_half_a_cell(origin.y, position.y, shell, level, y)
  moves_half_a_cell(origin.z, position.z, shell, level, z)
  center = cell.center(origin)
  cell_width = F64(1 << level) * finest_width(shell)
  prove 1.0 <= F64(1 << level) <= 524_288.0 by { cases level }
  half_is_small(cell_width, finest_width(shell), F64(width), distance)
  within_more(center.x, position.x, 0.500_000_3 * cell_width, most_move(F64(width), distance))
  within_more(center.y, position.y, 0.500_000_3 * cell_width, most_move(F64(width), distance))
  within_more(center.z, position.z, 0.500_000_3 * cell_width, most_move(F64(width), distance))
}
