// A made-up sitting room, for trying the command without a capture. It's measured in meters, and y
// is up. Like a real capture, it has splats of many sizes, some hidden and some adrift.
import math { pi, tau }
import random
import vectors { Vec3, vec3 }
import extra/space { Mat3, Quat }
import ./splat { Splat }
import ./tour { Region, Point, Tour, Viewpoint }

type Vector = Vec3<F32>
type Finish = plain(u32) | wallpaper | boards | rug | window | painting | books | clock

// A flat rectangle. `detail` is how densely it's captured, compared with a wall.
type Panel { corner: Vector, across: Vector, up: Vector, finish: Finish, detail: F32 = 1.0 }

fn panel(corner: Point, across: Point, up: Point, finish: Finish, detail: F32 = 1.0) -> Panel {
  Panel {
    corner: tour.vector(corner),
    across: tour.vector(across),
    up: tour.vector(up),
    finish,
    detail,
  }
}

// Returns the top and the four sides of a box.
fn block(low: Point, size: Point, color: u32) -> List<Panel> {
  [x, y, z] = low
  [width, height, depth] = size
  up: Point = [0.0, height, 0.0]
  [
    panel([x, y + height, z + depth], [width, 0.0, 0.0], [0.0, 0.0, -depth], :plain(color), 1.5),
    panel([x, y, z + depth], [width, 0.0, 0.0], up, :plain(color), 1.5),
    panel([x + width, y, z], [-width, 0.0, 0.0], up, :plain(color), 1.5),
    panel(low, [0.0, 0.0, depth], up, :plain(color), 1.5),
    panel([x + width, y, z + depth], [0.0, 0.0, -depth], up, :plain(color), 1.5),
  ]
}

fn panels() -> List<Panel> {
  wall: Point = [0.0, 2.6, 0.0]
  var all: List<Panel> = [
    panel([-2.5, 0.0, 2.0], [5.0, 0.0, 0.0], [0.0, 0.0, -4.0], :boards),
    panel([-2.5, 2.6, -2.0], [5.0, 0.0, 0.0], [0.0, 0.0, 4.0], :plain(0xfff8e8), 0.3),
    panel([-2.5, 0.0, -2.0], [5.0, 0.0, 0.0], wall, :wallpaper),
    panel([2.5, 0.0, -2.0], [0.0, 0.0, 4.0], wall, :wallpaper),
    panel([2.5, 0.0, 2.0], [-5.0, 0.0, 0.0], wall, :wallpaper),
    panel([-2.5, 0.0, 2.0], [0.0, 0.0, -4.0], wall, :wallpaper),
    panel([-1.3, 0.05, 1.0], [2.6, 0.0, 0.0], [0.0, 0.0, -1.9], :rug, 2.0),
    panel([-2.44, 0.9, 0.7], [0.0, 0.0, -1.6], [0.0, 1.3, 0.0], :window, 2.0),
    panel([-0.55, 1.3, -1.92], [1.1, 0.0, 0.0], [0.0, 0.75, 0.0], :painting, 4.0),
    panel([1.45, 1.6, -1.92], [0.4, 0.0, 0.0], [0.0, 0.4, 0.0], :clock, 8.0),
    panel([2.1, 0.08, -1.12], [0.0, 0.0, 1.44], [0.0, 1.75, 0.0], :books, 4.0),
    panel([2.44, 0.0, 0.9], [0.0, 0.0, 0.85], [0.0, 2.0, 0.0], :plain(0xf0e6d2), 2.0),
  ]

  all.append(block([2.15, 0.0, -1.2], [0.35, 1.9, 1.6], 0x6b4226))   // a bookcase
  all.append(block([-1.0, 0.0, -1.7], [2.0, 0.45, 0.65], 0x3f7f86))  // a sofa
  all.append(block([-1.0, 0.0, -1.92], [2.0, 0.95, 0.22], 0x356d75))
  all.append(block([-0.5, 0.42, -0.3], [1.0, 0.06, 0.6], 0xa9713d))  // a table
  for side in [F32(-1.0), 1.0] {
    all.append(block([1.1 * side - 0.1, 0.0, -1.92], [0.2, 0.65, 0.9], 0x2d5f66))
    all.append(block([0.65 * side - 0.2, 0.45, -1.68], [0.4, 0.35, 0.12], 0xe0a93b))
    for z in [F32(-0.27), 0.21] {
      all.append(block([0.44 * side - 0.03, 0.05, z], [0.06, 0.37, 0.06], 0x6b4226))
    }
  }

  all
}

fn rgb(hex: u32) -> Vector {
  vec3(F32(hex >> 16), F32((hex >> 8) & 255), F32(hex & 255)) / 255.0
}

// Returns a number from 0 to 1 that's the same all over one cell of a pattern.
fn cell_shade(column: F32, row: F32) -> F32 {
  ((column.floor() * 12.9898 + row.floor() * 78.233).sin() * 437.585).floor_mod(1.0)
}

fn landscape(u: F32, v: F32) -> Vector {
  if v < 0.25 + 0.08 * (u * 7.0).sin() { return rgb(0x3d7a3a).mix(rgb(0x8fbf55), v * 3.0) }
  if v < 0.42 + 0.12 * (u * 5.0 + 2.0).sin() { return rgb(0x5f7fa6) }
  if ((u - 0.3) * 1.4).hypot(v - 0.66) < 0.1 { return rgb(0xfff0a8) }
  rgb(0xffc58a).mix(rgb(0x6fb1e8), v)
}

// u and v go from 0 to 1, across the panel and up it.
fn Finish.color_at(self, u: F32, v: F32) -> Vector {
  edge = min(min(u, 1.0 - u), min(v, 1.0 - v))
  match self {
    :plain(color) => rgb(color) * (0.8 + 0.2 * min(edge * 8.0, 1.0))
    :wallpaper if v < 0.05 or 0.34 < v < 0.36 => rgb(0xfaf3e3)
    :wallpaper if v < 0.35 => rgb(0x9db08a)
    :wallpaper => rgb(if (u * 22.0).floor_mod(1.0) < 0.3 { 0xdcc39a } else { 0xf2e2c0 })
    :boards =>
      rgb(0xb07a45) * (0.7 + 0.3 * cell_shade(u * 3.0 + cell_shade(0.0, v * 24.0), v * 24.0))
    :rug if edge < 0.09 => rgb(if edge < 0.03 { 0xe8d9b5 } else { 0x27365c })
    :rug => rgb(
      if (((u - 0.5).abs() + (v - 0.5).abs()) * 7.0).floor_mod(1.0) < 0.3 {
        0xdba54e
      } else {
        0x9c2f2f
      }
    )
    :window if edge < 0.04 or (u - 0.5).abs() < 0.015 or (v - 0.6).abs() < 0.015 => rgb(0xffffff)
    :window => landscape(0.5 + u, v + 0.05).mix(rgb(0xffffff), 0.25)
    :painting => if edge < 0.06 { rgb(0xb8862d) } else { landscape(u, v) }
    :books => {
      shade = cell_shade(u * 26.0, v * 5.0)
      is_book = 0.08 < (v * 5.0).floor_mod(1.0) < 0.7 + 0.2 * (shade * 9.0).floor_mod(1.0)
      spines: [u32; 5] = [0xb23a32, 0x2f5d8a, 0xe2c275, 0x3e7049, 0xe9e0cf]
      rgb(if is_book { spines[(shade * 5.0).to_int_clamped(0, 4)] } else { 0x33200f })
    }
    :clock => {
      (x, y) = (u - 0.5, v - 0.5)
      is_mark = x.hypot(y) > 0.33 and (12.0 * y.atan2(x)).cos() > 0.7
      is_hand = (x.abs() < 0.02 and 0.0 < y < 0.3) or (y.abs() < 0.025 and 0.0 < x < 0.2)
      rgb(
        if x.hypot(y) > 0.42 { 0x6b4226 } else if is_mark or is_hand { 0x201810 } else { 0xfffaf0 }
      )
    }
  }
}

fn Panel.share(self) -> F64 { F64(@across.cross(@up).length() * @detail) }

// `spacing` is the usual distance between the panel's splats.
fn Panel.random_splat(self, spacing: F32, edit rng: random.Rng) -> Splat {
  (u, v) = rng.float32_pair()
  (spin, solidity) = rng.float32_pair()
  (growth, stretch) = rng.normal32_pair()
  (lift, grain) = rng.normal32_pair()
  (right, up) = (@across.normalize_or_zero(), @up.normalize_or_zero())
  normal = right.cross(up)
  facing =
    Quat.from_mat3(Mat3 { x: right, y: up, z: normal }) else panic("a panel's sides are square")
  position = @corner + @across * u + @up * v + normal * (0.1 * spacing * lift)

  to_lamp = vec3<F32>(-0.8, 1.7, 0.5) - position
  light = 0.72 + 0.33 * normal.dot(to_lamp.normalize_or_zero()) + 0.015 * grain
  size = 1.05 * spacing * (0.25 * growth).exp()
  Splat {
    position,
    size: vec3(size * (0.3 * stretch).exp(), size * (-0.3 * stretch).exp(), 0.08 * size),
    rotation: facing.times(
      Quat.from_rotation_vector(vec3(0.08 * lift, 0.08 * grain, F32(tau) * spin))
    ),
    color: @finish.color_at(u, v) * light,
    opacity: 0.45 + 0.54 * solidity.sqrt(),
  }
}

pub fn room(count: Size) -> List<Splat> {
  all = panels()
  shares = all.map(one => one.share())
  spacing = F32((shares.sum() / F64(count)).sqrt())
  var rng = random.new(1952)
  List.filled_by(count, i => {
    chosen = all[rng.weighted(shares) else panic("the panels have an area")]
    var made = chosen.random_splat(spacing / chosen.detail.sqrt(), edit rng)
    if i % 40 == 39 {
      made.position *= F32((0.3 * rng.normal()).exp())
      made.opacity *= 0.015
    }

    made
  })
}

pub fn room_tour() -> Tour {
  Tour {
    viewpoints: [
      Viewpoint { from: [0.2, 1.5, 1.8], toward: [0.0, 1.0, -2.0], degrees: 80.0 },
      Viewpoint { from: [-1.7, 1.5, 1.3], toward: [2.0, 0.9, -0.9] },
      Viewpoint { from: [1.8, 1.5, 1.2], toward: [-2.5, 0.9, -0.8] },
      Viewpoint { from: [0.5, 1.55, -0.3], toward: [0.6, 1.5, -2.0], degrees: 80.0 },
    ],
    keepsakes: [
      Region { name: "the painting", low: [-0.6, 1.25, -1.95], high: [0.6, 2.1, -1.85] },
      Region { name: "the clock", low: [1.4, 1.55, -1.95], high: [1.9, 2.05, -1.85] },
    ],
  }
}

test "the room has as many splats as were asked for, and some in each keepsake" {
  splats = room(2000)
  expect splats.size == 2000 and room(0).is_empty()
  for keepsake in room_tour().keepsakes {
    expect splats.any(one => keepsake.contains(one.position))
  }
}
