import ./fixtures { allowed_move, ball, cloud, distance_moved, expect_faithful, outline_error }
import ./ply
import ./ply_builder { Ply, Row }
import ./tour { Region, Viewpoint }
import ./walk { Walk }

const ahead = Viewpoint { from: [0.0, 0.0, 3.0], toward: [0.0, 0.0, 0.0], width: 32, height: 24 }
const away = Viewpoint { ..ahead, toward: [0.0, 0.0, 9.0] }
const corner = Region { name: "corner", low: [0.0, 0.0, -1.0], high: [1.0, 1.0, 1.0] }
const gray: Vec3<F32> = vec3(0.5, 0.5, 0.5)

fn needed_for(room: [Splat], tour: Tour) -> Size {
  _ = pack(room, tour, 0) catch TooSmall(refusal) { return refusal.needed }
  panic("no file is empty")
}

// Expects each of the `protected` splats to have one of its own, in the PLY that the user ends up
// with.
fn expect_keepsakes(file: [u8], protected: [Splat], middle: Vec3<F32>) {
  var unpacked = ply.decode(ply.encode(scene.unpack(file))).splats
  for splat in protected {
    found = unpacked.find_where(one => {
      distance_moved(splat, one) <= allowed_move(splat, middle)
        and outline_error(splat, one) < 0.035
    }) else panic("a keepsake is lost")

    expect_faithful(splat, unpacked.swap_remove(found), middle)
  }
}

type Few = Int where 0 <= it <= 40
type Spare = Int where 0 <= it <= 600

test "keepsakes survive any budget, seen or not" (
  count: Few,
  seed: Int,
  spare: Spare,
  is_seen: Bool,
) {
  room = cloud(count, seed)
  tour = Tour { viewpoints: [if is_seen { ahead } else { away }], keepsakes: [corner] }
  most_bytes = needed_for(room, tour) + spare
  file = pack(room, tour, most_bytes)
  expect file.size <= most_bytes

  protected = room.filter(one => one.position.x >= 0.0 and one.position.y >= 0.0)
  expect_keepsakes(file, protected, middle_of(room))
}

test "keepsakes far from the middle, or in a room far from zero, stay close" {
  (house, shed) = each((F32(0), F32(300)), (0.0, -40_000.0), (1000.0, 1003.0), (1000.0, 0.0))
  protected = cloud(20, 7).map(one => Splat {
    ..one,
    position: one.position + vec3(shed, 0.0, 0.0),
    size: one.size * 0.1,
  })

  room = cloud(60, 6).map(one => Splat { ..one, position: one.position + vec3(house, 0.0, 0.0) })
    + protected
  box = Region { name: "shed", low: [shed - 1.0, -1.0, -1.0], high: [shed + 1.0, 1.0, 1.0] }
  tour = Tour { viewpoints: [ahead], keepsakes: [box] }
  expect middle_of(room).x.is_near(house, 1.0)
  expect_keepsakes(pack(room, tour, needed_for(room, tour) + 200), protected, middle_of(room))
}

test "keepsakes stay close when stray splats come at regular places in the capture" {
  var room = cloud(2002, 7).map(one => Splat { ..one, size: one.size * 0.1 })
  for i in 0..1200 by 2 { room[i].position.x -= 1000.0 }
  tour = Tour { viewpoints: [ahead], keepsakes: [Region { ..corner, low: [0.8, 0.8, -1.0] }] }
  protected = room.filter(one => one.position.x >= 0.8 and one.position.y >= 0.8)
  expect_keepsakes(pack(room, tour, needed_for(room, tour)), protected, vec3(-1.0, 0.0, 0.0))
}

test "the size that's reported is exactly enough" {
  room = cloud(each(0, 1, 100), 1)
  tour = Tour { viewpoints: [ahead], keepsakes: [corner] }
  needed = needed_for(room, tour)
  expect pack(room, tour, needed).size == needed
  expect pack(room, tour, needed - 1) fails TooSmall { .. }
}

test "identical, invisible keepsakes in overlapping regions each stay one splat" {
  room = List.filled(50, ball(gray, 0.0, gray, opacity: 0.0))
  tour = Tour { viewpoints: [ahead], keepsakes: [corner, corner] }
  expect scene.unpack(pack(room, tour, each(needed_for(room, tour), 9999))).size == 50
}

test "a large budget keeps everything" {
  room = cloud(200, 2)
  expect scene.unpack(pack(room, Tour { viewpoints: [each(ahead, away)] }, 100_000)).size == 200
}

type Percent = Int where 5 <= it <= 95

// Returns a budget that's this much of the way from the least file's size to the finest's.
fn tight_budget(room: [Splat], tour: Tour, percent: Percent) -> Size {
  needed = needed_for(room, tour)
  needed + (pack(room, tour, 1 << 20).size - needed) * percent / 100
}

const small_keepsake = Tour {
  viewpoints: [ahead],
  keepsakes: [Region { ..corner, low: [0.5, 0.5, -1.0] }],
}

fn expect_to_fill(seed: Int, percent: Percent) {
  room = cloud(150, seed)
  most_bytes = tight_budget(room, small_keepsake, percent)
  expect most_bytes - 50 <= pack(room, small_keepsake, most_bytes).size <= most_bytes
}

test "a tight budget is filled to within 50 bytes" (seed: Int, percent: Percent) {
  set_time_limit(120s)
  expect_to_fill(seed, percent)
}

// Makes the files for a search, and notes the last prices that did and didn't fit.
type Watcher {
  most_bytes: Size,
  forest: Forest,
  base: Scene,
  fits: budget.LogPrice = F64.infinity(),
  too_large: budget.LogPrice = -F64.infinity(),
}

fn Watcher.make(edit self, log_price: budget.LogPrice) -> List<u8> {
  file = file_at(log_price, @forest, @base)
  if file.size <= @most_bytes { @fits = log_price } else { @too_large = log_price }
  file
}

// A file's size can jump as the price falls, since one more splat may change the whole codebook.
fn expect_short_only_at_a_jump(seed: Int, percent: Percent) {
  room = cloud(150, seed)
  most_bytes = tight_budget(room, small_keepsake, percent)
  base = keepsakes_alone(room, small_keepsake)
  var watcher = Watcher {
    most_bytes,
    forest: forest_of_others(room, small_keepsake, base.origin),
    base,
  }

  guessed = budget.follow_slope(most_bytes, base.encode(), log_price => watcher.make(log_price))
  size = budget.halve_gap(most_bytes, guessed, log_price => watcher.make(log_price)).file.size

  least = base.encode().size
  is_short = size - least < (most_bytes - least) * 99 / 100
  if is_short { expect 0.0 <= watcher.fits - watcher.too_large < 0.1 }
}

test "the search for a price leaves over 1% of the spare bytes only where the size jumps" (
  seed: Int,
  percent: Percent,
) {
  set_time_limit(120s)
  expect_short_only_at_a_jump(seed, percent)
}

test "a budget that falls in a jump of 60 bytes" {
  (seed, percent) = (-110_596_802_055, 52)
  expect_to_fill(seed, percent)
  expect_short_only_at_a_jump(seed, percent)
}

test "a keepsake isn't among the other splats too" {
  room = cloud(100, 8)
  everything = Region { name: "all", low: [-1.0, -1.0, -1.0], high: [1.0, 1.0, 1.0] }
  tour = Tour { viewpoints: [ahead], keepsakes: [each(corner, everything)] }
  expect scene.unpack(pack(room, tour, 100_000)).size == 100
}

test "a small budget goes to what's in view" {
  in_view = cloud(100, 3)
  behind = in_view.map(one => Splat { ..one, position: one.position + vec3<F32>(0.0, 0.0, 6.0) })
  unpacked = scene.unpack(pack(behind + in_view, Tour { viewpoints: [ahead] }, 400))
  expect unpacked.size > 10 and unpacked.count(one => one.position.z > 3.0) <= 1
}

test "a haze that's too faint to draw isn't merged into something that shows" {
  haze = cloud(300, 1).map(one => ball(one.position * 0.2, 0.3, gray, opacity: 0.003))
  expect render.draw(Camera(ahead), haze).bytes.all(byte => byte == 0)
  unpacked = scene.unpack(pack(haze, Tour { viewpoints: [ahead] }, 100))
  expect render.draw(Camera(ahead), unpacked).bytes.max() == 0
}

test "what's too faint to draw stays unseen at any budget" (count: Few, seed: Int, spare: Spare) {
  haze = cloud(count, seed).map(one => Splat {
    ..one,
    position: one.position * 0.1,
    size: one.size * 4.0,
    opacity: one.opacity / 255.0,
  })

  tour = Tour { viewpoints: [each(ahead, away)] }
  unpacked = scene.unpack(pack(haze, tour, needed_for(haze, tour) + spare))
  expect render.draw(Camera(ahead), unpacked).bytes.max() == 0
}

test "the other splats are in spatial order" {
  packed = scene.decode(pack(cloud(300, 4), Tour { viewpoints: [ahead] }, 2000))
  expect packed.others.size > 50 and packed.others.map(one => one.cell.rank()).is_sorted()
}

test "splats of extreme place, size and color are packed" {
  var room = cloud(20, 5)
  for place in [F32(0), 3.0, 3e38, -3e38] {
    for size in [F32(0), 1e-30, 1.0, 3e38] {
      room.push(ball(vec3(0.0, 0.0, place), size, gray * size, opacity: min(size, 1.0)))
    }
  }

  most_bytes = each(100, 300, 100_000)
  file = pack(room, Tour { viewpoints: [ahead] }, most_bytes)
  expect file.size <= most_bytes and not scene.unpack(file).is_empty()
}

// Generated floats lean toward zeros, the extremes and the very small.
test "any capture that can be read can be packed" (rows: List<Row>, spare: Spare) {
  var room = List<Splat>()
  for row in rows.first_items(12) {
    var stored: Row = [0.0; 14]
    for k, value in row {
      // A size is stored as its logarithm, so few floats would give a finite one.
      stored[k] = if not value.is_finite() {
        1.0
      } else if 7 <= k <= 9 {
        value.abs().ln()
      } else {
        value
      }
    }

    room.append(ply.decode(Ply([stored]).bytes()).splats catch :bad_splat(_) { [] })
  }

  tour = Tour { viewpoints: [ahead], keepsakes: [corner] }
  most_bytes = needed_for(room, tour) + spare
  file = pack(room, tour, most_bytes)
  expect file.size <= most_bytes
  expect ply.decode(ply.encode(scene.unpack(file))).splats.size <= room.size
}

test "a room can be packed and drawn from any viewpoint that a tour can have" (
  from: [F32; 3],
  toward: [F32; 3],
  up: [F32; 3],
  degrees: u8,
  spare: Spare,
) {
  [a, b, c] = [from, toward, up].map(point => "[{point[0]}, {point[1]}, {point[2]}]")
    else panic("there are three")
  view = `"from": ` + a + `, "toward": ` + b + `, "up": ` + c + `, "width": 9, "height": 5`
  odd_tour = tour.decode(`{"viewpoints": [{` + view + `, "degrees": ` + "{degrees}}]}") catch _ {
    return
  }

  room = cloud(10, 9) + [ball(tour.vector(from), 1.0, gray), ball(tour.vector(toward), 1.0, gray)]
  most_bytes = needed_for(room, odd_tour) + spare
  file = pack(room, odd_tour, most_bytes)
  expect file.size <= most_bytes
  expect render.draw(Camera(odd_tour.viewpoints[0]), scene.unpack(file)).bytes.size == 3 * 9 * 5
}

test "walks pack as their stops' looks would, listed after the tour's own viewpoints" (
  count: Few,
  seed: Int,
  spare: Spare,
  has_viewpoint: Bool,
) {
  own: List<Viewpoint> = if has_viewpoint { [ahead] } else { [] }
  walks: List<Walk> = [
    Walk { path: [[0.0, 0.0, 1.5], [0.0, 0.0, -0.5]], pixels: 12 },
    Walk { path: [[0.5, 0.0, 0.0], [0.5, 0.25, -0.5]], pixels: 5 },
  ]

  typed = own
    + [F32(1.5), 0.5, -0.5].flat_map(z => fixtures.looks_north([0.0, 0.0, z], 12))
    + walks[1].path.flat_map(point => fixtures.looks_north(point, 5))
  room = cloud(count, seed)
  expect pack(room, Tour { viewpoints: own, walks }, 30 + spare)
    == pack(room, Tour { viewpoints: typed }, 30 + spare)
}

// Splats that are alike are merged, dropped or rounded at about the same price, or at exactly the
// same one, so the size of their file jumps.
type AlikeRoom {
  count: Many,
  seed: Int,
  layout: Layout,
  size: SharedSize?,
  has_one_color: Bool,
  has_one_shape: Bool,
}

type Many = Int where 100 <= it <= 300
type Layout = scattered | in_a_grid | in_fours | in_one_place

table SharedSize | width: F32 {
  nothing        | 0.0
  speck          | 1e-4
  blob           | 0.05
}

fn AlikeRoom.splats(self) -> List<Splat> {
  varied = cloud(@count, @seed)
  List.filled_by(@count, i => {
    var one = varied[i]
    one.position = match @layout {
      :scattered => one.position
      :in_a_grid => vec3(F32(i % 16) / 8.0 - 1.0, F32(i / 16) / 8.0 - 1.0, 0.0)
      :in_fours => varied[i / 4].position
      :in_one_place => varied[0].position
    }

    if @has_one_shape {
      (one.size, one.rotation) = (varied[0].size, varied[0].rotation)
    }

    if @has_one_color { one.color = gray }
    if @size is some(size) {
      (one.size, one.opacity) = (one.size.normalize_or_zero() * size.width, 0.9)
    }

    one
  })
}

// 50 bytes are 0.5% of 10KB, so that these small rooms stand for larger ones too.
test "splats, and nothing else, fill all but 50 bytes of a budget that the room doesn't fit in" (
  alike: AlikeRoom,
  percent: Percent,
  is_seen: Bool,
  has_keepsake: Bool,
) {
  set_time_limit(120s)
  room = alike.splats()
  boxes: List<Region> = if has_keepsake { [Region { ..corner, low: [0.5; 3] }] } else { [] }
  tour = Tour { viewpoints: [if is_seen { ahead } else { away }], keepsakes: boxes }
  most_bytes = tight_budget(room, tour, percent)
  file = pack(room, tour, most_bytes)
  expect most_bytes - 50 <= file.size <= most_bytes

  // It has no padding, no shape that goes unused, and no more splats than there were.
  packed = scene.decode(file)
  expect packed.encode() == file and packed.splats().size <= room.size
  for index in 0..packed.codebook.size {
    expect packed.others.any(one => one.source == :shared(index))
  }

  expect packed.others.map(one => one.cell.rank()).is_sorted()
  expect packed.keepsakes == keepsakes_alone(room, tour).keepsakes
}
