import vectors { vec3 }
import ./fixtures { ball, cloud, outline_error }
import ./camera { Camera }
import ./render
import ./tour { Viewpoint }

fn seen(splat: Splat, weight: F64 = 1.0) -> Cluster {
  Cluster.of(Candidate { splat, weight, detail: weight, blur: 1e-12 })
}

fn disk(x: F32, z: F32, red: F32 = 1.0, opacity: F32 = 0.1) -> Splat {
  Splat { ..ball(vec3(x, 0.0, z), 1.0, vec3(red, 0.0, 0.0), opacity), size: vec3(1.0, 1.0, 0.0) }
}

test "two faint disks, worked by hand" {
  both = join(seen(disk(-1.0, 0.0, red: 0.0), 3.0), seen(disk(1.0, 0.0))).merged()
  expect both.splat.position == vec3(0.0, 0.0, 0.0)
    and both.splat.color.x == 0.25
    and both.weight == 4.0
  expect (both.splat.size - vec3(F32(2).sqrt(), 1.0, 0.0)).length() < 1e-5
  expect both.splat.opacity.is_near(1.0 / 255.0 + (0.2 - 2.0 / 255.0) / F32(2).sqrt(), 1e-5)
}

test "solid disks are widened, and their opacity stays valid" {
  both = join(seen(disk(-0.5, 0.0, opacity: 1.0)), seen(disk(0.5, 0.0, opacity: 1.0))).merged()
  expect both.splat.opacity == 1.0 and both.splat.size.x > F32(1.25).sqrt()
}

test "a splat that's joined with itself keeps its outline" (seed: Int) {
  splat = cloud(1, seed)[0]
  both = join(seen(splat), seen(splat)).merged().splat
  expect outline_error(splat, both) < 1e-3
    and both.opacity.is_near(min(2.0 * splat.opacity - 1.0 / 255.0, 1.0), 1e-3)
}

fn pixels_covered(splats: [Splat]) -> F32 {
  view = Viewpoint { from: [0.0, 0.0, 12.0], toward: [0.0, 0.0, 0.0], width: 160, height: 160 }
  render.measure([Camera(view)], splats).sum(sight => sight.weight)
}

type Faintness = Int where 0 <= it <= 30  // an opacity in thousandths

test "faint splats cover as much when they're joined as they did before" (amounts: [Faintness; 5]) {
  splats = amounts.map(amount => disk(0.0, 0.0, opacity: F32(amount) / 1000.0))
  var all = seen(splats[0])
  for splat in splats[1..] { all = join(all, seen(splat)) }

  // They hide a little of one another.
  before = pixels_covered(splats)
  expect pixels_covered([all.merged().splat]).is_near(before, 0.05 * before + 0.05)
}

test "it's best to join the same color, along a surface" {
  along = error_if_joined(seen(disk(0.0, 0.0)), seen(disk(1.0, 0.0)))
  expect 5.0 * along < error_if_joined(seen(disk(0.0, 0.0)), seen(disk(0.0, 1.0)))
  expect 5.0 * along < error_if_joined(seen(disk(0.0, 0.0)), seen(disk(1.0, 0.0, red: 0.0)))
}
