import vectors { vec3 }
import ./fixtures { ball, cloud, outline_error }

fn seen(splat: Splat, weight: F64 = 1.0) -> Cluster {
  Cluster.of(Candidate { splat, weight, detail: weight, blur: 1e-12 })
}

fn disk(x: F32, z: F32, red: F32 = 1.0, opacity: F32 = 0.1) -> Splat {
  Splat { ..ball(vec3(x, 0.0, z), 1.0, vec3(red, 0.0, 0.0), opacity), size: vec3(1.0, 1.0, 0.0) }
}

test "two faint disks, worked by hand" {
  both = join(seen(disk(-1.0, 0.0, red: 0.0), 3.0), seen(disk(1.0, 0.0))).merged()
  expect both.splat.position == vec3(0.0, 0.0, 0.0)
    and both.splat.color.x == 0.25
    and both.weight == 4.0
  expect (both.splat.size - vec3(F32(2).sqrt(), 1.0, 0.0)).length() < 1e-5
  expect both.splat.opacity.is_near(0.2 / F32(2).sqrt(), 1e-5)
}

test "solid disks are widened, and their opacity stays valid" {
  both = join(seen(disk(-0.5, 0.0, opacity: 1.0)), seen(disk(0.5, 0.0, opacity: 1.0))).merged()
  expect both.splat.opacity == 1.0 and both.splat.size.x > F32(1.25).sqrt()
}

test "a splat that's joined with itself keeps its outline" (seed: Int) {
  splat = cloud(1, seed)[0]
  both = join(seen(splat), seen(splat)).merged().splat
  expect outline_error(splat, both) < 1e-3
    and both.opacity.is_near(min(2.0 * splat.opacity, 1.0), 1e-3)
}

test "it's best to join the same color, along a surface" {
  along = error_if_joined(seen(disk(0.0, 0.0)), seen(disk(1.0, 0.0)))
  expect 5.0 * along < error_if_joined(seen(disk(0.0, 0.0)), seen(disk(0.0, 1.0)))
  expect 5.0 * along < error_if_joined(seen(disk(0.0, 0.0)), seen(disk(1.0, 0.0, red: 0.0)))
}
