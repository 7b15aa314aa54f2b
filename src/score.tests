import vectors { Vec3, vec3 }
import ./fixtures { ball }

test "the lowest decibels are worst, unrounded, and a tie goes to the first" {
  expect find_worst([:decibels(31.24), :decibels(31.23), :decibels(40.0)]) == 1
  expect find_worst([:identical, :decibels(9.0), :decibels(0.0), :decibels(0.0)]) == 2
  expect find_worst([:nothing_in_view, :decibels(99.0), :identical, :nothing_in_view]) == 1
}

test "with no decibels, it's the first identical look, or else the very first" {
  expect find_worst([:nothing_in_view, :identical, :nothing_in_view, :identical]) == 1
  expect find_worst([:nothing_in_view, :nothing_in_view]) == 0
}

// Its stops are at z = 0, -4 and -8.
const hall = Walk { path: [[0.0, 0.0, 0.0], [0.0, 0.0, -8.0]], step: 4.0, pixels: 9 }

fn dot(position: Vec3<F32>, brightness: F32) -> Splat {
  ball(position, 0.01, vec3(brightness, brightness, brightness))
}

test "a flaw that only shows halfway between two stops is found" {
  (ahead, below) = (vec3<F32>(0.0, 0.0, -20.0), vec3<F32>(0.0, -0.1, -6.0))
  large = ball(below, 0.1, vec3(1.0, 1.0, 1.0))
  worst = worst_look(hall, [dot(ahead, 1.0), large], [dot(ahead, 1.0)])
  expect (worst.look.place, worst.look.way) == (:halfway_after(2), :down)
}

test "a look that the original leaves black is passed over, whatever the packed room has there" {
  behind = dot(vec3(0.0, 0.0, 20.0), 1.0)
  worst = worst_look(hall, [behind], [behind, dot(vec3(0.0, 0.0, -20.0), 1.0)])
  expect (worst.look.place, worst.look.way, worst.likeness) == (:at_stop(1), :behind, :identical)
}
