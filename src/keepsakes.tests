import vectors { vec3 }
import ./fixtures { ball }

const shelf = Region { name: "shelf", low: [0.0, 0.0, 0.0], high: [2.0, 1.0, 1.0] }

fn bead(x: F32) -> Splat { ball(vec3(x, 0.5, 0.5), 0.1, vec3(1.0, 0.0, 0.0)) }

test "twins are set aside twice, in spatial order, and what's outside isn't" {
  (a, b) = (bead(1.0), bead(1.5))
  expect set_aside([a, b, bead(3.0), a], [shelf, shelf], Vec3.zero())
    == [a, a, b].map(splat => rounded.round_finely(splat, Vec3.zero()))
}
