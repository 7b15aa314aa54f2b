import vectors { vec3 }
import ./fixtures { ball }
import ./tour { Region, Viewpoint }

const ahead = Viewpoint { from: [0.0, 0.0, 3.0], toward: [0.0, 0.0, 0.0] }

// It's large, so that it reaches into boxes that its center isn't in.
fn bead(x: F32) -> Splat { ball(vec3(x, 0.5, 0.5), 9.0, vec3(1.0, 0.0, 0.0)) }

fn span(low: F32, high: F32) -> Region {
  Region { name: "box", low: [low, 0.0, 0.0], high: [high, 1.0, 1.0] }
}

fn what_stays(places: [F32], boxes: [Region], protected: [Region] = []) -> List<F32> {
  tour = Tour { viewpoints: [ahead], keepsakes: copy protected, leave_out: copy boxes }
  remainder(places.map(x => bead(x)), tour).map(splat => splat.position.x)
}

test "a splat goes if its center is in any box or on its boundary, and the rest keep their order" {
  (below, above) = (F32(1).nextafter(0.0), F32(2).nextafter(9.0))
  expect what_stays([7.0, 1.0, above, 1.5, 5.0, 2.0, below, 7.0], [span(1.0, 2.0), span(5.0, 5.0)])
    == [7.0, above, below, 7.0]
}

test "no boxes leave out nothing, and one box may leave out everything" {
  expect what_stays([2.0, 1.0], []) == [2.0, 1.0]
  expect what_stays([2.0, 1.0], [span(0.0, 9.0)]).is_empty()
  expect what_stays([], [span(0.0, 9.0)]).is_empty()
}

test "where a box overlaps a keepsake, just the keepsake's splats stay" {
  expect what_stays([1.0, 2.0, 3.0, 4.0], [span(0.0, 9.0)], [span(2.0, 3.0)]) == [2.0, 3.0]
}
