// Packs a capture into a budget.
import parallel
import vectors { Vec3, vec3 }
import ./budget
import ./camera { Camera }
import ./candidate { Candidate }
import ./filling { file_at, has_keepsakes_of, is_base }
import ./grid
import ./keepsakes
import ./merging { Forest }
import ./render
import ./rounded
import ./scene { Scene }
import ./splat { Splat }
import ./tour { Tour }

// `needed` is the size of a file that has only the keepsakes, which have `splats` splats.
pub data TooSmall { needed: Size, splats: Size }

// At most half of the splats are on either side of it.
spec fn is_median(middle: F32, capture: [Splat], axis: vectors.Axis) -> Bool {
  opaque

  2 * capture.count(splat => splat.position.component(axis) < middle) <= capture.size
    and 2 * capture.count(splat => splat.position.component(axis) > middle) <= capture.size
}

fn median(capture: [Splat], axis: vectors.Axis) -> F32 {
  require not capture.is_empty()
  claim if every splat in capture { splat.position.is_finite() } {
    result.is_finite() and is_median(result, capture, axis)
  }

  var places = capture.map(splat => splat.position.component(axis))
  parallel.sort_by(edit places, x => x)
  half = capture.size / 2
  middle = places[half]

  // Whatever is less comes before it, and whatever is greater comes after.
  proof if every splat in capture { splat.position.is_finite() } {
    prove every x in places { x.is_finite() }
    prove every x in places[half..] { not (x < middle) }
    count_join(places[..half], places[half..], x => x < middle)
    count_join(places[..half + 1], places[half + 1..], x => x > middle)
    prove places.count(x => x < middle) <= half
    prove places.count(x => x > middle) <= capture.size - half - 1
  }

  middle
}

// Returns a point among most of the splats, wherever the stray ones are.
pub fn middle_of(capture: [Splat]) -> Vec3<F32> {
  claim if every splat in capture { splat.position.is_finite() } {
    result.is_finite()
      and is_median(result.x, capture, 0)
      and is_median(result.y, capture, 1)
      and is_median(result.z, capture, 2)
  }

  if capture.is_empty() { return Vec3.zero() }
  vec3(median(capture, 0), median(capture, 1), median(capture, 2))
}

// Keepsakes take part in the measuring, since they hide what's behind them, but they never enter
// the forest, where splats are merged or dropped. Nor does a splat that's too faint to draw, since
// even rounding it could make it show.
fn forest_of_others(capture: [Splat], plan: Tour, origin: Vec3<F32>) -> Forest {
  cameras =
    plan.viewpoints.map(view => Camera(view)) + plan.walks.flat_map(walk => walk.stop_cameras())
  sights = render.measure(cameras, capture)
  ranked =
    parallel.filled_by(capture.size, i => (grid.locate(origin, capture[i].position).rank(), i))
  var others = parallel.filter(ranked, ((_, i)) => {
    capture[i].opacity >= camera.faintest and not keepsakes.is_protected(capture[i], plan.keepsakes)
  })

  parallel.sort_by_int(edit others, ((rank, _)) => rank)
  merging.grow(others.size, at => {
    (_, i) = others[at]
    Candidate(capture[i], sights[i], cameras)
  })
}

fn keepsakes_alone(capture: [Splat], plan: Tour) -> Scene {
  claim result.keepsakes == keepsakes.set_aside(capture, plan.keepsakes, result.origin)
  claim result.others.is_empty() and result.codebook.is_empty()
  claim identical(result.origin, middle_of(capture))

  origin = middle_of(capture)
  Scene { origin, keepsakes: keepsakes.set_aside(capture, plan.keepsakes, origin) }
}

pub fn pack(capture: [Splat], plan: Tour, most_bytes: Size) -> List<u8> {
  proved require every splat in capture { splat.is_captured() }
  claim if succeeds { result.size <= most_bytes }

  // The file can be read, and has just the keepsakes that were set aside.
  claim if succeeds {
    identical(scene.decode(result).origin, middle_of(capture))
      and scene.decode(result).keepsakes
        == keepsakes.set_aside(capture, plan.keepsakes, middle_of(capture))
  }

  // Unpacking it succeeds, and gives a splat for each of those.
  claim if succeeds { scene.decode(result).is_restored_as(scene.unpack(result)) }

  // Whatever the budget is, every splat in a keepsake region comes back, close to how it was.
  claim if succeeds {
    every splat in capture {
      if keepsakes.is_protected(splat, plan.keepsakes) {
        any kept in scene.unpack(result) { rounded.is_faithful(kept, splat, middle_of(capture)) }
      }
    }
  }

  // If the room fits however finely it's packed, it isn't packed coarsely while bytes go unused.
  spec alone = keepsakes_alone(capture, plan)
  spec others = forest_of_others(capture, plan, alone.origin)
  claim if succeeds and every log_price: budget.LogPrice {
    file_at(log_price, others, alone).size <= most_bytes
  } {
    result == file_at(budget.lowest, others, alone)
      or budget.is_full(result.size, alone.encode().size, most_bytes)
  }

  // What's needed doesn't depend on the budget, so a second try with that much isn't refused.
  spec least = keepsakes_alone(capture, plan).encode().size
  claim if least <= most_bytes {
    succeeds
  } else {
    fails TooSmall(refusal) and refusal.needed == least
  }

  base = keepsakes_alone(capture, plan)
  smallest = base.encode()
  if smallest.size > most_bytes {
    fail TooSmall { needed: smallest.size, splats: base.keepsakes.size }
  }

  forest = forest_of_others(capture, plan, base.origin)
  prove is_base(base) and has_keepsakes_of(smallest, base)
  file = filling.fill(most_bytes, smallest, forest, base)
  prove has_keepsakes_of(file, base)
  file
}
