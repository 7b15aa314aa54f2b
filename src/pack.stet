// Packs a capture into a budget.
import parallel
import vectors { Vec3, vec3 }
import ./budget
import ./camera { Camera }
import ./candidate { Candidate }
import ./draft { Draft }
import ./grid
import ./keepsakes
import ./merging { Forest }
import ./render
import ./rounded
import ./scene { Scene }
import ./splat { Splat }
import ./tour { Tour }

// `needed` is the size of a file that has only the keepsakes, which have `splats` splats.
pub data TooSmall { needed: Size, splats: Size }

// At most half of the splats are on either side of it.
spec fn is_median(middle: F32, capture: [Splat], axis: vectors.Axis) -> Bool {
  opaque

  2 * capture.count(splat => splat.position.component(axis) < middle) <= capture.size
    and 2 * capture.count(splat => splat.position.component(axis) > middle) <= capture.size
}

fn median(capture: [Splat], axis: vectors.Axis) -> F32 {
  require not capture.is_empty()
  claim if every splat in capture { splat.position.is_finite() } {
    result.is_finite() and is_median(result, capture, axis)
  }

  var places = capture.map(splat => splat.position.component(axis))
  parallel.sort_by(edit places, x => x)
  half = capture.size / 2
  middle = places[half]

  // Whatever is less comes before it, and whatever is greater comes after.
  proof if every splat in capture { splat.position.is_finite() } {
    prove every x in places { x.is_finite() }
    prove every x in places[half..] { not (x < middle) }
    count_join(places[..half], places[half..], x => x < middle)
    count_join(places[..half + 1], places[half + 1..], x => x > middle)
    prove places.count(x => x < middle) <= half
    prove places.count(x => x > middle) <= capture.size - half - 1
  }

  middle
}

// Returns a point among most of the splats, wherever the stray ones are.
pub fn middle_of(capture: [Splat]) -> Vec3<F32> {
  claim if every splat in capture { splat.position.is_finite() } {
    result.is_finite()
      and is_median(result.x, capture, 0)
      and is_median(result.y, capture, 1)
      and is_median(result.z, capture, 2)
  }

  if capture.is_empty() { return Vec3.zero() }
  vec3(median(capture, 0), median(capture, 1), median(capture, 2))
}

// Keepsakes take part in the measuring, since they hide what's behind them, but they never enter
// the forest, where splats are merged or dropped. Nor does a splat that's too faint to draw, since
// even rounding it could make it show.
fn forest_of_others(capture: [Splat], plan: Tour, origin: Vec3<F32>) -> Forest {
  cameras =
    plan.viewpoints.map(view => Camera(view)) + plan.walks.flat_map(walk => walk.stop_cameras())
  sights = render.measure(cameras, capture)
  ranked =
    parallel.filled_by(capture.size, i => (grid.locate(origin, capture[i].position).rank(), i))
  var others = parallel.filter(ranked, ((_, i)) => {
    capture[i].opacity >= camera.faintest and not keepsakes.is_protected(capture[i], plan.keepsakes)
  })

  parallel.sort_by_int(edit others, ((rank, _)) => rank)
  merging.grow(others.size, at => {
    (_, i) = others[at]
    Candidate(capture[i], sights[i], cameras)
  })
}

fn keepsakes_alone(capture: [Splat], plan: Tour) -> Scene {
  claim result.keepsakes == keepsakes.set_aside(capture, plan.keepsakes, result.origin)
  claim result.others.is_empty() and result.codebook.is_empty()
  claim identical(result.origin, middle_of(capture))

  origin = middle_of(capture)
  Scene { origin, keepsakes: keepsakes.set_aside(capture, plan.keepsakes, origin) }
}

// The file is that of a scene with the same keepsakes as `base`, and with all of its shapes.
spec fn has_keepsakes_of(file: [u8], base: Scene) -> Bool {
  opaque

  any whole: Scene {
    scene.is_file_of(file, whole)
      and whole.has_shapes()
      and identical(whole.origin, base.origin)
      and whole.keepsakes == base.keepsakes
  }
}

// Its origin can be stored, and its keepsakes need no codebook.
spec fn is_base(base: Scene) -> Bool {
  base.origin.is_finite() and every splat in base.keepsakes { splat.source is :own(_) }
}

fn file_of(take others: Draft, base: Scene) -> List<u8> {
  claim if is_base(base) { has_keepsakes_of(result, base) }

  others.into_scene(base).encode()
}

fn file_at(log_price: F64, forest: Forest, base: Scene) -> List<u8> {
  claim if is_base(base) { has_keepsakes_of(result, base) }

  price = log_price.exp2()
  file_of(Draft(forest.cut(price), price, base.origin), base)
}

// Where the size jumps over the budget, part of the room is packed more finely than the rest.
fn fill_gap(
  most_bytes: Size,
  take first: List<u8>,
  gap: budget.Gap,
  forest: Forest,
  base: Scene,
) -> List<u8> {
  proved require first.size <= most_bytes
  claim result.size <= most_bytes
  claim if is_base(base) and has_keepsakes_of(old first, base) { has_keepsakes_of(result, base) }

  (high, low) = (gap.fits.exp2(), gap.too_large.exp2())
  coarse = Draft(forest.cut(high), high, base.origin)

  // That part is packed at the lower price. But in a file that's dense enough to be padded, one
  // more splat can take thousands of bytes. Then it's rounded at no price, where each splat has its
  // own shape and so isn't dense: first with no more splats, and with more only if those run out.
  var file = first
  for (cut_price, rounding_price) in [(low, low), (high, 0.0), (low, 0.0)] {
    invariant if is_base(base) and has_keepsakes_of(old first, base) {
      has_keepsakes_of(file, base)
    }

    if budget.is_enough(file.size, most_bytes) { break }
    fine = Draft(forest.cut(cut_price), rounding_price, base.origin)
    file = budget.fill_by_steps(most_bytes, file, forest.size, seam => {
      file_of(draft.splice(fine, coarse, seam), base)
    })
  }

  file
}

fn fill_budget(most_bytes: Size, take smallest: List<u8>, forest: Forest, base: Scene) -> List<u8> {
  proved require smallest.size <= most_bytes
  claim result.size <= most_bytes
  claim if is_base(base) and has_keepsakes_of(old smallest, base) { has_keepsakes_of(result, base) }
  claim if every log_price: F64 { file_at(log_price, forest, base).size <= most_bytes } {
    result == file_at(budget.lowest, forest, base)
      or budget.is_full(result.size, (old smallest).size, most_bytes)
  }

  found = budget.fill(most_bytes, smallest, log_price => file_at(log_price, forest, base))
  gap = found.gap else return found.file
  fill_gap(most_bytes, found.file, gap, forest, base)
}

pub fn pack(capture: [Splat], plan: Tour, most_bytes: Size) -> List<u8> {
  proved require every splat in capture { splat.is_captured() }
  claim if succeeds { result.size <= most_bytes }

  // The file can be read, and has just the keepsakes that were set aside.
  claim if succeeds {
    identical(scene.decode(result).origin, middle_of(capture))
      and scene.decode(result).keepsakes
        == keepsakes.set_aside(capture, plan.keepsakes, middle_of(capture))
  }

  // Unpacking it succeeds, and gives a splat for each of those.
  claim if succeeds { scene.decode(result).is_restored_as(scene.unpack(result)) }

  // Whatever the budget is, every splat in a keepsake region comes back, close to how it was.
  claim if succeeds {
    every splat in capture {
      if keepsakes.is_protected(splat, plan.keepsakes) {
        any kept in scene.unpack(result) { rounded.is_faithful(kept, splat, middle_of(capture)) }
      }
    }
  }

  // If the room fits however finely it's packed, it isn't packed coarsely while bytes go unused.
  spec alone = keepsakes_alone(capture, plan)
  spec others = forest_of_others(capture, plan, alone.origin)
  claim if succeeds
      and every log_price: F64 { file_at(log_price, others, alone).size <= most_bytes } {
    result == file_at(budget.lowest, others, alone)
      or budget.is_full(result.size, alone.encode().size, most_bytes)
  }

  // What's needed doesn't depend on the budget, so a second try with that much isn't refused.
  spec least = keepsakes_alone(capture, plan).encode().size
  claim if least <= most_bytes {
    succeeds
  } else {
    fails TooSmall(refusal) and refusal.needed == least
  }

  base = keepsakes_alone(capture, plan)
  smallest = base.encode()
  if smallest.size > most_bytes {
    fail TooSmall { needed: smallest.size, splats: base.keepsakes.size }
  }

  forest = forest_of_others(capture, plan, base.origin)
  prove is_base(base) and has_keepsakes_of(smallest, base)
  file = fill_budget(most_bytes, smallest, forest, base)
  prove has_keepsakes_of(file, base)
  file
}
