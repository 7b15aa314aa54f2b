// Packs a capture into a budget.
import parallel
import vectors { Vec3, vec3 }
import ./budget
import ./camera { Camera }
import ./candidate { Candidate }
import ./codebook
import ./grid
import ./keepsakes
import ./merging { Forest }
import ./render
import ./scene { Scene }
import ./splat { Splat }
import ./tour { Tour }

// `needed` is the size of a file that has only the keepsakes, which have `splats` splats.
pub data TooSmall { needed: Size, splats: Size }

fn median(positions: [Vec3<F32>], axis: vectors.Axis) -> F32 {
  positions.map(position => position.component(axis)).sorted_by(x => x)[positions.size / 2]
}

// Returns a point among most of the splats, wherever the stray ones are.
fn middle_of(capture: [Splat]) -> Vec3<F32> {
  if capture.is_empty() { return Vec3.zero() }
  stride = capture.size.ceil_div(1001)
  positions = List.filled_by(capture.size / stride, i => capture[i * stride].position)
  vec3(median(positions, 0), median(positions, 1), median(positions, 2))
}

// Keepsakes take part in the measuring, since they hide what's behind them, but they never enter
// the forest, which is the only place where a splat is merged or dropped.
fn forest_of_others(capture: [Splat], plan: Tour, origin: Vec3<F32>) -> Forest {
  cameras = plan.viewpoints.map(view => Camera(view))
  sights = render.measure(cameras, capture)
  ranked =
    parallel.filled_by(capture.size, i => (grid.locate(origin, capture[i].position).rank(), i))
  var others =
    parallel.filter(ranked, ((_, i)) => not keepsakes.is_protected(capture[i], plan.keepsakes))
  parallel.sort_by_int(edit others, ((rank, _)) => rank)
  merging.grow(others.size, at => {
    (_, i) = others[at]
    Candidate(capture[i], sights[i], cameras)
  })
}

fn scene_at(price: F64, forest: Forest, base: Scene) -> Scene {
  chosen = forest.cut(price)
  book = codebook.train(chosen)
  var others = parallel.map(chosen, one => {
    (source, size) = book.choose(one, price)
    one.round(base.origin, price, size, source)
  })

  shapes = book.keep_used(edit others)
  parallel.sort_by_int(edit others, splat => splat.cell.rank())
  Scene { ..base, codebook: shapes, others }
}

fn keepsakes_alone(capture: [Splat], plan: Tour) -> Scene {
  claim result.keepsakes == keepsakes.set_aside(capture, plan.keepsakes, result.origin)
  claim result.others.is_empty() and result.codebook.is_empty()

  origin = middle_of(capture)
  Scene { origin, keepsakes: keepsakes.set_aside(capture, plan.keepsakes, origin) }
}

fn has_keepsakes_of(file: [u8], base: Scene) -> Bool {
  found = scene.decode(file) catch _ { return false }
  found.origin == base.origin and found.keepsakes == base.keepsakes
}

pub fn pack(capture: [Splat], plan: Tour, most_bytes: Size) -> List<u8> {
  claim if succeeds { result.size <= most_bytes }
  claim if succeeds { has_keepsakes_of(result, keepsakes_alone(capture, plan)) }

  // What's needed doesn't depend on the budget, so a second try with that much isn't refused.
  spec least = keepsakes_alone(capture, plan).encode().size
  claim if least <= most_bytes {
    succeeds
  } else {
    fails TooSmall(refusal) and refusal.needed == least
  }

  base = keepsakes_alone(capture, plan)
  smallest = base.encode()
  if smallest.size > most_bytes {
    fail TooSmall { needed: smallest.size, splats: base.keepsakes.size }
  }

  forest = forest_of_others(capture, plan, base.origin)
  file = budget.fill(most_bytes, smallest, price => scene_at(price, forest, base).encode())
  if not has_keepsakes_of(file, base) {
    panic("the packed file doesn't read back with its keepsakes")
  }

  file
}
