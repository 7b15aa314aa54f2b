// Packs a capture into a budget.
import arrays
import parallel
import vectors { Vec3, vec3 }
import ./budget
import ./camera { Camera }
import ./candidate { Candidate }
import ./codebook
import ./keepsakes
import ./render
import ./scene { Scene }
import ./splat { Splat }
import ./tour { Tour }

const bits_per_splat = 45.0

// `needed` is the size of a file that has only the keepsakes, which have `splats` splats.
pub data TooSmall { needed: Size, splats: Size }

// Returns a point among most of the splats, wherever the stray ones are.
fn middle_of(capture: [Splat]) -> Vec3<F32> {
  if capture.is_empty() { return Vec3.zero() }
  stride = capture.size.ceil_div(1001)
  some_splats = List.filled_by(capture.size / stride, i => capture[i * stride].position)
  [x, y, z] = arrays.map([0, 1, 2], axis => {
    some_splats.map(position => position.component(axis)).sorted_by(x => x)[some_splats.size / 2]
  })

  vec3(x, y, z)
}

fn candidates(capture: [Splat], plan: Tour) -> List<Candidate> {
  cameras = plan.viewpoints.map(view => Camera(view))
  sights = render.measure(cameras, capture)
  var others = List<Size>()
  for i, splat in capture {
    if not keepsakes.is_protected(splat, plan.keepsakes) { others.push(i) }
  }

  parallel.map(others, i => Candidate(capture[i], sights[i], cameras))
}

fn scene_at(price: F64, all: [Candidate], base: Scene) -> Scene {
  chosen = parallel.filter(all, one => one.error_if_dropped() > price * bits_per_splat)
  book = codebook.train(chosen)
  var others = parallel.map(chosen, one => {
    (source, size) = book.choose(one, price)
    one.round(base.origin, price, size, source)
  })

  shapes = book.keep_used(edit others)
  parallel.sort_by_int(edit others, splat => splat.cell.rank())
  Scene { ..base, codebook: shapes, others }
}

fn keepsakes_alone(capture: [Splat], plan: Tour) -> Scene {
  origin = middle_of(capture)
  Scene { origin, keepsakes: keepsakes.set_aside(capture, plan.keepsakes, origin) }
}

pub fn pack(capture: [Splat], plan: Tour, most_bytes: Size) -> List<u8> {
  claim if succeeds { result.size <= most_bytes }

  base = keepsakes_alone(capture, plan)
  smallest = base.encode()
  if smallest.size > most_bytes {
    fail TooSmall { needed: smallest.size, splats: base.keepsakes.size }
  }

  all = candidates(capture, plan)
  budget.fill(most_bytes, smallest, price => scene_at(price, all, base).encode())
}
