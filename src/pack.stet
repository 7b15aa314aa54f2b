// Packs a room into a budget. The room is a capture's splats, less any that were left out.
import parallel
import vectors { Vec3, vec3 }
import ./budget
import ./camera { Camera }
import ./candidate { Candidate }
import ./filling { file_at, has_keepsakes_of, is_base }
import ./grid
import ./keepsakes
import ./merging { Forest }
import ./render
import ./rounded
import ./scene { Scene }
import ./splat { Splat }
import ./tour { Tour }

// `needed` is the size of a file that has only the keepsakes, which have `splats` splats.
pub data TooSmall { needed: Size, splats: Size }

// At most half of the splats are on either side of it.
spec fn is_median(middle: F32, room: [Splat], axis: vectors.Axis) -> Bool {
  opaque

  2 * room.count(splat => splat.position.component(axis) < middle) <= room.size
    and 2 * room.count(splat => splat.position.component(axis) > middle) <= room.size
}

fn median(room: [Splat], axis: vectors.Axis) -> F32 {
  require not room.is_empty()
  claim if every splat in room { splat.position.is_finite() } {
    result.is_finite() and is_median(result, room, axis)
  }

  var coordinates = room.map(splat => splat.position.component(axis))
  parallel.sort_by(edit coordinates, x => x)
  half = room.size / 2
  middle = coordinates[half]

  // Whatever is less comes before it, and whatever is greater comes after.
  proof if every splat in room { splat.position.is_finite() } {
    prove every x in coordinates { x.is_finite() }
    prove every x in coordinates[half..] { not (x < middle) }
    count_join(coordinates[..half], coordinates[half..], x => x < middle)
    count_join(coordinates[..half + 1], coordinates[half + 1..], x => x > middle)
    prove coordinates.count(x => x < middle) <= half
    prove coordinates.count(x => x > middle) <= room.size - half - 1
  }

  middle
}

// Returns a point among most of the splats, wherever the stray ones are.
pub fn middle_of(room: [Splat]) -> Vec3<F32> {
  claim if every splat in room { splat.position.is_finite() } {
    result.is_finite()
      and is_median(result.x, room, 0)
      and is_median(result.y, room, 1)
      and is_median(result.z, room, 2)
  }

  if room.is_empty() { return Vec3.zero() }
  vec3(median(room, 0), median(room, 1), median(room, 2))
}

// Keepsakes take part in the measuring, since they hide what's behind them, but they never enter
// the forest, where splats are merged or dropped. Nor does a splat that's too faint to draw, since
// even rounding it could make it show.
fn forest_of_others(room: [Splat], tour: Tour, origin: Vec3<F32>) -> Forest {
  cameras =
    tour.viewpoints.map(view => Camera(view)) + tour.walks.flat_map(walk => walk.stop_cameras())
  sights = render.measure(cameras, room)
  ranked = parallel.filled_by(room.size, i => (grid.locate(origin, room[i].position).rank(), i))
  var others = parallel.filter(ranked, ((_, i)) => {
    room[i].opacity >= camera.faintest and not keepsakes.is_protected(room[i], tour.keepsakes)
  })

  parallel.sort_by_int(edit others, ((rank, _)) => rank)
  merging.grow(others.size, at => {
    (_, i) = others[at]
    Candidate(room[i], sights[i], cameras)
  })
}

fn keepsakes_alone(room: [Splat], tour: Tour) -> Scene {
  claim result.keepsakes == keepsakes.set_aside(room, tour.keepsakes, result.origin)
  claim result.others.is_empty() and result.codebook.is_empty()
  claim identical(result.origin, middle_of(room))

  origin = middle_of(room)
  Scene { origin, keepsakes: keepsakes.set_aside(room, tour.keepsakes, origin) }
}

pub fn pack(room: [Splat], tour: Tour, most_bytes: Size) -> List<u8> {
  proved require every splat in room { splat.is_captured() }
  claim if succeeds { result.size <= most_bytes }

  // The file can be read, and has just the keepsakes that were set aside.
  claim if succeeds {
    identical(scene.decode(result).origin, middle_of(room))
      and scene.decode(result).keepsakes
        == keepsakes.set_aside(room, tour.keepsakes, middle_of(room))
  }

  // Unpacking it succeeds, and gives a splat for each of those.
  claim if succeeds { scene.decode(result).is_restored_as(scene.unpack(result)) }

  // Whatever the budget is, every splat in a keepsake region comes back, close to how it was.
  claim if succeeds {
    every splat in room {
      if keepsakes.is_protected(splat, tour.keepsakes) {
        any kept in scene.unpack(result) { rounded.is_faithful(kept, splat, middle_of(room)) }
      }
    }
  }

  // If the room fits however finely it's packed, it isn't packed coarsely while bytes go unused.
  spec alone = keepsakes_alone(room, tour)
  spec others = forest_of_others(room, tour, alone.origin)
  claim if succeeds and every log_price: budget.LogPrice {
    file_at(log_price, others, alone).size <= most_bytes
  } {
    result == file_at(budget.lowest, others, alone)
      or budget.is_full(result.size, alone.encode().size, most_bytes)
  }

  // What's needed doesn't depend on the budget, so a second try with that much isn't refused.
  spec least = keepsakes_alone(room, tour).encode().size
  claim if least <= most_bytes {
    succeeds
  } else {
    fails TooSmall(refusal) and refusal.needed == least
  }

  base = keepsakes_alone(room, tour)
  smallest = base.encode()
  if smallest.size > most_bytes {
    fail TooSmall { needed: smallest.size, splats: base.keepsakes.size }
  }

  forest = forest_of_others(room, tour, base.origin)
  prove is_base(base) and has_keepsakes_of(smallest, base)
  file = filling.fill(most_bytes, smallest, forest, base)
  prove has_keepsakes_of(file, base)
  file
}
