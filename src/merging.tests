import vectors { vec3 }
import ./fixtures { ball, cloud }
import ./splat { Splat }

fn forest_of(splats: [Splat]) -> Forest {
  grow(splats.size, i => Candidate { splat: splats[i], weight: 1.0, detail: 0.01, blur: 1e-6 })
}

fn bead(x: F32, red: F32) -> Splat { ball(vec3(x, 0.0, 0.0), 1.0, vec3(red, 0.0, 0.0)) }

test "as the price rises, like splats are merged, and then all are dropped" {
  forest = forest_of([bead(0.0, 0.0), bead(0.1, 1.0), bead(0.2, 0.0), bead(0.3, 1.0)])
  expect forest.cut(0.0).candidates.size == 4
  expect forest.cut(1e-3).candidates
      .map(one => (one.splat.color.x, one.weight))
      .sorted_by(pair => pair)
    == [(0.0, 2.0), (1.0, 2.0)]
  expect forest.cut(1e-3).last_leaves.sorted() == [2, 3]
  expect forest.cut(1.0).candidates.is_empty()
}

test "at no price, every splat comes back once" (count: u8, seed: Int) {
  splats = cloud(count / 4, seed)
  kept = forest_of(splats).cut(0.0).candidates.map(one => one.splat)
  expect kept.size == splats.size and splats.all(splat => kept.has(splat))
}

test "a long run of identical splats becomes one for each grove" {
  set_time_limit(120s)
  merged = forest_of(List.filled(grove_size + 5, bead(0.0, 1.0))).cut(1e-3).candidates
  expect merged.map(one => one.weight) == [F64(grove_size), 5.0]
}

test "at any price, each splat has a last leaf of its own" (count: u8, seed: Int, log_price: i8) {
  forest = forest_of(cloud(count / 4, seed))
  cut = forest.cut(F64(1).ldexp(log_price / 8))
  expect Set.of(cut.last_leaves).size == cut.candidates.size == cut.last_leaves.size
  expect cut.last_leaves.all(leaf => leaf < count / 4)
}
