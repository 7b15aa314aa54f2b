import ./fixtures { cloud, outline_error }
import ./scene { Scene }
import ./splat { Splat }

fn seen(splats: [Splat]) -> List<Candidate> {
  splats.map(splat => Candidate { splat, weight: 1.0, detail: 1.0, blur: 0.0 })
}

fn shared_at(price: F64, splats: [Splat]) -> Scene {
  book = train(seen(splats))
  var others = seen(splats).map(one => {
    (source, size) = book.choose(one, price)
    one.round(Vec3.zero(), 0.0, size, source)
  })

  shapes = keep_used(book.shapes(), edit others)
  Scene { origin: Vec3.zero(), codebook: shapes, keepsakes: [], others }
}

test "three shapes at many sizes need three entries, commonest first" {
  kinds = cloud(3, 1)
  splats = List.filled_by(300, i => {
    kind = kinds[[0, 1, 1, 2, 2, 2][i % 6]]
    Splat { ..kind, size: kind.size * F32(i + 1) }
  })

  packed = shared_at(1e-3, splats)
  expect packed.codebook.size == 3
  expect packed.others[..4].map(one => one.source)
    == [:shared(2), :shared(1), :shared(1), :shared(0)]
  for i, restored in packed.splats() { expect outline_error(splats[i], restored) < 0.035 }
}

test "the higher the price, the more is shared" {
  splats = cloud(500, 2)
  expect shared_at(1e-12, splats).codebook.is_empty()
  expect shared_at(0.05, splats).codebook.size > 8
  expect shared_at(100.0, splats).codebook.size < shared_at(0.05, splats).codebook.size

  // None of these is thin enough to need a shape of its own kind.
  plump = splats.map(one => Splat { ..one, size: one.size.map(length => length.pow(0.2)) })
  expect shared_at(100.0, plump).codebook.size == 1
}

test "needles that point every way don't come back as balls" {
  needles = cloud(100, 3).map(one => Splat { ..one, size: vec3(0.2, 0.001, 0.001) })
  for restored in shared_at(0.05, needles).splats() { expect restored.girth() < 0.0021 }
}

// The last 5% is for rounding.
test "at any price, sharing a shape at most doubles a splat's width" (
  count: u8,
  seed: Int,
  log_price: i8,
) {
  splats = cloud(count, seed).map(one => Splat { ..one, size: one.size.times(one.size) })
  for i, restored in shared_at(F64(1).ldexp(log_price / 8), splats).splats() {
    expect restored.girth() <= 2.1 * splats[i].girth()
  }
}

test "no splats need no shapes" { expect shared_at(1.0, []).codebook.is_empty() }
