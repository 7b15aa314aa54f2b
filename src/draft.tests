import ./candidate { Candidate }
import ./fixtures { cloud }
import ./splat { Splat }

const bare = Scene { origin: Vec3.zero(), keepsakes: [] }

// Has every `stride`th splat of a cloud.
fn draft_of(stride: Size, price: F64) -> Draft {
  splats = cloud(120, 1)
  last_leaves: List<Size> = List.filled_by(120 / stride, i => i * stride)
  candidates =
    last_leaves.map(i => Candidate { splat: splats[i], weight: 1.0, detail: 1.0, blur: 0.0 })
  Draft(Cut { candidates, last_leaves }, price, Vec3.zero())
}

fn restored(take whole: Draft) -> List<Splat> { whole.into_scene(bare).splats() }

test "a splice has each side's own splats, with their own shapes" {
  (fine, coarse, seam) = (draft_of(1, 0.01), draft_of(2, 0.1), each(0, 1, 2, 61, 120))
  both = restored(splice(fine, coarse, seam))
  expect both.size == seam + (120 - seam) / 2
  expect both.count(one => restored(fine).has(one)) == seam
  expect both.count(one => restored(coarse).has(one)) == (120 - seam) / 2
}

test "a splice with its seam at one end is the draft on the other side" {
  (fine, coarse) = (draft_of(1, 0.01), draft_of(2, 0.1))
  expect splice(fine, coarse, 0).into_scene(bare) == coarse.into_scene(bare)
  expect splice(fine, coarse, 120).into_scene(bare) == fine.into_scene(bare)
}
