// Spends the bytes that the keepsakes leave on the rest of the room.
//
// One price decides what's dropped, merged and rounded, and so how large the file is. The only way
// to learn that size is to make the file, so the price is searched for. There are three searches,
// and each runs only if the one before leaves too much of the budget unused:
//
// 1. Follow the slope. In most rooms the size changes smoothly with the price, and a few guesses
//    find it.
// 2. Halve the gap between a price that fits and one that doesn't. Where many splats are alike, the
//    size is level and then very steep, and guesses from its slope only creep toward the budget.
// 3. Splice across the gap. Where they're so alike that the size jumps, no one price will do, so
//    part of the room is packed more finely than the rest.
//
// budget.stet has the searches themselves, and says how much is enough.
import ./budget { Found, LogPrice }
import ./draft { Draft }
import ./merging { Forest }
import ./scene { Scene }

// `base` has just the keepsakes, and `smallest` is its file. `forest` has the other splats.
pub fn fill(most_bytes: Size, take smallest: List<u8>, forest: Forest, base: Scene) -> List<u8> {
  proved require smallest.size <= most_bytes
  claim result.size <= most_bytes
  claim if is_base(base) and has_keepsakes_of(old smallest, base) { has_keepsakes_of(result, base) }
  claim if every log_price: LogPrice { file_at(log_price, forest, base).size <= most_bytes } {
    result == file_at(budget.lowest, forest, base)
      or budget.is_full(result.size, (old smallest).size, most_bytes)
  }

  guessed = budget.follow_slope(most_bytes, smallest, log_price => file_at(log_price, forest, base))
  halved = budget.halve_gap(most_bytes, guessed, log_price => file_at(log_price, forest, base))
  splice_gap(most_bytes, halved, forest, base)
}

// The file is that of a scene with the same keepsakes as `base`, and with all of its shapes.
pub spec fn has_keepsakes_of(file: [u8], base: Scene) -> Bool {
  opaque

  any whole: Scene {
    scene.is_file_of(file, whole)
      and whole.has_shapes()
      and identical(whole.origin, base.origin)
      and whole.keepsakes == base.keepsakes
  }
}

// Its origin can be stored, and its keepsakes need no codebook.
pub spec fn is_base(base: Scene) -> Bool {
  base.origin.is_finite() and every splat in base.keepsakes { splat.source is :own(_) }
}

fn file_of(take others: Draft, base: Scene) -> List<u8> {
  claim if is_base(base) { has_keepsakes_of(result, base) }

  others.into_scene(base).encode()
}

pub fn file_at(log_price: LogPrice, forest: Forest, base: Scene) -> List<u8> {
  claim if is_base(base) { has_keepsakes_of(result, base) }

  price = log_price.exp2()
  file_of(Draft(forest.cut(price), price, base.origin), base)
}

// How the finer part of a splice is packed, in the order that they're tried. The first is nearly
// always enough. But in a file that's dense enough to be padded, one more splat can take thousands
// of bytes. Splats that are rounded at no price each have their own shape, and so aren't dense.
type Refinement =
  | lower_price                 // It's cut and rounded at the price that was too large.
  | own_shapes                  // It has the same splats as the rest, rounded at no price.
  | more_splats_and_own_shapes  // Those ran out, so it's cut at the lower price too.

fn Refinement.draft(self, gap: budget.Gap, forest: Forest, base: Scene) -> Draft {
  (higher, lower) = (gap.fits.exp2(), gap.too_large.exp2())
  match self {
    :lower_price => Draft(forest.cut(lower), price: lower, origin: base.origin)
    :own_shapes => Draft(forest.cut(higher), price: 0.0, origin: base.origin)
    :more_splats_and_own_shapes => Draft(forest.cut(lower), price: 0.0, origin: base.origin)
  }
}

// Moves a seam through the room, with a finer draft on one side, until the file is enough.
fn splice_gap(most_bytes: Size, take found: Found, forest: Forest, base: Scene) -> List<u8> {
  proved require found.file.size <= most_bytes
  spec first = (old found).file
  claim first.size <= result.size <= most_bytes
  claim if (old found).gap is none { result == first }
  claim if is_base(base) and has_keepsakes_of(first, base) { has_keepsakes_of(result, base) }

  gap = found.gap else return found.file
  price = gap.fits.exp2()
  coarse = Draft(forest.cut(price), price, base.origin)
  var file = take found.file
  for refinement in Refinement.all {
    if budget.is_enough(file.size, most_bytes) { break }
    fine = refinement.draft(gap, forest, base)
    file = budget.halve_steps(most_bytes, file, forest.leaf_count, seam => {
      file_of(draft.splice(fine, coarse, seam), base)
    })
  }

  file
}
