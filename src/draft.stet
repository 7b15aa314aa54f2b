// The splats outside the keepsakes, rounded at a price but not yet put in a file's order.
import parallel
import vectors { Vec3 }
import ./codebook
import ./merging { Cut }
import ./rounded { Rounded }
import ./scene { Scene }
import ./shape { Shape }

// It may have shapes that no splat uses. `last_leaves` has a number for each splat, as in a Cut.
pub type Draft { shapes: List<Shape>, splats: List<Rounded>, last_leaves: List<Size> }

pub fn Draft.new(take cut: Cut, price: F64, origin: Vec3<F32>) -> Draft {
  book = codebook.train(cut.candidates)
  splats = parallel.map(cut.candidates, one => {
    (source, size) = book.choose(one, price)
    one.round(origin, price, size, source)
  })

  Draft { shapes: book.shapes(), splats, last_leaves: take cut.last_leaves }
}

// Returns the room as `fine` has it before the leaf `seam`, and as `coarse` has it from there on.
// So moving the seam by one leaf adds at most one splat. A merged splat goes by its last leaf, so
// it stays until all that replace it are in, and leaves no hole.
pub fn splice(fine: Draft, coarse: Draft, seam: Size) -> Draft {
  var both = Draft { shapes: fine.shapes + coarse.shapes, splats: [], last_leaves: [] }
  for i, last_leaf in fine.last_leaves {
    if last_leaf < seam { both.add(fine.splats[i], last_leaf, first_shape: 0) }
  }

  for i, last_leaf in coarse.last_leaves {
    if last_leaf >= seam {
      both.add(coarse.splats[i], last_leaf, first_shape: fine.shapes.size)
    }
  }

  both
}

// `first_shape` is where the shapes of the splat's own draft start in this one.
fn Draft.add(edit self, take splat: Rounded, last_leaf: Size, first_shape: Size) {
  if splat.source is :shared(index) { splat.source = :shared(first_shape + index) }
  @splats.push(splat)
  @last_leaves.push(last_leaf)
}

// Returns the scene that has these splats beside the keepsakes of `base`.
pub fn Draft.into_scene(take self, base: Scene) -> Scene {
  claim identical(result.origin, base.origin) and result.keepsakes == base.keepsakes
  claim every splat in result.others { splat.has_shape(result.codebook.size) }

  var others = take @splats
  shapes = codebook.keep_used(@shapes, edit others)
  parallel.sort_by_int(edit others, splat => splat.cell.rank())
  Scene { ..base, codebook: shapes, others }
}
