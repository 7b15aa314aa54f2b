// The splats outside the keepsakes, rounded at a price but not yet put in a file's order.
import parallel
import vectors { Vec3 }
import ./candidate { Candidate }
import ./codebook
import ./rounded { Rounded }
import ./scene { Scene }
import ./shape { Shape }

// It may have shapes that no splat uses.
pub type Draft { shapes: List<Shape>, splats: List<Rounded> }

pub fn Draft.new(chosen: [Candidate], price: F64, origin: Vec3<F32>) -> Draft {
  book = codebook.train(chosen)
  splats = parallel.map(chosen, one => {
    (source, size) = book.choose(one, price)
    one.round(origin, price, size, source)
  })

  Draft { shapes: book.shapes(), splats }
}

// Returns the scene that has these splats beside the keepsakes of `base`.
pub fn Draft.into_scene(take self, base: Scene) -> Scene {
  claim identical(result.origin, base.origin) and result.keepsakes == base.keepsakes
  claim every splat in result.others { splat.has_shape(result.codebook.size) }

  var others = take @splats
  shapes = codebook.keep_used(@shapes, edit others)
  parallel.sort_by_int(edit others, splat => splat.cell.rank())
  Scene { ..base, codebook: shapes, others }
}
