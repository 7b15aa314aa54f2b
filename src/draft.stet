// The splats outside the keepsakes, rounded at a price but not yet put in a file's order.
import parallel
import vectors { Vec3 }
import ./candidate { Candidate }
import ./codebook
import ./rounded { Rounded }
import ./scene { Scene }
import ./shape { Shape }

// It may have shapes that no splat uses. `places` has each splat's place, as a Candidate does.
pub type Draft { shapes: List<Shape>, splats: List<Rounded>, places: List<Size> }

pub fn Draft.new(chosen: [Candidate], price: F64, origin: Vec3<F32>) -> Draft {
  book = codebook.train(chosen)
  splats = parallel.map(chosen, one => {
    (source, size) = book.choose(one, price)
    one.round(origin, price, size, source)
  })

  Draft { shapes: book.shapes(), splats, places: chosen.map(one => one.place) }
}

// Returns the room as `fine` has it before the place `seam`, and as `coarse` has it from there on.
// So moving the seam by one place adds at most one splat. A merged splat's place is its last
// member's, so it stays until all that replace it are in, and leaves no hole.
pub fn splice(fine: Draft, coarse: Draft, seam: Size) -> Draft {
  var both = Draft { shapes: fine.shapes + coarse.shapes, splats: [], places: [] }
  for i, place in fine.places {
    if place < seam { both.add(fine.splats[i], place, first_shape: 0) }
  }

  for i, place in coarse.places {
    if place >= seam {
      both.add(coarse.splats[i], place, first_shape: fine.shapes.size)
    }
  }

  both
}

// `first_shape` is where the shapes of the splat's own draft start in this one.
fn Draft.add(edit self, take splat: Rounded, place: Size, first_shape: Size) {
  if splat.source is :shared(index) { splat.source = :shared(first_shape + index) }
  @splats.push(splat)
  @places.push(place)
}

// Returns the scene that has these splats beside the keepsakes of `base`.
pub fn Draft.into_scene(take self, base: Scene) -> Scene {
  claim identical(result.origin, base.origin) and result.keepsakes == base.keepsakes
  claim every splat in result.others { splat.has_shape(result.codebook.size) }

  var others = take @splats
  shapes = codebook.keep_used(@shapes, edit others)
  parallel.sort_by_int(edit others, splat => splat.cell.rank())
  Scene { ..base, codebook: shapes, others }
}
