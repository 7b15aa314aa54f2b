// What the viewpoints make of each splat that isn't a keepsake, and how it's best rounded.
//
// Every choice trades error against bits. Error is the squared change in color, added up over the
// viewpoints' pixels, and a *price* is how much error is accepted to save one bit. The constants
// here were tuned on the sample room.
import math { tau }
import vectors { Vec3 }
import ./camera { Camera }
import ./grid
import ./render { Sight }
import ./rounded { Grade, Rounded, ShapeSource }
import ./splat { Splat }

const unseen_share = 1e-3  // how much a splat counts when it's out of sight, compared with in view
const least_weight = 1e-9
const least_contrast = 0.0015  // Even on a plain wall, a splat that's moved can leave a gap.
const exposure = 4e-5          // A hidden splat that grows can come into view.
const hole_error = 0.1         // for each unit of weight that's dropped

// These scale the steps that colors and positions are rounded to.
const color_slack = 1.5
const position_slack = 4.0
const widest_step = 1.5  // in the splat's own widths

pub data Candidate {
  splat: Splat,
  weight: F64,  // how many pixels' worth of it is seen, which is what an error in its color costs
  detail: F64,  // what an error in its position or its outline costs
  blur: F64,    // the variance that the nearest viewpoint's pixels add to its size
}

// A splat that nobody sees still gets a little weight, so that spare bytes go to the rest of the
// room, and don't go unused.
pub fn Candidate.new(splat: Splat, sight: Sight, cameras: [Camera]) -> Candidate {
  var pixel = F64.infinity()
  for view in cameras {
    distance = (splat.position.to_f64() - view.position.to_f64()).length()
    pixel = min(pixel, max(distance, 1e-9) / view.focal_length)
  }

  pixels_across = min(splat.girth() / pixel, 100.0)
  in_view = splat.opacity * tau * pixels_across * pixels_across
  weight = sight.weight + unseen_share * in_view + least_weight

  // No two colors on a screen differ by more than 3, though a capture's may.
  contrast = sight.contrast.min_ignoring_nan(3.0 * sight.weight)
  Candidate {
    splat,
    weight,
    detail: contrast + least_contrast * weight + exposure * in_view,
    blur: camera.blur * pixel * pixel,
  }
}

// Returns how wide it looks from the nearest viewpoint.
pub fn Candidate.width(self) -> F64 { (F64(@splat.girth()).powi(2) + @blur).sqrt() }

pub fn Candidate.error_if_dropped(self) -> F64 { hole_error * @weight }

// Rounding error grows with the square of the step, so the best step goes with the square root of
// the price.
pub fn Candidate.round(
  self,
  origin: Vec3<F32>,
  price: F64,
  size: F32,
  source: ShapeSource,
) -> Rounded {
  color_step = color_slack * (price / @weight).sqrt()
  grade: Grade = (512.0 * color_step).log2().round().to_int_clamped(0, rounded.coarsest_grade)
  position_step =
    @width() * (position_slack * (price / @detail).sqrt()).clamp(1.0 / 128.0, widest_step)
  cell = grid.cell_for(origin, @splat.position, F32(position_step))
  rounded.round(@splat, cell, grade, size, source)
}
