// Sets aside the splats in keepsake regions, before anything is dropped or merged.
import vectors { Vec3 }
import ./rounded { Rounded }
import ./splat { Splat }
import ./tour { Keepsake }

pub fn is_protected(splat: Splat, regions: [Keepsake]) -> Bool {
  regions.any(region => region.contains(splat.position))
}

// Returns one finely rounded splat for each that's in a region, in spatial order.
pub fn set_aside(capture: [Splat], regions: [Keepsake], origin: Vec3<F32>) -> List<Rounded> {
  inside = capture.filter(splat => is_protected(splat, regions))
  var kept = inside.map(splat => rounded.round_finely(splat, origin))
  kept.sort_by_int(splat => splat.cell.rank())
  kept
}
