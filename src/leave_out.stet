// Takes the splats in a tour's `leave_out` boxes out of a capture, before it's packed or drawn.
import ./keepsakes
import ./splat { Splat }
import ./tour { Tour }

// A keepsake's splat is never dropped, so it stays even if one of the boxes covers it.
pub fn is_left_out(splat: Splat, plan: Tour) -> Bool {
  plan.leave_out.any(region => region.contains(splat.position))
    and not keepsakes.is_protected(splat, plan.keepsakes)
}

// Returns the capture as it would be if it had never had the splats that are left out.
pub fn remainder(take capture: List<Splat>, plan: Tour) -> List<Splat> {
  capture.retain(splat => not is_left_out(splat, plan))
  capture
}
