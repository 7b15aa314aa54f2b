// Takes the splats in a tour's `leave_out` boxes out of a capture, before it's packed or drawn.
import ./keepsakes
import ./splat { Splat }
import ./tour { Tour }

// A keepsake's splat is never dropped, so it stays even if one of the boxes covers it.
pub fn is_left_out(splat: Splat, plan: Tour) -> Bool {
  spec is_in_a_box = any region in plan.leave_out {
    region.low[0] <= splat.position.x <= region.high[0]
      and region.low[1] <= splat.position.y <= region.high[1]
      and region.low[2] <= splat.position.z <= region.high[2]
  }

  claim result == (is_in_a_box and not keepsakes.is_protected(splat, plan.keepsakes))

  plan.leave_out.any(region => region.contains(splat.position))
    and not keepsakes.is_protected(splat, plan.keepsakes)
}

// Returns the capture as it would be if it had never had the splats that are left out.
pub fn remainder(take capture: List<Splat>, plan: Tour) -> List<Splat> {
  claim identical(result, (old capture).filter(splat => not is_left_out(splat, plan)))
  claim if plan.leave_out.is_empty() { identical(result, old capture) }

  // Whatever the boxes are, no keepsake loses a splat.
  claim identical(
    result.filter(splat => keepsakes.is_protected(splat, plan.keepsakes)),
    (old capture).filter(splat => keepsakes.is_protected(splat, plan.keepsakes)),
  )

  proof keepsakes_stay(capture, plan)
  capture.retain(splat => not is_left_out(splat, plan))
  capture
}

// Wherever it is in the capture, and whatever it's like, a splat that's left out leaves no trace.
pub proof fn has_no_effect(before: List<Splat>, splat: Splat, after: List<Splat>, plan: Tour) {
  require is_left_out(splat, plan) and before.size + after.size < Size.max_items()

  claim identical(remainder(before + [splat] + after, plan), remainder(before + after, plan))
}

proof fn keepsakes_stay(capture: [Splat], plan: Tour) {
  claim identical(
    capture
      .filter(splat => not is_left_out(splat, plan))
      .filter(splat => keepsakes.is_protected(splat, plan.keepsakes)),
    capture.filter(splat => keepsakes.is_protected(splat, plan.keepsakes)),
  )

  if not capture.is_empty() { keepsakes_stay(capture[..capture.size - 1], plan) }
}
