// Takes the splats in a tour's `leave_out` boxes out of a capture, before it's packed or drawn.
import ./keepsakes
import ./splat { Splat }
import ./tour { Tour }

// A keepsake's splat is never dropped, so it stays even if one of the boxes covers it.
pub fn is_left_out(splat: Splat, tour: Tour) -> Bool {
  spec is_in_a_box = any region in tour.leave_out {
    region.low[0] <= splat.position.x <= region.high[0]
      and region.low[1] <= splat.position.y <= region.high[1]
      and region.low[2] <= splat.position.z <= region.high[2]
  }

  claim result == (is_in_a_box and not keepsakes.is_protected(splat, tour.keepsakes))

  tour.leave_out.any(region => region.contains(splat.position))
    and not keepsakes.is_protected(splat, tour.keepsakes)
}

// Returns the room, which is the capture as if it had never had the splats that are left out.
pub fn remainder(take capture: List<Splat>, tour: Tour) -> List<Splat> {
  claim identical(result, (old capture).filter(splat => not is_left_out(splat, tour)))
  claim if tour.leave_out.is_empty() { identical(result, old capture) }

  // Whatever the boxes are, no keepsake loses a splat.
  claim identical(
    result.filter(splat => keepsakes.is_protected(splat, tour.keepsakes)),
    (old capture).filter(splat => keepsakes.is_protected(splat, tour.keepsakes)),
  )

  proof keepsakes_stay(capture, tour)
  capture.retain(splat => not is_left_out(splat, tour))
  capture
}

// Wherever it is in the capture, and whatever it's like, a splat that's left out leaves no trace.
pub proof fn has_no_effect(before: List<Splat>, splat: Splat, after: List<Splat>, tour: Tour) {
  require is_left_out(splat, tour) and before.size + after.size < Size.max_items()

  claim identical(remainder(before + [splat] + after, tour), remainder(before + after, tour))
}

proof fn keepsakes_stay(capture: [Splat], tour: Tour) {
  claim identical(
    capture
      .filter(splat => not is_left_out(splat, tour))
      .filter(splat => keepsakes.is_protected(splat, tour.keepsakes)),
    capture.filter(splat => keepsakes.is_protected(splat, tour.keepsakes)),
  )

  if not capture.is_empty() { keepsakes_stay(capture[..capture.size - 1], tour) }
}
