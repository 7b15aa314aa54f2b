// Sets aside the splats in keepsake regions, before anything is dropped or merged.
import vectors { Vec3 }
import ./rounded { Rounded }
import ./splat { Splat }
import ./tour { Region }

pub fn is_protected(splat: Splat, regions: [Region]) -> Bool {
  claim result == any region in regions {
    region.low[0] <= splat.position.x <= region.high[0]
      and region.low[1] <= splat.position.y <= region.high[1]
      and region.low[2] <= splat.position.z <= region.high[2]
  }

  regions.any(region => region.contains(splat.position))
}

// For claims. It's optional because a proof takes a call that panics as none.
fn kept_as(splat: Splat, origin: Vec3<F32>) -> Rounded? { rounded.round_finely(splat, origin) }

// Returns one finely rounded splat for each that's in a region, in spatial order.
pub fn set_aside(room: [Splat], regions: [Region], origin: Vec3<F32>) -> List<Rounded> {
  // Nothing is dropped, and nothing is merged, not even two splats that are the same.
  claim result.size == room.count(splat => is_protected(splat, regions))
  claim every splat in room {
    if is_protected(splat, regions) { result.has(rounded.round_finely(splat, origin)) }
  }

  // Each is there just as often as it's in the room, so A, A and B can't become A, B and B.
  claim is_permutation(
    result.map(splat => some(splat)),
    room.filter(splat => is_protected(splat, regions)).map(splat => kept_as(splat, origin)),
  )

  claim every splat in result { splat.source is :own(_) }

  // Each has a splat that's close to it.
  claim every splat in room {
    if is_protected(splat, regions) and splat.is_captured() and origin.is_finite() {
      any kept in result { kept.stands_for(splat, origin) }
    }
  }

  inside = room.filter(splat => is_protected(splat, regions))
  var kept = inside.map(splat => rounded.round_finely(splat, origin))
  spec unsorted = kept
  prove unsorted.map(splat => some(splat)) == inside.map(splat => kept_as(splat, origin))
  kept.sort_by_int(splat => splat.cell.rank())
  proof permutation_map(kept, unsorted, splat => some(splat))
  kept
}
