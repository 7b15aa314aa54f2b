// Why a writer's carries and shifts don't change the stream that it ends with.
part of range

// The words from `end` on wrapped around to zero, and the one before them went up.
proof fn carried(before: [u16], after: [u16], end: Int) {
  require after.size == before.size, 0 <= end <= after.size
  require every k in end..after.size { after[k] == 0 and before[k] == 0xffff }
  require end == 0
    or (after[end - 1] == before[end - 1] + 1 and after[..end - 1] == before[..end - 1])
  decreases after.size
  claim with_carry(after, 0) == with_carry(before, 1)

  if end < after.size {
    carried(before[..before.size - 1], after[..after.size - 1], end)
  }
}

proof fn shifting_changes_nothing(words: [u16], low: Int, place: Place) {
  require 0 <= low < widest, 0 <= place.offset < widest
  claim completed(words + [u16(low / narrowest)], low % narrowest * 65_536, place)
    == completed(words, low, Place {
      offset: place.offset / 65_536,
      rest: word_bytes(place.offset) + place.rest,
    })

  before = low + place.offset / 65_536
  after = low % narrowest * 65_536 + place.offset
  prove with_carry(words + [u16(low / narrowest)], after / widest)
    == with_carry(words, before / widest) + word_bytes(before / narrowest)
}

proof fn ends_as_encoded(writer: Writer, later: Steps) {
  claim completed(writer.words, writer.low, place_before(later.list, writer.range))
    == encoding(writer.written.list + later.list)
}
