// A range coder. A stream is one long number, and each step narrows down where that number is.
//
// `encoding` says which bytes a list of steps has, by working back from the last step. The writer
// works forward, with carries, and claims to end with those bytes. The reader claims to find the
// same steps in them.
part proofs/range

const narrowest = 1 << 32
const widest = 1 << 48

pub type Span = Int where narrowest <= it <= widest
pub type Bits = Int where 1 <= it <= 16

pub data Damaged {}

// The range is cut into 2^bits equal units, and `size` of them are kept, beginning at `start`.
pub data Step { start: Int, size: Int, bits: Bits }
  where 0 <= start and 1 <= size and start + size <= 1 << bits

// Some steps. Unlike a List in code, it can be of any length.
pub spec data Steps { list: List<Step> }

// How far the stream's number is above the low end of the range, and the bytes after that.
pub spec data Place { offset: Int, rest: List<u8> }

// Returns the lowest 16 bits, as two bytes.
spec fn word_bytes(word: Int) -> List<u8> {
  [u8(word.floor_div(256).floor_mod(256)), u8(word.floor_mod(256))]
}

// Returns where a reader with this range is, if just these steps are left.
pub spec fn place_before(steps: [Step], range: Int) -> Place {
  require narrowest <= range <= widest
  decreases steps.size
  claim 0 <= result.offset < range

  step = steps.first() else return Place { offset: 0, rest: [] }
  unit = range >> step.bits
  if unit * step.size > narrowest {
    next = place_before(steps[1..], unit * step.size)
    Place { offset: unit * step.start + next.offset, rest: next.rest }
  } else {
    next = place_before(steps[1..], unit * step.size * 65_536)
    Place {
      offset: unit * step.start + next.offset / 65_536,
      rest: word_bytes(next.offset) + next.rest,
    }
  }
}

// Returns the bytes of the words, after `carry` is added to the last of them.
spec fn with_carry(words: [u16], carry: Int) -> List<u8> {
  decreases words.size

  last = words.last() else return []
  with_carry(words[..words.size - 1], (last + carry) / 65_536) + word_bytes(last + carry)
}

spec fn window_bytes(n: Int) -> List<u8> {
  word_bytes(n / narrowest) + word_bytes(n / 65_536) + word_bytes(n)
}

// Returns the stream that has these steps.
pub spec fn encoding(steps: [Step]) -> List<u8> {
  start = place_before(steps, widest)
  window_bytes(start.offset) + start.rest
}

// Returns what a writer ends with, if the steps that are left lead to `place`.
spec fn completed(words: [u16], low: Int, place: Place) -> List<u8> {
  with_carry(words, (low + place.offset) / widest) + window_bytes(low + place.offset) + place.rest
}

// The stream so far is any number from `low` up to `low + range`, after the 16-bit `words`.
pub type Writer {
  words: List<u16> = [],
  low: Low = 0,
  range: Span = widest,
  pub readonly written: ProofOnly<Steps> = proof_only(Steps { list: [] }),
}
  claim every later: Steps {
    completed(@words, @low, place_before(later.list, @range))
      == encoding(@written.list + later.list)
  }

type Low = Int where 0 <= it < widest

pub fn Writer.new() -> Writer {
  claim result.written.list == []

  Writer {}
}

fn carry(edit words: [u16]) {
  claim with_carry(words, 0) == with_carry(old words, 1)

  for i in reverse 0..words.size {
    // The words that the carry has passed were all ones.
    invariant every k in i..words.size { words[k] == 0 and (old words)[k] == 0xffff }

    words[i] = words[i] +% 1
    if words[i] != 0 {
      proof carried(old words, words, i + 1)
      return
    }
  }

  proof carried(old words, words, 0)
}

// Keeps the step's part of the range.
inline fn narrow(edit words: List<u16>, edit low: Low, edit range: Span, step: Step) {
  claim every later: Steps {
    completed(words, low, place_before(later.list, range))
      == completed(old words, old low, place_before([step] + later.list, old range))
  }

  unit = range >> step.bits
  var start = low + unit * step.start
  size = unit * step.size
  if start >= widest {
    start -= widest
    carry(edit words)
  }

  prove every place: Place {
    if 0 <= place.offset < size {
      completed(words, start, place) == completed(old words, low, Place {
        offset: unit * step.start + place.offset,
        rest: place.rest,
      })
    }
  }

  if size > narrowest {
    (low, range) = (start, size)
  } else {
    spec before = words
    words.push(u16(start >> 32))
    (low, range) = ((start & (narrowest - 1)) << 16, size << 16)
    prove every later: Steps {
      completed(words, low, place_before(later.list, range))
        == completed(old words, old low, place_before([step] + later.list, old range))
    } by {
      shifting_changes_nothing(before, start, place_before(later.list, range))
    }
  }
}

pub inline fn Writer.put(edit self, step: Step) {
  claim @written.list == old @written.list + [step]

  narrow(edit @words, edit @low, edit @range, step)
  @written = proof_only(Steps { list: @written.list + [step] })
}

fn put_word(edit bytes: List<u8>, word: Low) {
  claim bytes == old bytes + word_bytes(word)

  bytes.put_be16(u16.wrap(word))
}

pub fn Writer.finish(take self) -> List<u8> {
  claim result == encoding(@written.list)

  proof ends_as_encoded(self, Steps { list: [] })
  var bytes = List<u8>()
  for i, word in @words {
    invariant bytes == with_carry(@words[..i], 0)

    put_word(edit bytes, word)
  }

  put_word(edit bytes, @low / narrowest)
  put_word(edit bytes, @low / 65_536)
  put_word(edit bytes, @low)
  bytes
}

// `offset` is how far the stream's number is above the writer's `low`.
pub type Reader { rest: [u8], pub readonly offset: Int, pub readonly range: Span }
  where 0 <= offset < range

// Just these steps are left to read.
pub spec fn Reader.holds(self, steps: [Step]) -> Bool {
  @offset == place_before(steps, @range).offset and @rest == place_before(steps, @range).rest
}

pub fn Reader.new(bytes: [u8]) -> Reader {
  claim every steps: Steps {
    if bytes == encoding(steps.list) { succeeds and result.holds(steps.list) }
  }

  if bytes.size < 6 { fail Damaged {} }
  offset = Int(bytes.load_be32(0)) * 65_536 + bytes.load_be16(4)
  Reader { rest: bytes[6..], offset, range: widest }
}

pub fn Reader.is_at_end(self) -> Bool {
  claim if @holds([]) { result }

  @rest.is_empty()
}

// The stream's number is in the part of the range that this step keeps.
pub spec fn Reader.is_in(self, step: Step) -> Bool {
  unit = @range >> step.bits
  unit * step.start <= @offset < unit * (step.start + step.size)
}

// Moves past a step that the stream's number is in.
pub inline fn Reader.pass(edit self, step: Step) {
  proved require @is_in(step)
  claim every steps: Steps {
    if (old self).holds(steps.list) and steps.list.first() == step {
      succeeds and @holds(steps.list[1..])
    }
  }

  unit = @range >> step.bits
  (offset, range) = (@offset - unit * step.start, unit * step.size)
  if range > narrowest {
    (@offset, @range) = (offset, range)
  } else {
    word = @rest.be16(0) else fail Damaged {}
    (@rest, @offset, @range) = (@rest[2..], offset * 65_536 + word, range * 65_536)
  }
}
