// Writes numbers with the range coder, and learns as it goes which of them are common.
//
// A number is written as one of 16 tokens, which says roughly how large it is, and then its low
// bits as they are. Tokens 0 to 3 are those numbers, and 4 to 14 stand for a width of 3 to 13 bits.
// Token 15 is followed by the width, in 6 bits.
//
// `encoding` says which bytes a list of items has. A writer claims to end with those bytes, and a
// reader claims to find the same items in them.
part proofs/coder

import ./range { Damaged, Step, Steps }

const token_count = 16
const escape_token = 15
const most_share = 65_520  // Tokens divide a range of 65,536, and each always has at least 1.

pub type Number = Int where 0 <= it < 1 << 60
pub type Difference = Int where -(1 << 59) <= it < 1 << 59
pub type Width = Int where 0 <= it <= 59

// Each kind of number is learned about separately.
pub const kind_count = 49
pub type Kind = Int where 0 <= it < kind_count

type Token = Int where 0 <= it < token_count
type Share = u16 where it <= most_share
type Uses = Int where 0 <= it <= 120
type Slowness = Int where 3 <= it <= 7

// What's been learned about one kind of number. `shares[k]` is for the tokens up to and including
// k. They never fall from one token to the next, so no token's part of the range is empty.
type Model { shares: [Share; token_count], uses: Uses }
  claim every j in 0..token_count {
    every i in 0..j { @shares[i] <= @shares[j] }
  }

type Models = [Model; kind_count]

fn new_models() -> Models { [Model(); kind_count] }

fn Model.new() -> Model {
  var shares: [Share; token_count] = [0; token_count]
  for k in 0..token_count { shares[k] = u16((k + 1) * (most_share / token_count)) }
  Model { shares, uses: 0 }
}

inline fn Model.end_of(self, token: Token) -> Int { Int(@shares[token]) + token + 1 }

inline fn Model.start_of(self, token: Token) -> Int {
  if token == 0 { 0 } else { @end_of(token - 1) }
}

inline fn moved(share: Share, is_falling: Bool, slowness: Slowness) -> Share {
  if is_falling { share - (share >> slowness) } else { share + ((most_share - share) >> slowness) }
}

// Returns what's been learned after one more token. A new model learns quickly, and then settles
// down.
inline fn Model.after(self, token: Token) -> Model {
  claim never panics

  slowness: Slowness = (@uses + 4).bit_width()
  var shares = @shares
  for k in 0..token_count {
    invariant every i in 0..k { shares[i] == moved(@shares[i], i < token, slowness) }

    shares[k] = moved(@shares[k], k < token, slowness)
  }

  prove every j in 0..token_count {
    every i in 0..j { shares[i] <= shares[j] }
  }

  Model { shares, uses: min(@uses + 1, 120) }
}

inline fn Model.step_of(self, token: Token) -> Step {
  claim never panics

  start = @start_of(token)
  Step { start, size: @end_of(token) - start, bits: 16 }
}

// What a stream holds: numbers, which the models learn from, and plain bits.
pub type Item = number(Kind, Number) | bits(Number, Width)

// Unlike a List in code, it can be of any length.
pub spec data Items { list: List<Item> }

// Differences are numbered 0, -1, 1, -2 and so on.
pub spec fn difference_item(kind: Kind, value: Difference) -> Item {
  :number(kind, if value < 0 { -2 * value - 1 } else { 2 * value })
}

// Returns the steps for the value's bits from `done` up to `width`.
spec fn bit_steps(value: Number, done: Int, width: Width) -> List<Step> {
  require done >= 0
  decreases width + 16 - done

  if done >= width { return [] }
  count = min(width - done, 16)
  [Step { start: (value >> done) % (1 << count), size: 1, bits: count }]
    + bit_steps(value, done + 16, width)
}

spec fn token_of(value: Number) -> Token {
  if value < 4 { value } else { min(value.bit_width() + 1, escape_token) }
}

// Returns the steps that come after a number's token.
spec fn tail_steps(value: Number) -> List<Step> {
  if value < 4 { return [] }
  width = value.bit_width()
  (if width > 13 { bit_steps(width, 0, 6) } else { [] }) + bit_steps(value, 0, width - 1)
}

spec fn learned(models: Models, kind: Kind, token: Token) -> Models {
  var next = models
  next[kind] = models[kind].after(token)
  next
}

spec fn steps_of(items: [Item], models: Models) -> List<Step> {
  decreases items.size

  item = items.first() else return []
  match item {
    :bits(value, width) => bit_steps(value, 0, width) + steps_of(items[1..], models)
    :number(kind, value) => {
      token = token_of(value)
      [models[kind].step_of(token)]
        + tail_steps(value)
        + steps_of(items[1..], learned(models, kind, token))
    }
  }
}

// Returns the stream that has these items.
pub spec fn encoding(items: [Item]) -> List<u8> {
  opaque

  range.encoding(steps_of(items, new_models()))
}

pub type Writer { output: range.Writer, models: Models, pub readonly written: ProofOnly<Items> }
  claim every later: Items {
    @output.written.list + steps_of(later.list, @models)
      == steps_of(@written.list + later.list, new_models())
  }

pub fn Writer.new() -> Writer {
  claim result.written.list == []

  Writer { output: range.Writer(), models: new_models(), written: proof_only(Items { list: [] }) }
}

inline fn put_bits(edit output: range.Writer, value: Number, width: Width) {
  claim output.written.list == old output.written.list + bit_steps(value, 0, width)

  var done = 0
  while done < width {
    invariant output.written.list + bit_steps(value, done, width)
      == old output.written.list + bit_steps(value, 0, width)

    count = min(width - done, 16)
    output.put(Step { start: (value >> done) & ((1 << count) - 1), size: 1, bits: count })
    done += 16
  }
}

// Writes the lowest `width` bits of the value, at their full cost.
pub inline fn Writer.bits(edit self, value: Number, width: Width) {
  claim @written.list == old @written.list + [Item.bits(value, width)]

  put_bits(edit @output, value, width)
  @written = proof_only(Items { list: @written.list + [Item.bits(value, width)] })
  prove every later: Items {
    @output.written.list + steps_of(later.list, @models)
      == steps_of(@written.list + later.list, new_models())
  } by {
    ends_as_encoded(old self, Items { list: [Item.bits(value, width)] + later.list })
  }
}

pub simd fn Writer.number(edit self, kind: Kind, value: Number) {
  claim @written.list == old @written.list + [Item.number(kind, value)]

  width = value.bit_width()
  token = if value < 4 { value } else { min(width + 1, escape_token) }
  @output.put(@models[kind].step_of(token))
  @models[kind] = @models[kind].after(token)
  if token == escape_token { put_bits(edit @output, width, 6) }
  if token >= 4 { put_bits(edit @output, value, width - 1) }
  prove @output.written.list
    == old @output.written.list + [(old @models)[kind].step_of(token_of(value))] + tail_steps(value)
  @written = proof_only(Items { list: @written.list + [Item.number(kind, value)] })
  prove every later: Items {
    @output.written.list + steps_of(later.list, @models)
      == steps_of(@written.list + later.list, new_models())
  } by {
    ends_as_encoded(old self, Items { list: [Item.number(kind, value)] + later.list })
  }
}

pub fn Writer.difference(edit self, kind: Kind, value: Difference) {
  claim @written.list == old @written.list + [difference_item(kind, value)]

  @number(kind, if value < 0 { -2 * value - 1 } else { 2 * value })
}

pub fn Writer.finish(take self) -> List<u8> {
  claim result == encoding(@written.list)

  proof ends_as_encoded(self, Items { list: [] })
  @output.finish()
}

pub type Reader { input: range.Reader, models: Models }

// Just these items are left to read.
pub spec fn Reader.holds(self, items: [Item]) -> Bool {
  opaque

  @input.holds(steps_of(items, @models))
}

pub fn Reader.new(bytes: [u8]) -> Reader {
  claim every items: Items {
    if bytes == encoding(items.list) { succeeds and result.holds(items.list) }
  }

  Reader { input: range.Reader(bytes), models: new_models() }
}

pub fn Reader.is_at_end(self) -> Bool {
  claim if @holds([]) { result }

  @input.is_at_end()
}

// The steps of `first` come next, and then those of `later`.
spec fn is_next(input: range.Reader, first: [Step], later: Steps) -> Bool {
  input.holds(first + later.list)
}

inline fn read_part(edit input: range.Reader, count: range.Bits) -> Int {
  claim if succeeds { 0 <= result < 1 << count }
  claim every steps: Steps {
    if (old input).holds(steps.list)
        and steps.list.first() is some(step)
        and step.size == 1
        and step.bits == count {
      succeeds and result == step.start and input.holds(steps.list[1..])
    }
  }

  part = input.offset / (input.range >> count)

  if part >= 1 << count { fail Damaged {} }
  input.pass(Step { start: part, size: 1, bits: count })
  part
}

fn read_bits(edit input: range.Reader, width: Width) -> Number {
  claim if succeeds { result < 1 << width }
  claim every value: Number {
    every later: Steps {
      if is_next(old input, bit_steps(value, 0, width), later) {
        succeeds and result == low_bits(value, width) and input.holds(later.list)
      }
    }
  }

  var found = 0, done = 0
  while done < width {
    invariant done is 0 | 16 | 32 | 48 | 64
    invariant 0 <= found < 1 << min(done, width)
    invariant every value: Number {
      every later: Steps {
        if is_next(old input, bit_steps(value, 0, width), later) {
          found == low_bits(value, min(done, width))
            and input.holds(bit_steps(value, done, width) + later.list)
        }
      }
    }

    spec before = input
    count = min(width - done, 16)
    part = read_part(edit input, count)
    prove every value: Number {
      every later: Steps {
        if before.holds(bit_steps(value, done, width) + later.list) {
          low_bits(value, done + count) == low_bits(value, done) + (part << done)
            and input.holds(bit_steps(value, done + 16, width) + later.list)
        }
      }
    } by {
      low_bits_grow(value, done, count)
    }

    found += part << done
    done += 16
  }

  found
}

spec fn low_bits(value: Number, width: Width) -> Int {
  opaque

  value % (1 << width)
}

pub fn Reader.bits(edit self, width: Width) -> Number {
  claim if succeeds { result < 1 << width }
  claim every items: Items {
    if (old self).holds(items.list)
        and items.list.first() is some(:bits(value, wanted))
        and wanted == width {
      succeeds and result == value % (1 << width) and @holds(items.list[1..])
    }
  }

  prove every items: Items {
    if @holds(items.list) and items.list.first() is some(:bits(value, wanted)) and wanted == width {
      is_next(@input, bit_steps(value, 0, width), Steps {
        list: steps_of(items.list[1..], @models),
      })
    }
  }

  read_bits(edit @input, width)
}

inline fn read_token(edit input: range.Reader, model: Model) -> Token {
  claim every wanted: Token {
    every later: Steps {
      if is_next(old input, [model.step_of(wanted)], later) {
        succeeds and result == wanted and input.holds(later.list)
      }
    }
  }

  prove every wanted: Token {
    every later: Steps {
      if input.holds([model.step_of(wanted)] + later.list) { input.is_in(model.step_of(wanted)) }
    }
  }

  unit = input.range >> 16
  var token: Token = 0
  while unit * model.end_of(token) <= input.offset {
    invariant unit * model.start_of(token) <= input.offset

    if token == escape_token { fail Damaged {} }
    token += 1
  }

  prove every wanted: Token {
    if input.is_in(model.step_of(wanted)) { token == wanted }
  }

  input.pass(model.step_of(token))
  token
}

inline fn read_tail(edit input: range.Reader, token: Token) -> Number {
  claim every value: Number {
    every later: Steps {
      if token == token_of(value) and is_next(old input, tail_steps(value), later) {
        succeeds and result == value and input.holds(later.list)
      }
    }
  }

  if token < 4 { return token }
  prove every value: Number {
    every later: Steps {
      if token == escape_token
          and token == token_of(value)
          and is_next(input, tail_steps(value), later) {
        is_next(input, bit_steps(value.bit_width(), 0, 6), Steps {
          list: bit_steps(value, 0, value.bit_width() - 1) + later.list,
        })
      }
    }
  }

  width = if token == escape_token { read_bits(edit input, 6) } else { token - 1 }
  prove every value: Number {
    every later: Steps {
      if token == token_of(value) and is_next(old input, tail_steps(value), later) {
        width == value.bit_width()
          and is_next(input, bit_steps(value, 0, width - 1), later)
          and value == (1 << (width - 1)) + low_bits(value, width - 1)
      }
    }
  } by {
    top_bit_and_rest(value)
  }

  low_width = Width.of(width - 1) else fail Damaged {}
  (1 << low_width) + read_bits(edit input, low_width)
}

pub fn Reader.number(edit self, kind: Kind) -> Number {
  claim every items: Items {
    if (old self).holds(items.list)
        and items.list.first() is some(:number(wanted, value))
        and wanted == kind {
      succeeds and result == value and @holds(items.list[1..])
    }
  }

  prove every items: Items {
    if @holds(items.list)
        and items.list.first() is some(:number(wanted, value))
        and wanted == kind {
      is_next(@input, [@models[kind].step_of(token_of(value))], Steps {
        list: tail_steps(value)
          + steps_of(items.list[1..], learned(@models, kind, token_of(value))),
      })
    }
  }

  token = read_token(edit @input, @models[kind])
  @models[kind] = @models[kind].after(token)
  prove every items: Items {
    if (old self).holds(items.list)
        and items.list.first() is some(:number(wanted, value))
        and wanted == kind {
      token == token_of(value)
        and is_next(@input, tail_steps(value), Steps { list: steps_of(items.list[1..], @models) })
    }
  }

  read_tail(edit @input, token)
}

pub fn Reader.difference(edit self, kind: Kind) -> Difference {
  claim every items: Items {
    if (old self).holds(items.list)
        and items.list.first() is some(:number(wanted, _))
        and wanted == kind {
      succeeds and difference_item(kind, result) == items.list[0] and @holds(items.list[1..])
    }
  }

  code = @number(kind)
  if code % 2 == 1 { -(code / 2) - 1 } else { code / 2 }
}
