// Writes numbers with the range coder, and learns as it goes which of them are common.
//
// A number is written as one of 16 tokens, which says roughly how large it is, and then its low
// bits as they are. Tokens 0 to 3 are those numbers, and 4 to 14 stand for a width of 3 to 13 bits.
// Token 15 is followed by the width, in 6 bits.
import ./range { Damaged, Step }

const token_count = 16
const escape_token = 15
const most_share = 65_520  // Tokens divide a range of 65,536, and each always has at least 1.

pub type Number = Int where 0 <= it < 1 << 60
pub type Difference = Int where -(1 << 59) <= it < 1 << 59
pub type Width = Int where 0 <= it <= 59

// Each kind of number is learned about separately.
pub const kind_count = 49
pub type Kind = Int where 0 <= it < kind_count

type Token = Int where 0 <= it < token_count
type Share = u16 where it <= most_share
type Uses = Int where 0 <= it <= 120
type Slowness = Int where 3 <= it <= 7

// What's been learned about one kind of number. `shares[k]` is for the tokens up to and including
// k.
type Model { shares: [Share; token_count], uses: Uses }
  claim every j in 0..token_count {
    every i in 0..j { @shares[i] <= @shares[j] }
  }

type Models = [Model; kind_count]

fn Model.new() -> Model {
  var shares: [Share; token_count] = [0; token_count]
  for k in 0..token_count { shares[k] = u16((k + 1) * (most_share / token_count)) }
  Model { shares, uses: 0 }
}

inline fn Model.end_of(self, token: Token) -> Int { Int(@shares[token]) + token + 1 }

inline fn Model.start_of(self, token: Token) -> Int {
  if token == 0 { 0 } else { @end_of(token - 1) }
}

inline fn moved(share: Share, is_falling: Bool, slowness: Slowness) -> Share {
  if is_falling { share - (share >> slowness) } else { share + ((most_share - share) >> slowness) }
}

proof fn moving_keeps_order(a: Share, b: Share, slowness: Slowness) {
  require a <= b
  claim moved(a, true, slowness) <= moved(b, true, slowness) <= b
  claim a <= moved(a, false, slowness) <= moved(b, false, slowness)

  cases slowness
}

// Returns what's been learned after one more token. A new model learns quickly, and then settles
// down.
inline fn Model.after(self, token: Token) -> Model {
  claim never panics

  slowness: Slowness = (@uses + 4).bit_width()
  var shares = @shares
  for k in 0..token_count {
    invariant every i in 0..k { shares[i] == moved(@shares[i], i < token, slowness) }

    shares[k] = moved(@shares[k], k < token, slowness)
  }

  prove every j in 0..token_count {
    every i in 0..j { shares[i] <= shares[j] }
  } by {
    moving_keeps_order(@shares[i], @shares[j], slowness)
  }

  Model { shares, uses: min(@uses + 1, 120) }
}

inline fn Model.step_of(self, token: Token) -> Step {
  start = @start_of(token)
  Step { start, size: @end_of(token) - start, bits: 16 }
}

pub type Writer { output: range.Writer, models: Models }

pub fn Writer.new() -> Writer {
  Writer { output: range.Writer(), models: [Model(); kind_count] }
}

// Writes the lowest `width` bits of the value, at their full cost.
pub inline fn Writer.bits(edit self, value: Number, width: Width) {
  for done in 0..width by 16 {
    count = min(width - done, 16)
    @output.put(Step { start: (value >> done) & ((1 << count) - 1), size: 1, bits: count })
  }
}

pub simd fn Writer.number(edit self, kind: Kind, value: Number) {
  width = value.bit_width()
  token = if value < 4 { value } else { min(width + 1, escape_token) }
  @output.put(@models[kind].step_of(token))
  @models[kind] = @models[kind].after(token)
  if token == escape_token { @bits(width, 6) }
  if token >= 4 { @bits(value, width - 1) }
}

pub fn Writer.difference(edit self, kind: Kind, value: Difference) {
  @number(kind, if value < 0 { -2 * value - 1 } else { 2 * value })
}

pub fn Writer.finish(take self) -> List<u8> { @output.finish() }

pub type Reader { input: range.Reader, models: Models }

pub fn Reader.new(bytes: [u8]) -> Reader {
  Reader { input: range.Reader(bytes), models: [Model(); kind_count] }
}

pub fn Reader.is_at_end(self) -> Bool { @input.is_at_end() }

pub fn Reader.bits(edit self, width: Width) -> Number {
  claim if succeeds { result < 1 << width }

  var value = 0
  for done in 0..width by 16 {
    count = min(width - done, 16)
    part = @input.offset / (@input.range >> count)
    if part >= 1 << count { fail Damaged {} }
    @input.pass(Step { start: part, size: 1, bits: count })
    value |= part << done
  }

  value
}

pub fn Reader.number(edit self, kind: Kind) -> Number {
  unit = @input.range >> 16
  var token: Token = 0
  while unit * @models[kind].end_of(token) <= @input.offset {
    if token == escape_token { fail Damaged {} }
    token += 1
  }

  @input.pass(@models[kind].step_of(token))
  @models[kind] = @models[kind].after(token)
  if token < 4 { return token }
  width = if token == escape_token { @bits(6) } else { token - 1 }
  low_width = Width.of(width - 1) else fail Damaged {}
  (1 << low_width) | @bits(low_width)
}

pub fn Reader.difference(edit self, kind: Kind) -> Difference {
  code = @number(kind)
  if code % 2 == 1 { -(code / 2) - 1 } else { code / 2 }
}
