// A range coder for numbers, which learns as it goes which of them are common.
//
// A number is written as one of 16 tokens, which says roughly how large it is, and then its low
// bits as they are. Tokens 0 to 3 are those numbers, and 4 to 14 stand for a width of 3 to 13 bits.
// Token 15 is followed by the width, in 6 bits.

const token_count = 16
const escape_token = 15
const most_share = 65_520  // Tokens divide a range of 65,536, and each always has at least 1.
const narrowest = 1 << 32
const widest = 1 << 48

pub type Number = Int where 0 <= it < 1 << 60
pub type Difference = Int where -(1 << 59) <= it < 1 << 59
pub type Width = Int where 0 <= it <= 59

// Each kind of number is learned about separately.
pub const kind_count = 49
pub type Kind = Int where 0 <= it < kind_count

type Token = Int where 0 <= it < token_count
type Share = u16 where it <= most_share
type Uses = Int where 0 <= it <= 120

pub data Damaged {}

// What's been learned about one kind of number. `shares[k]` is for the tokens up to and including
// k.
type Model { shares: [Share; token_count], uses: Uses }

type Models = [Model; kind_count]

fn Model.new() -> Model {
  var shares: [Share; token_count] = [0; token_count]
  for k in 0..token_count { shares[k] = u16((k + 1) * (most_share / token_count)) }
  Model { shares, uses: 0 }
}

inline fn Model.end_of(self, token: Token) -> Int { Int(@shares[token]) + token + 1 }

inline fn Model.start_of(self, token: Token) -> Int {
  if token == 0 { 0 } else { @end_of(token - 1) }
}

// A new model learns quickly, and then settles down.
inline fn Model.learn(edit self, token: Token) {
  slowness = (@uses + 4).bit_width()
  @uses = min(@uses + 1, 120)
  for k in 0..token_count {
    share = @shares[k]
    @shares[k] = if k < token {
      share - (share >> slowness)
    } else {
      share + ((most_share - share) >> slowness)
    }
  }
}

// The stream so far is any number from `low` up to `low + range`, after the 16-bit `words`.
pub type Writer {
  words: List<u16> = [],
  low: Int = 0,
  range: Int = widest,
  models: Models = [Model(); kind_count],
}

pub fn Writer.new() -> Writer { Writer {} }

inline fn Writer.narrow(edit self, start: Int, size: Int, bits: Int) {
  unit = @range >> bits
  @low += unit * start
  @range = unit * size
  if @low >= widest { @carry() }
  if @range <= narrowest {
    @shift_out()
    @range <<= 16
  }
}

fn Writer.carry(edit self) {
  @low -= widest
  for i in reverse 0..@words.size {
    @words[i] = @words[i] +% 1
    if @words[i] != 0 { return }
  }
}

inline fn Writer.shift_out(edit self) {
  @words.push(u16(@low >> 32))
  @low = (@low & (narrowest - 1)) << 16
}

// Writes the lowest `width` bits of the value, at their full cost.
pub inline fn Writer.bits(edit self, value: Number, width: Width) {
  for done in 0..width by 16 {
    count = min(width - done, 16)
    @narrow((value >> done) & ((1 << count) - 1), 1, count)
  }
}

pub simd fn Writer.number(edit self, kind: Kind, value: Number) {
  width = value.bit_width()
  token = if value < 4 { value } else { min(width + 1, escape_token) }
  start = @models[kind].start_of(token)
  @narrow(start, @models[kind].end_of(token) - start, 16)
  @models[kind].learn(token)
  if token == escape_token { @bits(width, 6) }
  if token >= 4 { @bits(value, width - 1) }
}

pub fn Writer.difference(edit self, kind: Kind, value: Difference) {
  @number(kind, if value < 0 { -2 * value - 1 } else { 2 * value })
}

pub fn Writer.finish(take self) -> List<u8> {
  for _ in 0..3 { @shift_out() }
  var bytes = List<u8>()
  for word in @words { bytes.put_be16(word) }
  bytes
}

// `offset` is how far the stream's number is above the writer's `low`.
pub type Reader { rest: [u8], offset: Int, range: Int, models: Models }
  where 0 <= offset < range and narrowest <= range <= widest

pub fn Reader.new(bytes: [u8]) -> Reader {
  if bytes.size < 6 { fail Damaged {} }
  offset = Int(bytes.load_be32(0)) * 65_536 + bytes.load_be16(4)
  Reader { rest: bytes[6..], offset, range: widest, models: [Model(); kind_count] }
}

pub fn Reader.is_at_end(self) -> Bool { @rest.is_empty() }

inline fn Reader.narrow(edit self, offset: Int, range: Int) {
  require 0 <= offset < range, 1 << 16 <= range <= widest

  if range > narrowest {
    (@offset, @range) = (offset, range)
  } else {
    word = @rest.be16(0) else fail Damaged {}
    (@rest, @offset, @range) = (@rest[2..], offset * 65_536 + word, range * 65_536)
  }
}

pub fn Reader.bits(edit self, width: Width) -> Number {
  claim if succeeds { result < 1 << width }

  var value = 0
  for done in 0..width by 16 {
    count = min(width - done, 16)
    unit = @range >> count
    part = @offset / unit
    if part >= 1 << count { fail Damaged {} }
    @narrow(@offset % unit, unit)
    value |= part << done
  }

  value
}

pub fn Reader.number(edit self, kind: Kind) -> Number {
  unit = @range >> 16
  var token: Token = 0
  while unit * @models[kind].end_of(token) <= @offset {
    if token == escape_token { fail Damaged {} }
    token += 1
  }

  start = @models[kind].start_of(token)
  @narrow(@offset - unit * start, unit * (@models[kind].end_of(token) - start))
  @models[kind].learn(token)
  if token < 4 { return token }
  width = if token == escape_token { @bits(6) } else { token - 1 }
  low_width = Width.of(width - 1) else fail Damaged {}
  (1 << low_width) | @bits(low_width)
}

pub fn Reader.difference(edit self, kind: Kind) -> Difference {
  code = @number(kind)
  if code % 2 == 1 { -(code / 2) - 1 } else { code / 2 }
}
