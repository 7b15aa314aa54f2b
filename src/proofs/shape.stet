// Why a length is near the one that its code stands for.
part of shape

// Returns the least length that's rounded to this code, or to a higher one.
spec fn least_length(code: Int) -> F32 {
  require 0 <= code <= largest_length + 1

  F32.from_bits(u32(((code + 127 * steps_per_doubling - unit_length) << 18) - (1 << 17)))
}

proof fn code_is_near(code: Length) {
  claim F64(length_of(code)) <= 1.019 * F64(least_length(code))
  claim F64(length_of(code)) >= 0.981 * F64(least_length(code + 1))
  claim 3e-9 <= least_length(code) <= least_length(code + 1) <= 268_435_456.0
}
