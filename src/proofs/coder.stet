// Lemmas about models and about the bits of a number.
part of coder

proof fn ends_as_encoded(writer: Writer, later: Items) {
  claim writer.output.written.list + steps_of(later.list, writer.models)
    == steps_of(writer.written.list + later.list, new_models())
}

proof fn low_bits_grow(value: Number, done: Width, count: range.Bits) {
  require done + count <= 59, done is 0 | 16 | 32 | 48
  claim low_bits(value, done + count)
    == low_bits(value, done) + (((value >> done) % (1 << count)) << done)
}

proof fn top_bit_and_rest(value: Number) {
  claim low_bits(value.bit_width(), 6) == value.bit_width() <= 60
  claim if value > 0 {
    value == (1 << (value.bit_width() - 1)) + low_bits(value, value.bit_width() - 1)
  }
}
