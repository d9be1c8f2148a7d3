// The arithmetic behind a field's values.

part of layout

proof fn new_field_is_apart(tops: u64, width: Width) {
  require tops.leading_zeros() >= width

  spec top = tops.bit_width() + width - 1
  claim top < 64
  claim not has_bit(tops, top) and capacity_at(tops, top) == 0
  claim capacity_at(tops | (u64(1) << top), top) == capacity(width)
  claim every other in 0..64 {
    other == top or capacity_at(tops | (u64(1) << top), other) == capacity_at(tops, other)
  }

  claim every held: Test {
    if held.fits(tops) {
      held.fits(tops | (u64(1) << top))
        and number_of(held, tops | (u64(1) << top)) == number_of(held, tops)
    }
  }

  prove every other in 0..64 {
    has_bit(tops | (u64(1) << top), other) == (other == top or has_bit(tops, other))
  } by bits

  prove every other in 0..64 {
    if has_bit(tops, other) {
      bits.low_bit(tops | (u64(1) << top), other) == bits.low_bit(tops, other)
    }
  } by {
    higher_top_is_ignored(tops, top, other)
  }

  prove bits.low_bit(tops | (u64(1) << top), top) == tops.bit_width() by bits
}

proof fn higher_top_is_ignored(tops: u64, top: Bit, other: Bit) {
  require top >= tops.bit_width(), has_bit(tops, other)
  claim bits.low_bit(tops | (u64(1) << top), other) == bits.low_bit(tops, other) by bits
}

proof fn value_fits(low: Bit, top: Bit, value: u64) {
  require low <= top, 1 <= value <= capacity(top + 1 - low)
  claim is_within(value <<% low, bits.field_mask(low, top)) by bits
  claim (value <<% low) >> low == value by bits
}

proof fn numbers_differ(tops: u64, a: Test) {
  require a.fits(tops)
  claim every b: Test {
    if b.fits(tops) and b.is_at(a.word, a.top()) and number_of(a, tops) == number_of(b, tops) {
      a == b
    }
  } by {
    shift_loses_nothing(bits.low_bit(tops, a.top()), a.top(), a.value, b.value)
  }
}

proof fn shift_loses_nothing(low: Bit, top: Bit, a: u64, b: u64) {
  spec mask = bits.field_mask(low, top)
  claim if is_within(a, mask) and is_within(b, mask) and a >> low == b >> low { a == b } by bits
}

proof fn reading_field(low: Bit, top: Bit, word: u64) {
  claim (word & (u64.max_value() >> (63 - top))) >> low
    == (word & bits.field_mask(low, top)) >> low by bits
  claim if low <= top { bits.field_mask(low, top).bit_width() == top + 1 } by bits
}
