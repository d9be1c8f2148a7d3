// The arithmetic behind a field's values.

part of layout

// These are the tops, gaps and fields once a field has been added where there was none, or a gap.
proof fn Layout.stays_stocked(self, added: Place, tops: [u64], gaps: [u64], fields: [Field]) {
  spec at = added.word * 64 + added.top

  require added.word < @words.size, tops.size == @tops.size, fields.size == @fields.size
  require @is_gap(added) or capacity_at(@tops[added.word], added.top) == 0
  require tops == @tops.with_item_at(added.word, @tops[added.word] | (u64(1) << added.top))
  require every top in 0..64 {
    top == added.top
      or @is_gap(Place { word: added.word, top })
      or capacity_at(tops[added.word], top) == capacity_at(@tops[added.word], top)
  }

  require gaps.size == @gaps.size,
    every word in 0..gaps.size {
      every top in 0..64 {
        has_bit(gaps[word], top) == (has_bit(@gaps[word], top) and Place { word, top } != added)
      }
    }

  require identical(fields, @fields.with_item_at(at, Field {
    ..@fields[at],
    room: fields[at].room,
  }))

  require fields[at].room == capacity_at(tops[added.word], added.top)

  claim are_stocked(tops, gaps, fields, @members.contents)

  // Nothing was stored there, so all of the new field's values are yet to be given out.
  prove @fields[at].is_stocked(@members.contents[at], 0)
  prove fields[at].is_stocked(@members.contents[at], fields[at].room)
}

proof fn new_field_is_apart(tops: u64, width: Width) {
  require tops.leading_zeros() >= width

  spec top = tops.bit_width() + width - 1
  claim top < 64
  claim bits.low_bit(tops | (u64(1) << top), top) == top + 1 - width
  claim not has_bit(tops, top) and capacity_at(tops, top) == 0
  claim capacity_at(tops | (u64(1) << top), top) == capacity(width)
  claim every other in 0..64 {
    other == top or capacity_at(tops | (u64(1) << top), other) == capacity_at(tops, other)
  }

  claim every held: Test {
    if held.fits(tops) {
      held.fits(tops | (u64(1) << top))
        and number_of(held, tops | (u64(1) << top)) == number_of(held, tops)
    }
  }

  prove every other in 0..64 {
    has_bit(tops | (u64(1) << top), other) == (other == top or has_bit(tops, other))
  } by bits

  prove every other in 0..64 {
    if has_bit(tops, other) {
      bits.low_bit(tops | (u64(1) << top), other) == bits.low_bit(tops, other)
    }
  } by {
    higher_top_is_ignored(tops, top, other)
  }

  prove bits.low_bit(tops | (u64(1) << top), top) == tops.bit_width() by bits
}

proof fn higher_top_is_ignored(tops: u64, top: Bit, other: Bit) {
  require top >= tops.bit_width(), has_bit(tops, other)
  claim bits.low_bit(tops | (u64(1) << top), other) == bits.low_bit(tops, other) by bits
}

proof fn field_in_gap_is_apart(tops: u64, gap: Bit, width: Width) {
  require has_bit(tops, gap), bits.low_bit(tops, gap) + width - 1 <= gap

  spec top = bits.low_bit(tops, gap) + width - 1
  spec after = tops | (u64(1) << top)
  claim top == gap or (not has_bit(tops, top) and capacity_at(tops, top) == 0)
  claim capacity_at(after, top) == capacity(width) and bits.low_bit(after, top) == top + 1 - width
  claim every other in 0..64 {
    other == top or other == gap or capacity_at(after, other) == capacity_at(tops, other)
  }

  claim every held: Test {
    if held.fits(tops) and held.top() != gap {
      held.fits(after) and number_of(held, after) == number_of(held, tops)
    }
  }

  prove every other in 0..64 {
    if has_bit(tops, other) and other != gap {
      bits.low_bit(after, other) == bits.low_bit(tops, other)
    }
  } by {
    splitting_field(tops, gap, top, other)
  }

  splitting_field(tops, gap, top, gap)
}

proof fn splitting_field(tops: u64, gap: Bit, top: Bit, other: Bit) {
  require has_bit(tops, gap), bits.low_bit(tops, gap) <= top <= gap

  spec after = tops | (u64(1) << top)
  claim top == gap or not has_bit(tops, top)
  claim bits.low_bit(after, top) == bits.low_bit(tops, gap)
  claim if has_bit(tops, other) and other != gap {
    bits.low_bit(after, other) == bits.low_bit(tops, other)
  }

  starts_after_a_top(tops, gap)
  starts_after_a_top(tops, other)
  starts_after_a_top(after, top)
  starts_after_a_top(after, other)
}

proof fn starts_after_a_top(tops: u64, top: Bit) {
  spec low = bits.low_bit(tops, top)
  claim low == 0 or has_bit(tops, low - 1) by bits
  claim every bit in 0..64 { not (low <= bit < top and has_bit(tops, bit)) } by bits
}

proof fn starts_at_its_top(tops: u64, top: Bit) {
  claim has_bit((tops <<% 1) | 1, top) == (bits.low_bit(tops, top) == top) by bits
}

proof fn pinned_bits_are_fields(pinned: u64) {
  spec tops = pinned | (pinned >> 1)
  spec gaps = (pinned >> 1) & ~pinned
  claim every top in 0..64 {
    if has_bit(pinned, top) {
      not has_bit(gaps, top) and bits.low_bit(tops, top) == top and capacity_at(tops, top) == 1
    } else {
      has_bit(gaps, top) == has_bit(tops, top)
    }
  } by {
    starts_at_its_top(tops, top)
  }
}

proof fn value_fits(low: Bit, top: Bit, value: u64) {
  require low <= top, 1 <= value <= capacity(top + 1 - low)
  claim is_within(value <<% low, bits.field_mask(low, top)) by bits
  claim (value <<% low) >> low == value by bits
}

proof fn numbers_differ(tops: u64, a: Test) {
  require a.fits(tops)
  claim every b: Test {
    if b.fits(tops) and b.is_at(a.word, a.top()) and number_of(a, tops) == number_of(b, tops) {
      a == b
    }
  } by {
    shift_loses_nothing(bits.low_bit(tops, a.top()), a.top(), a.value, b.value)
  }
}

proof fn shift_loses_nothing(low: Bit, top: Bit, a: u64, b: u64) {
  spec mask = bits.field_mask(low, top)
  claim if is_within(a, mask) and is_within(b, mask) and a >> low == b >> low { a == b } by bits
}

proof fn reading_field(low: Bit, top: Bit, word: u64) {
  claim (word & (u64.max_value() >> (63 - top))) >> low
    == (word & bits.field_mask(low, top)) >> low by bits
  claim if low <= top { bits.field_mask(low, top).bit_width() == top + 1 } by bits
}
