// How the arithmetic reads each field.

part of bits

pub proof fn occupied_reads_each_field(word: u64, tops: u64, low: Bit, top: Bit) {
  require is_field(tops, low, top)
  claim has_bit(occupied(word, tops), top) == ((word & field_mask(low, top)) != 0) by bits
}

pub proof fn agreeing_reads_each_field(a: u64, b: u64, tops: u64, low: Bit, top: Bit) {
  require is_field(tops, low, top)

  spec mask = field_mask(low, top)
  claim has_bit(agreeing(a, b, tops), top) == ((a & mask) != 0 and (a & mask) == (b & mask)) by bits
}

pub proof fn clashing_reads_each_field(a: u64, b: u64, tops: u64, low: Bit, top: Bit) {
  require is_field(tops, low, top)

  spec mask = field_mask(low, top)
  claim has_bit(clashing(a, b, tops), top)
    == ((a & mask) != 0 and (b & mask) != 0 and (a & mask) != (b & mask)) by bits
}

pub proof fn tops_mark_fields(tops: u64, top: Bit) {
  claim if has_bit(tops, top) { is_field(tops, low_bit(tops, top), top) } by bits
  claim field_at(tops, top).bit_width() == top + 1 by bits
}

pub proof fn fields_are_apart(tops: u64, a: Bit, b: Bit) {
  require has_bit(tops, a), has_bit(tops, b), a != b
  claim (field_at(tops, a) & field_at(tops, b)) == 0

  (lower, upper) = (min(a, b), max(a, b))
  prove low_bit(tops, upper) > lower by { starts_above(tops, lower, upper) }
}

proof fn starts_above(tops: u64, lower: Bit, upper: Bit) {
  claim if has_bit(tops, lower) and lower < upper { low_bit(tops, upper) > lower } by bits
}

pub proof fn value_is_in_one_field(tops: u64, held: Test, top: Bit) {
  require held.fits(tops), has_bit(tops, top)
  claim every bit in 0..64 {
    if has_bit(held.value, bit) { has_bit(field_at(tops, top), bit) == (held.top() == top) }
  }

  if held.top() != top { fields_are_apart(tops, held.top(), top) }
}

// A field of one bit has one test, which is a flag.
pub proof fn one_bit_is_flag(tops: u64, held: Test) {
  require held.fits(tops)
  claim held.is_flag() == held.is_one_bit()
  claim held.is_flag() == (low_bit(tops, held.top()) == held.top())

  unfold held.fits(tops)
  mask_of_one_bit(low_bit(tops, held.top()), held.top(), held.value)
}

proof fn mask_of_one_bit(low: Bit, top: Bit, value: u64) {
  spec mask = field_mask(low, top)
  claim (mask.count_ones() == 1) == (low == top) by bits
  claim (mask == u64(1) << top) == (low == top) by bits
  claim if low == top and value != 0 and is_within(value, mask) { value == mask } by bits
}

// All three readings at one bit, whether or not it's the top of a field.
pub proof fn reads_field(tops: u64, top: Bit, a: u64, b: u64) {
  spec is_top = has_bit(tops, top)
  spec in_a = a & field_at(tops, top)
  spec in_b = b & field_at(tops, top)
  claim has_bit(occupied(a, tops), top) == (is_top and in_a != 0)
  claim has_bit(agreeing(a, b, tops), top) == (is_top and in_a != 0 and in_a == in_b)
  claim has_bit(clashing(a, b, tops), top) == (is_top and in_a != 0 and in_b != 0 and in_a != in_b)

  if is_top {
    tops_mark_fields(tops, top)
    occupied_reads_each_field(a, tops, low_bit(tops, top), top)
    agreeing_reads_each_field(a, b, tops, low_bit(tops, top), top)
  }
}

pub proof fn value_occupies(tops: u64, held: Test, word: u64) {
  require held.fits(tops), is_within(held.value, word)
  claim has_bit(occupied(word, tops), held.top())

  unfold held.fits(tops)
  tops_mark_fields(tops, held.top())
  occupied_reads_each_field(word, tops, low_bit(tops, held.top()), held.top())
  common_part(held.value, word, held.mask)
}

proof fn common_part(part: u64, a: u64, b: u64) {
  claim if part != 0 and is_within(part, a) and is_within(part, b) { (a & b) != 0 } by bits
}

pub proof fn combines_bits(a: u64, b: u64) {
  claim every bit in 0..64 { has_bit(a | b, bit) == (has_bit(a, bit) or has_bit(b, bit)) }
  claim every bit in 0..64 { has_bit(a & b, bit) == (has_bit(a, bit) and has_bit(b, bit)) }
  claim every bit in 0..64 {
    has_bit(a & ~b, bit) == (has_bit(a, bit) and not has_bit(b, bit))
  }
}

pub proof fn lowest_bit(word: u64) {
  require word != 0

  spec lowest = word.trailing_zeros()
  claim lowest < 64 and has_bit(word, lowest)
  claim every bit in 0..64 { bit >= lowest or not has_bit(word, bit) }
  claim every bit in 0..64 {
    has_bit(word & (word - 1), bit) == (has_bit(word, bit) and bit != lowest)
  }
}

pub proof fn clearing_lowers(word: u64, cleared: u64, bit: Bit) {
  claim if has_bit(word, bit) and has_bit(cleared, bit) { (word & ~cleared) < word } by bits
}

pub proof fn same_bits_are_equal(a: u64, b: u64) {
  claim if every bit in 0..64 { has_bit(a, bit) == has_bit(b, bit) } { a == b } by bits
}

pub proof fn part_has_fewer_bits(part: u64, whole: u64) {
  require every bit in 0..64 { has_bit(whole, bit) or not has_bit(part, bit) }
  claim part == whole or part.count_ones() < whole.count_ones()

  prove if is_within(part, whole) {
    part == whole or part.count_ones() < whole.count_ones()
  } by bits
}
