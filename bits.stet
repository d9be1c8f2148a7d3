// The arithmetic of bit fields. A word's fields lie side by side from bit 0 upward, so one number
// describes them all: its `tops`, which has the highest bit of each field.

pub type Bit = Int where 0 <= it < 64

// Asks whether a code belongs to a kind of one category. The mask covers that category's field,
// and the value, which is never 0, is what its descendants hold there.
pub data Test { word: Size, mask: u64, value: u64 }

// A code ends at its last word that isn't 0, so one that's too short to have the field fails.
pub inline fn Test.passes(self, code: [u64]) -> Bool {
  claim never panics
  claim if @value != 0 { result == (((code.get(@word) else 0) & @mask) == @value) }

  @word < code.size and (code[@word] & @mask) == @value
}

// Returns the mask of the field that runs from `low` up to and including `top`.
pub inline fn field_mask(low: Bit, top: Bit) -> u64 {
  claim every bit in 0..64 { has_bit(result, bit) == (low <= bit <= top) }

  (u64.max_value() <<% low) & (u64.max_value() >> (63 - top))
}

// Returns where a field starts, which is just above the top of the one before it.
pub inline fn low_bit(tops: u64, top: Bit) -> Bit {
  claim result <= top

  (tops & ((u64(1) << top) - 1)).bit_width()
}

// Returns the top bit of each field that isn't 0 in `word`.
pub inline fn occupied(word: u64, tops: u64) -> u64 {
  claim (result & ~tops) == 0

  // Adding all ones to a field's lower bits carries into its top bit, unless they're all 0.
  (((word & ~tops) +% ~tops) | word) & tops
}

// Returns the top bit of each field in which two words name the same category.
pub inline fn agreeing(a: u64, b: u64, tops: u64) -> u64 {
  occupied(a, tops) & ~occupied(a ^ b, tops)
}

// Returns the top bit of each field in which two words name different categories.
pub inline fn clashing(a: u64, b: u64, tops: u64) -> u64 {
  occupied(a, tops) & occupied(b, tops) & occupied(a ^ b, tops)
}

pub proof fn occupied_reads_each_field(word: u64, tops: u64, low: Bit, top: Bit) {
  require is_field(tops, low, top)
  claim has_bit(occupied(word, tops), top) == ((word & field_mask(low, top)) != 0) by bits
}

pub proof fn agreeing_reads_each_field(a: u64, b: u64, tops: u64, low: Bit, top: Bit) {
  require is_field(tops, low, top)

  spec mask = field_mask(low, top)
  claim has_bit(agreeing(a, b, tops), top) == ((a & mask) != 0 and (a & mask) == (b & mask)) by bits
}

pub proof fn clashing_reads_each_field(a: u64, b: u64, tops: u64, low: Bit, top: Bit) {
  require is_field(tops, low, top)

  spec mask = field_mask(low, top)
  claim has_bit(clashing(a, b, tops), top)
    == ((a & mask) != 0 and (b & mask) != 0 and (a & mask) != (b & mask)) by bits
}

// Whether `whole` has every bit that `part` has.
pub spec fn is_within(part: u64, whole: u64) -> Bool { (part & ~whole) == 0 }

// Whether the bits from `low` to `top` are one whole field.
spec fn is_field(tops: u64, low: Bit, top: Bit) -> Bool {
  (tops & field_mask(low, top)) == (u64(1) << top) and (low == 0 or has_bit(tops, low - 1))
}

pub spec fn field_at(tops: u64, top: Bit) -> u64 { field_mask(low_bit(tops, top), top) }

// The highest bit of a test's field.
internal spec fn Test.top(self) -> Bit { max(@mask.bit_width() - 1, 0) }

// Whether a test is for this field.
internal spec fn Test.is_at(self, word: Int, top: Int) -> Bool {
  @mask != 0 and @word == word and @top() == top
}

// Whether a test's mask is one of these fields, and its value lies in that and isn't 0.
internal spec fn Test.fits(self, tops: u64) -> Bool {
  opaque

  claim if result { @mask != 0 and @value != 0 and has_bit(tops, @top()) }

  has_bit(tops, @top())
    and @mask == field_at(tops, @top())
    and @value != 0
    and is_within(@value, @mask)
}

pub proof fn tops_mark_fields(tops: u64, top: Bit) {
  claim if has_bit(tops, top) { is_field(tops, low_bit(tops, top), top) } by bits
  claim field_at(tops, top).bit_width() == top + 1 by bits
}

pub proof fn fields_are_apart(tops: u64, a: Bit, b: Bit) {
  require has_bit(tops, a), has_bit(tops, b), a != b
  claim (field_at(tops, a) & field_at(tops, b)) == 0

  (lower, upper) = (min(a, b), max(a, b))
  prove low_bit(tops, upper) > lower by { starts_above(tops, lower, upper) }
}

proof fn starts_above(tops: u64, lower: Bit, upper: Bit) {
  claim if has_bit(tops, lower) and lower < upper { low_bit(tops, upper) > lower } by bits
}

pub proof fn value_is_in_one_field(tops: u64, held: Test, top: Bit) {
  require held.fits(tops), has_bit(tops, top)
  claim every bit in 0..64 {
    if has_bit(held.value, bit) { has_bit(field_at(tops, top), bit) == (held.top() == top) }
  }

  if held.top() != top { fields_are_apart(tops, held.top(), top) }
}

// All three readings at one bit, whether or not it's the top of a field.
pub proof fn reads_field(tops: u64, top: Bit, a: u64, b: u64) {
  spec is_top = has_bit(tops, top)
  spec in_a = a & field_at(tops, top)
  spec in_b = b & field_at(tops, top)
  claim has_bit(occupied(a, tops), top) == (is_top and in_a != 0)
  claim has_bit(agreeing(a, b, tops), top) == (is_top and in_a != 0 and in_a == in_b)
  claim has_bit(clashing(a, b, tops), top) == (is_top and in_a != 0 and in_b != 0 and in_a != in_b)

  if is_top {
    tops_mark_fields(tops, top)
    occupied_reads_each_field(a, tops, low_bit(tops, top), top)
    agreeing_reads_each_field(a, b, tops, low_bit(tops, top), top)
  }
}

pub proof fn value_occupies(tops: u64, held: Test, word: u64) {
  require held.fits(tops), is_within(held.value, word)
  claim has_bit(occupied(word, tops), held.top())

  unfold held.fits(tops)
  tops_mark_fields(tops, held.top())
  occupied_reads_each_field(word, tops, low_bit(tops, held.top()), held.top())
  common_part(held.value, word, held.mask)
}

proof fn common_part(part: u64, a: u64, b: u64) {
  claim if part != 0 and is_within(part, a) and is_within(part, b) { (a & b) != 0 } by bits
}

pub proof fn combines_bits(a: u64, b: u64) {
  claim every bit in 0..64 { has_bit(a | b, bit) == (has_bit(a, bit) or has_bit(b, bit)) }
  claim every bit in 0..64 { has_bit(a & b, bit) == (has_bit(a, bit) and has_bit(b, bit)) }
  claim every bit in 0..64 {
    has_bit(a & ~b, bit) == (has_bit(a, bit) and not has_bit(b, bit))
  }
}

pub proof fn lowest_bit(word: u64) {
  require word != 0

  spec lowest = word.trailing_zeros()
  claim lowest < 64 and has_bit(word, lowest)
  claim every bit in 0..64 { bit >= lowest or not has_bit(word, bit) }
  claim every bit in 0..64 {
    has_bit(word & (word - 1), bit) == (has_bit(word, bit) and bit != lowest)
  }
}

pub proof fn clearing_lowers(word: u64, cleared: u64, bit: Bit) {
  claim if has_bit(word, bit) and has_bit(cleared, bit) { (word & ~cleared) < word } by bits
}
