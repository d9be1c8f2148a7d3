// The arithmetic of bit fields. A word's fields lie side by side from bit 0 upward, so one number
// describes them all: its `tops`, which has the highest bit of each field.

part proofs/bits

pub type Bit = Int where 0 <= it < 64

// Asks whether a code belongs to a kind of one category. The mask covers that category's field,
// and the value, which is never 0, is what its descendants hold there.
pub data Test { word: Size, mask: u64, value: u64 }

// A code ends at its last word that isn't 0, so one that's too short to have the field fails.
pub inline fn Test.passes(self, code: [u64]) -> Bool {
  claim never panics
  claim terminates
  claim if @value != 0 { result == (((code.get(@word) else 0) & @mask) == @value) }

  @word < code.size and (code[@word] & @mask) == @value
}

// Whether a test's field has one bit, and so only one value.
internal inline fn Test.is_one_bit(self) -> Bool { @mask.count_ones() == 1 }

// Returns the mask of the field that runs from `low` up to and including `top`.
pub inline fn field_mask(low: Bit, top: Bit) -> u64 {
  claim every bit in 0..64 { has_bit(result, bit) == (low <= bit <= top) }

  (u64.max_value() <<% low) & (u64.max_value() >> (63 - top))
}

// Returns where a field starts, which is just above the top of the one before it.
pub inline fn low_bit(tops: u64, top: Bit) -> Bit {
  claim result <= top

  (tops & ((u64(1) << top) - 1)).bit_width()
}

// Returns the top bit of each field of up to three bits. Any wider one that `find_room` adds is
// the successor of one of these.
pub inline fn narrow(tops: u64) -> u64 {
  tops & ((tops <<% 1) | (tops <<% 2) | (tops <<% 3) | 0b111)
}

// Returns the top bit of each field that isn't 0 in `word`.
pub inline fn occupied(word: u64, tops: u64) -> u64 {
  claim (result & ~tops) == 0

  // Adding all ones to a field's lower bits carries into its top bit, unless they're all 0.
  (((word & ~tops) +% ~tops) | word) & tops
}

// Returns the top bit of each field in which two words name the same category.
pub inline fn agreeing(a: u64, b: u64, tops: u64) -> u64 {
  occupied(a, tops) & ~occupied(a ^ b, tops)
}

// Returns the top bit of each field in which two words name different categories.
pub inline fn clashing(a: u64, b: u64, tops: u64) -> u64 {
  occupied(a, tops) & occupied(b, tops) & occupied(a ^ b, tops)
}

// Whether `whole` has every bit that `part` has.
pub spec fn is_within(part: u64, whole: u64) -> Bool { (part & ~whole) == 0 }

// Whether the bits from `low` to `top` are one whole field.
spec fn is_field(tops: u64, low: Bit, top: Bit) -> Bool {
  (tops & field_mask(low, top)) == (u64(1) << top) and (low == 0 or has_bit(tops, low - 1))
}

pub spec fn field_at(tops: u64, top: Bit) -> u64 { field_mask(low_bit(tops, top), top) }

// The highest bit of a test's field.
internal spec fn Test.top(self) -> Bit { max(@mask.bit_width() - 1, 0) }

// Whether a test is for this field.
internal spec fn Test.is_at(self, word: Int, top: Int) -> Bool {
  @mask != 0 and @word == word and @top() == top
}

// Whether a test just asks if one bit is 1.
internal spec fn Test.is_flag(self) -> Bool {
  opaque

  claim if result { @mask != 0 }

  @mask == u64(1) << @top() and @value == @mask
}

// Whether a test's mask is one of these fields, and its value lies in that and isn't 0.
internal spec fn Test.fits(self, tops: u64) -> Bool {
  opaque

  claim if result { @mask != 0 and @value != 0 and has_bit(tops, @top()) }

  has_bit(tops, @top())
    and @mask == field_at(tops, @top())
    and @value != 0
    and is_within(@value, @mask)
}
