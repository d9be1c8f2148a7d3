// The only way for a valid call to panic.

// Returns a count or a place as it's stored, in 32 bits.
pub inline fn position(n: Int) -> u32 {
  proved require n >= 0
  claim result == n

  u32.of(n) else panic("the hierarchy has outgrown its 32-bit positions")
}
