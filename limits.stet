// The one panic that a valid call can reach. It takes billions of categories or links.

pub fn outgrown() -> never { panic("the hierarchy is too large") }

// Returns a count or a place as it's stored, in 32 bits.
pub inline fn position(n: Int) -> u32 {
  proved require n >= 0
  claim result == n

  u32.of(n) else outgrown()
}
