// The panic for a size that no longer fits where it's stored. The claims that a call never panics
// all leave this one out, so it mustn't be used for anything else.

pub fn outgrown() -> never { panic("the hierarchy is too large") }

// Returns a count or a place as it's stored, in 32 bits.
pub inline fn position(n: Int) -> u32 {
  proved require n >= 0
  claim result == n

  u32.of(n) else outgrown()
}
