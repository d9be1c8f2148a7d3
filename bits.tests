test field_mask {
  0, 0   => 0b1
  2, 4   => 0b11100
  63, 63 => 0x8000_0000_0000_0000
  0, 63  => 0xffff_ffff_ffff_ffff
}

// These words have fields of three bits, one bit and two bits, from the right.
test occupied {
  0b00_0_000, 0b10_1_100 => 0b00_0_000
  0b00_0_111, 0b10_1_100 => 0b00_0_100
  0b01_0_001, 0b10_1_100 => 0b10_0_100
  0b10_1_000, 0b10_1_100 => 0b10_1_000
}

test "a test looks only at its own field" {
  second_word = Test { word: 1, mask: 0b1100, value: 0b0100 }
  expect second_word.passes([0, 0b0100]) and second_word.passes([7, 0b1_0111, 9])
  expect not second_word.passes([0b0100, 0b1100])
  expect not second_word.passes([0b0100]) and not second_word.passes([])
}

test "a narrow field has up to three bits" (tops: u64, top: Bit) {
  is_top = (tops >> top) & 1 == 1
  expect ((narrow(tops) >> top) & 1 == 1) == (is_top and top - low_bit(tops, top) < 3)
}
