// Every category's code, in one block of memory with a row for each.
import ./bits { Test }
import ./layout { Category }

pub type Codes { words: List<u64>, stride: Size }

// Returns `count` rows of zeros.
pub fn Codes.new(count: Size, word_count: Size) -> Codes {
  Codes { words: List.filled(count * word_count, u64(0)), stride: word_count }
}

// Returns a code with the zeros that pad its row.
pub inline fn Codes.row(self, category: Category) -> [u64] {
  @words[category * @stride..(category + 1) * @stride]
}

pub inline fn Codes.word(self, category: Category, word: Size) -> edit u64 {
  @words[category * @stride + word]
}

// Makes a category pass a test. That field of its code has to be 0.
pub fn Codes.set(edit self, category: Category, wanted: Test) {
  @word(category, wanted.word) |= wanted.value
}

// Gives a category all of another's ancestors. No field may name a different one in each code.
pub fn Codes.inherit(edit self, heir: Category, source: Category) {
  for word in 0..@stride { @word(heir, word) |= @word(source, word) }
}
