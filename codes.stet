// Every category's code, in one block of memory with a row for each.
import ./bits { Test }
import ./layout { Category, Id, padding }

// Rows this long need as many categories, and so more memory than can be addressed.
type Stride = Int where 0 <= it < 1 << 30

// `words` has `count` rows and then `padding` zeros, and can grow to `reserved` where it is.
pub type Codes { words: List<u64>, count: Size, reserved: Size, pub readonly stride: Stride }

// Returns `count` rows of zeros.
pub fn Codes.new(count: Size, word_count: Size) -> Codes {
  Codes {
    words: List.filled(count * word_count + padding, u64(0)),
    count,
    reserved: 0,
    stride: word_count,
  }
}

// Returns a code with the zeros that pad its row.
pub inline fn Codes.row(self, category: Category) -> [u64] {
  @words[category * @stride..(category + 1) * @stride]
}

// Returns `count` words of a code, from `first` on. Up to `padding` of them may be past its row.
pub inline fn Codes.span(self, category: Category, first: Size, count: Size) -> [u64] {
  start = category * @stride + first
  @words[start..start + count]
}

pub inline fn Codes.word(self, category: Category, word: Size) -> edit u64 {
  @words[category * @stride + word]
}

// What `word` returns, in a form that can't panic, for claims to use.
pub spec fn Codes.stored(self, category: Category, word: Int) -> u64 {
  @words.get(category * @stride + word) else 0
}

// Makes a category pass a test. That field of its code has to be 0.
pub fn Codes.set(edit self, category: Category, wanted: Test) {
  @word(category, wanted.word) |= wanted.value
}

// Sets a test's field to 0 in a category's code.
pub fn Codes.clear(edit self, category: Category, former: Test) {
  @word(category, former.word) &= ~former.mask
}

// Starts to bring a code into the cache, or the first 256 bytes of a long one.
pub inline fn Codes.prefetch(self, category: Category) {
  for word in 0..min(@stride, 32) by 8 { @words.prefetch(category * @stride + word) }
  @words.prefetch(category * @stride + @stride - 1)
}

// Gives a category all of another's ancestors, and returns whether any of them was new. No field
// may name a different one in each code.
pub simd fn Codes.inherit(edit self, heir: Category, source: Category) -> Bool {
  var gained = u64(0)
  for word in 0..@stride {
    gained |= @word(source, word) & ~@word(heir, word)
    @word(heir, word) |= @word(source, word)
  }

  gained != 0
}

// Sets each bit in `all` that any of these categories' codes has.
pub simd fn Codes.add_to_union(self, categories: [Id], edit all: [u64]) {
  require all.size == @stride

  for first in 0..@stride by 8 {
    var block = [u64(0); 8]
    for category in categories {
      words = @span(category, first, 8)
      for k in 0..8 { block[k] |= words[k] }
    }

    for k in 0..min(8, @stride - first) { all[first + k] |= block[k] }
  }
}

// Adds a row of zeros.
pub fn Codes.push(edit self) {
  @count += 1
  @grow_to(@count * @stride + padding)
}

// The codes are most of the memory, so they grow by an eighth where a list would double.
fn Codes.grow_to(edit self, size: Size) {
  if size > @reserved {
    @reserved = size + size / 8
    @words.reserve_exact(@reserved - @words.size)
  }

  @words.grow_to(size, 0)
}

// Makes each row at least this long.
pub fn Codes.widen(edit self, word_count: Size) {
  if word_count <= @stride { return }

  // Long rows grow by a quarter, so that a deepening hierarchy isn't copied for every new word.
  stride = max(word_count, @stride + @stride / 4)
  @grow_to(@count * stride + padding)

  // The last row moves first, so that none is overwritten before it has moved.
  for category in reverse 0..@count {
    @words.copy_items(category * @stride, category * stride, @stride)
    @words[category * stride + @stride..(category + 1) * stride].fill(0)
  }

  @stride = stride
}
