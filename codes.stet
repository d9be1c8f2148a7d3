// Every category's code, in one block of memory with a row for each.
import ./bits { Test }
import ./layout { Category, Id, is_among, padding }
import ./limits { outgrown }

// Rows this long need as many categories, and so more memory than can be addressed.
type Stride = Int where 0 <= it < 1 << 30

// `words` can grow to `reserved` where it is.
pub type Codes {
  words: List<u64>,
  pub readonly count: Size,
  reserved: Int,
  pub readonly stride: Stride,
}
  claim @count <= Id.max_value()
  claim is_padded(@words, @count, @stride)

// The block has `count` rows and then `padding` zeros.
spec fn is_padded(words: [u64], count: Int, stride: Int) -> Bool {
  opaque
  count >= 0
    and stride >= 0
    and words.size == count * stride + padding
    and every at in count * stride..words.size { words[at] == 0 }
}

spec fn cell(words: [u64], count: Int, stride: Int, row: Int, column: Int) -> u64 {
  opaque

  claim if not (0 <= row < count and 0 <= column < stride) { result == 0 }

  if 0 <= row < count and 0 <= column < stride {
    words.get(row * stride + column) else 0
  } else {
    0
  }
}

// A word of a code, which goes on with zeros for ever.
pub spec fn Codes.stored(self, category: Category, word: Int) -> u64 {
  cell(@words, @count, @stride, category, word)
}

pub spec fn Codes.has_same_code(self, other: Codes, category: Category) -> Bool {
  every word: Size { @stored(category, word) == other.stored(category, word) }
}

// Returns `count` rows of zeros.
pub fn Codes.new(count: Size, word_count: Size) -> Codes {
  proved require count <= Id.max_value()
  claim never panics except [outgrown]
  claim result.count == count and result.stride == word_count
  claim every category in 0..count {
    every word: Size { result.stored(category, word) == 0 }
  }

  stride = Stride.of(word_count) else outgrown()
  Codes { words: List.filled(block_size(count, stride), u64(0)), count, reserved: 0, stride }
}

inline fn block_size(count: Size, stride: Stride) -> Size {
  proved require count <= Id.max_value()
  claim never panics except [outgrown]
  claim result == count * stride + padding

  Size.of(count * stride + padding) else outgrown()
}

// Returns a code with the zeros that pad its row.
pub inline fn Codes.row(self, category: Category) -> [u64] {
  proved require 0 <= category < @count
  claim never panics
  claim result.size == @stride
  claim every word in 0..@stride { result[word] == @stored(category, word) }

  @words[category * @stride..(category + 1) * @stride]
}

// Returns `count` words of a code, from `first` on. Those past its row may hold anything.
pub inline fn Codes.span(self, category: Category, first: Size, count: Size) -> [u64] {
  proved require 0 <= category < @count and first + count <= @stride + padding
  claim never panics
  claim result.size == count
  claim every k in 0..count {
    first + k >= @stride or result[k] == @stored(category, first + k)
  }

  start = category * @stride + first
  @words[start..start + count]
}

pub inline fn Codes.word(self, category: Category, word: Size) -> u64 {
  proved require 0 <= category < @count and word < @stride
  claim never panics
  claim result == @stored(category, word)

  @words[category * @stride + word]
}

// Returns how many of a code's bits are 1.
pub fn Codes.bit_count(self, category: Category) -> Int {
  proved require 0 <= category < @count
  claim never panics
  claim result == @bits_before(category, @stride)

  var count = 0
  for at, word in @row(category) {
    invariant count == @bits_before(category, at) and 0 <= count <= 64 * at

    count += word.count_ones()
  }

  count
}

// How many bits are 1 in a code's first words.
pub spec fn Codes.bits_before(self, category: Category, words: Int) -> Int {
  decreases words

  if words <= 0 { return 0 }
  @bits_before(category, words - 1) + @stored(category, words - 1).count_ones()
}

inline fn Codes.put(edit self, category: Category, word: Size, value: u64) {
  proved require 0 <= category < @count and word < @stride
  claim never panics
  claim @differs_in_word(old self, category, word, value)

  @words[category * @stride + word] = value
}

// Whether one word now holds `value`, and all else is as it was.
pub spec fn Codes.differs_in_word(
  self,
  before: Codes,
  category: Int,
  word: Int,
  value: u64,
) -> Bool {
  @count == before.count and @stride == before.stride and every row in 0..@count {
    every column: Size {
      @stored(row, column)
        == if row == category and column == word { value } else { before.stored(row, column) }
    }
  }
}

// Makes a category pass a test. That field of its code has to be 0.
pub fn Codes.set(edit self, category: Category, wanted: Test) {
  proved require 0 <= category < @count and wanted.word < @stride
  spec word = (old self).stored(category, wanted.word)
  claim never panics
  claim @differs_in_word(old self, category, wanted.word, word | wanted.value)

  @put(category, wanted.word, @word(category, wanted.word) | wanted.value)
}

// Makes all of these categories pass a test.
pub fn Codes.set_all(edit self, heirs: [Id], wanted: Test) {
  proved require wanted.word < @stride and every heir in heirs { heir < @count }
  claim never panics
  claim @has_set(old self, heirs, wanted)

  for at, heir in heirs {
    invariant @has_set(old self, heirs[..at], wanted)

    @set(heir, wanted)
  }
}

pub spec fn Codes.has_set(self, before: Codes, heirs: [Id], wanted: Test) -> Bool {
  @count == before.count and @stride == before.stride and every row in 0..@count {
    every word: Size {
      spec was = before.stored(row, word)
      @stored(row, word)
        == if word == wanted.word and is_among(heirs, row) { was | wanted.value } else { was }
    }
  }
}

// Sets a test's field to 0 in all of these categories' codes.
pub fn Codes.clear_all(edit self, heirs: [Id], former: Test) {
  proved require former.word < @stride and every heir in heirs { heir < @count }
  claim never panics
  claim @has_cleared(old self, heirs, former)

  for at, heir in heirs {
    invariant @has_cleared(old self, heirs[..at], former)

    @prefetch(heir)
    @put(heir, former.word, @word(heir, former.word) & ~former.mask)
  }
}

pub spec fn Codes.has_cleared(self, before: Codes, heirs: [Id], former: Test) -> Bool {
  @count == before.count and @stride == before.stride and every row in 0..@count {
    every word: Size {
      spec was = before.stored(row, word)
      @stored(row, word)
        == if word == former.word and is_among(heirs, row) { was & ~former.mask } else { was }
    }
  }
}

// Sets a whole code to 0.
pub fn Codes.erase(edit self, category: Category) {
  proved require 0 <= category < @count
  claim never panics
  claim @count == old @count and @stride == old @stride
  claim every word: Size { @stored(category, word) == 0 }
  claim every other in 0..@count { other == category or @has_same_code(old self, other) }

  for word in 0..@stride { @put(category, word, 0) }
}

// Starts to bring a code into the cache, or the first 256 bytes of a long one.
pub inline fn Codes.prefetch(self, category: Category) {
  proved require 0 <= category < @count
  claim never panics

  for word in 0..min(@stride, 32) by 8 { @words.prefetch(category * @stride + word) }
  @words.prefetch(category * @stride + @stride - 1)
}

// Gives a category all of another's ancestors, and returns whether any of them was new. No field
// may name a different one in each code.
pub simd fn Codes.inherit(edit self, heir: Category, source: Category) -> Bool {
  proved require 0 <= heir < @count and 0 <= source < @count
  claim never panics
  claim @has_inherited(old self, heir, source, @stride)
  claim result == not @has_same_code(old self, heir)

  var gained = u64(0)
  for word in 0..@stride {
    (ours, theirs) = (@word(heir, word), @word(source, word))
    prove ((gained | (theirs & ~ours)) == 0) == (gained == 0 and (ours | theirs) == ours) by bits
    gained |= theirs & ~ours
    @put(heir, word, ours | theirs)
  }

  gained != 0
}

// Has each of these inherit from a category that isn't one of them, and lists those that change.
pub fn Codes.inherit_all(edit self, heirs: [Id], source: Category, edit changed: List<Category>) {
  proved require 0 <= source < @count and every heir in heirs { heir < @count and heir != source }
  claim never panics
  claim @have_inherited(old self, heirs, source)
  claim @lists_changed(old self, changed, old changed)

  for heir in heirs {
    if @inherit(heir, source) { changed.push(heir) }
  }
}

pub spec fn Codes.have_inherited(self, before: Codes, heirs: [Id], source: Category) -> Bool {
  @count == before.count and @stride == before.stride and every row in 0..@count {
    every word: Size {
      spec was = before.stored(row, word)
      @stored(row, word)
        == if is_among(heirs, row) { was | before.stored(source, word) } else { was }
    }
  }
}

// Whether `listed` has what `earlier` has, and the categories whose codes differ from `before`.
pub spec fn Codes.lists_changed(
  self,
  before: Codes,
  listed: [Category],
  earlier: [Category],
) -> Bool {
  (every row in listed {
    earlier.has(row) or (0 <= row < @count and not @has_same_code(before, row))
  })
    and (every row in earlier { listed.has(row) })
    and every row in 0..@count { @has_same_code(before, row) or listed.has(row) }
}

// Whether the heir's first `words` have gained the source's bits, and all else is as it was.
pub spec fn Codes.has_inherited(self, before: Codes, heir: Int, source: Int, words: Int) -> Bool {
  @count == before.count and @stride == before.stride and every row in 0..@count {
    every word: Size {
      @stored(row, word)
        == if row == heir and word < words {
          before.stored(heir, word) | before.stored(source, word)
        } else {
          before.stored(row, word)
        }
    }
  }
}

// Sets each bit in `all` that any of these categories' codes has.
pub simd fn Codes.add_to_union(self, categories: [Id], edit all: [u64]) {
  require all.size == @stride
  proved require every category in categories { category < @count }
  claim never panics
  claim every word in 0..@stride { @is_union(categories, word, (old all)[word], all[word]) }

  for first in 0..@stride by 8 {
    invariant every word in first..@stride { all[word] == (old all)[word] }

    block = @union_of_block(categories, first)
    for k in 0..min(8, @stride - first) { all[first + k] |= block[k] }
  }
}

inline fn Codes.union_of_block(self, categories: [Id], first: Size) -> [u64; 8] {
  proved require first < @stride and every category in categories { category < @count }
  claim never panics
  claim every k in 0..8 {
    first + k >= @stride or @is_union(categories, first + k, 0, result[k])
  }

  var block = [u64(0); 8]
  for category in categories {
    words = @span(category, first, 8)
    for k in 0..8 { block[k] |= words[k] }
  }

  block
}

// Whether `union` has just the bits of `start`, and those that these categories have in one word.
pub spec fn Codes.is_union(self, categories: [Id], word: Int, start: u64, union: u64) -> Bool {
  every bit in 0..64 {
    has_bit(union, bit)
      == (has_bit(start, bit) or any each in categories { has_bit(@stored(each, word), bit) })
  }
}

// Adds a row of zeros.
pub fn Codes.push(edit self) {
  proved require @count < Id.max_value()
  claim never panics except [outgrown]
  claim @count == old @count + 1 and @stride == old @stride
  claim every category in 0..@count { @has_same_code(old self, category) }

  grow_block(edit @words, edit @reserved, block_size(@count + 1, @stride))
  @count += 1
}

// The codes are most of the memory, so they grow by an eighth where a list would double.
fn grow_block(edit words: List<u64>, edit reserved: Int, size: Size) {
  proved require size >= words.size
  claim never panics
  claim words.size == size
  claim every at in 0..size { words[at] == ((old words).get(at) else 0) }

  if size > reserved {
    reserved = size + size / 8
    words.reserve_exact(reserved - words.size)
  }

  words.grow_to(size, 0)
}

// Makes each row at least this long. It's inline because they nearly always are already.
pub inline fn Codes.widen(edit self, word_count: Size) {
  claim never panics except [outgrown]
  claim @count == old @count and @stride >= max(word_count, old @stride)
  claim every category in 0..@count { @has_same_code(old self, category) }

  if word_count <= @stride { return }

  // Long rows grow by a quarter, so that a deepening hierarchy isn't copied for every new word.
  stride = Stride.of(max(word_count, @stride + @stride / 4)) else outgrown()
  grow_block(edit @words, edit @reserved, block_size(@count, stride))
  spread_rows(edit @words, @count, @stride, stride)
  @stride = stride
}

// The last row moves first, so that none is overwritten before it has moved.
fn spread_rows(edit words: [u64], count: Size, from: Stride, to: Stride) {
  proved require from <= to and is_padded(words, count, to)
  claim never panics
  claim is_padded(words, count, to)
  claim every row in 0..count {
    every column: Size {
      cell(words, count, to, row, column) == cell(old words, count, from, row, column)
    }
  }

  for row in reverse 0..count {
    // The rows that have moved are whole, and the rest haven't been touched.
    invariant every done in row..count {
      every column: Size {
        cell(words, count, to, done, column) == cell(old words, count, from, done, column)
      }
    }

    invariant every at in 0..row * from { words[at] == (old words)[at] }

    words.copy_items(row * from, row * to, from)
    words[row * to + from..(row + 1) * to].fill(0)
  }
}
