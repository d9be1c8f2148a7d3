// Where the fields lie in a code's words, and which category each of their values stands for.
import ./bits { Bit, Test }

// Categories are numbered from 0, in the order that they were given.
pub type Category = Int

pub type Width = Int where 1 <= it <= 64

// Names a field by its word and its highest bit.
pub data Place { word: Size, top: Bit }

// The value v stands for `members[v - 1]`, and 0 for no category.
type Field { low: Bit, mask: u64, members: List<Category> = [] }

// The fields are in order from bit 0, and `tops` has the highest bit of each.
type Word { tops: u64 = 0, fields: List<Field> = [] }

pub type Layout { words: List<Word> }

pub fn Layout.new() -> Layout { Layout { words: [] } }

pub fn Layout.word_count(self) -> Size { @words.size }

pub fn Layout.tops(self, word: Size) -> u64 { @words[word].tops }

// Adds a field to the first word that has room. A field never spans two words, and never moves or
// grows, so this leaves every code and test as it was.
pub fn Layout.add_field(edit self, width: Width) -> Place {
  index = @words.find_where(word => word.tops.leading_zeros() >= width) else @words.size
  if index == @words.size { @words.push(Word {}) }

  edit word = @words[index]
  low = word.tops.bit_width()
  top = low + width - 1
  word.tops |= u64(1) << top
  word.fields.push(Field { low, mask: bits.field_mask(low, top) })
  Place { word: index, top }
}

// Gives a category one of a field's unused values, and returns the test for it.
pub fn Layout.assign(edit self, place: Place, category: Category) -> Test {
  require @field(place).room() > 0

  edit field = @field(place)
  field.members.push(category)
  Test { word: place.word, mask: field.mask, value: u64(field.members.size) << field.low }
}

// Returns the category that a code names in a field, which mustn't be 0 there.
pub inline fn Layout.member(self, place: Place, code: [u64]) -> Category {
  field = @field(place)
  field.members[Int((code[place.word] & field.mask) >> field.low) - 1]
}

inline fn Layout.field(self, place: Place) -> edit Field {
  edit word = @words[place.word]
  word.fields[(word.tops & ((u64(1) << place.top) - 1)).count_ones()]
}

fn Field.capacity(self) -> u64 { @mask >> @low }

fn Field.room(self) -> u64 { @capacity() - u64(@members.size) }
