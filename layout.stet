// Where the fields lie in a code's words, and which category each of their values stands for.
import ./bits { Bit, Test }

// Categories are numbered from 0, in the order that they were given.
pub type Category = Int

// A category's number where many are stored.
pub type Id = u32

pub type Width = Int where 1 <= it <= 64

// Names a field by its word and its highest bit.
pub data Place { word: Size, top: Bit }

// The value v stands for `members[v - 1]`, and 0 for no category. `vacant` lists the positions in
// `members` whose categories have moved out.
type Field { low: Bit, mask: u64, members: List<Category> = [], vacant: List<Size> = [] }

// The fields are in order from bit 0, and `tops` has the highest bit of each.
type Word { tops: u64 = 0, fields: List<Field> = [] }

pub type Layout { words: List<Word> }

pub fn Layout.new() -> Layout { Layout { words: [] } }

pub fn Layout.word_count(self) -> Size { @words.size }

pub fn Layout.tops(self, word: Size) -> u64 { @words[word].tops }

// Adds a field to the first word that has room. A field never spans two words, and never moves or
// grows, so this leaves every code and test as it was.
pub fn Layout.add_field(edit self, width: Width) -> Place {
  index = @words.find_where(word => word.tops.leading_zeros() >= width) else @words.size
  if index == @words.size { @words.push(Word {}) }

  edit word = @words[index]
  low = word.tops.bit_width()
  top = low + width - 1
  word.tops |= u64(1) << top
  word.fields.push(Field { low, mask: bits.field_mask(low, top) })
  Place { word: index, top }
}

// Gives a category one of a field's unused values, and returns the test for it.
pub fn Layout.assign(edit self, place: Place, category: Category) -> Test {
  require @field(place).room() > 0

  edit field = @field(place)
  at = field.vacant.pop() else field.members.size
  if at == field.members.size { field.members.push(category) } else { field.members[at] = category }
  Test { word: place.word, mask: field.mask, value: u64(at + 1) << field.low }
}

// Lets a value be assigned again. No code may still hold it.
pub fn Layout.release(edit self, former: Test) {
  edit field = @field(Place { word: former.word, top: former.mask.bit_width() - 1 })
  field.vacant.push(Int(former.value >> field.low) - 1)
}

// Returns a field that has an unused value and is 0 in `taken`, adding one if there's none.
pub fn Layout.find_room(edit self, taken: [u64]) -> Place {
  // Choosing the roomiest field saves the narrow ones for categories that have no other choice.
  var best: Place? = none, most_room = u64(0), total_capacity = u64(0)
  for index, word in @words {
    var free = word.tops & ~bits.occupied(taken[index], word.tops)
    while free != 0 {
      place = Place { word: index, top: free.trailing_zeros() }
      field = @field(place)
      if field.room() > most_room { (best, most_room) = (place, field.room()) }
      total_capacity += field.capacity()
      free &= free - 1
    }
  }

  // A new field holds at least twice as many as the full ones that would have done. So a hierarchy
  // that grows deeper gains one bit at a time, and one that grows broader gains few fields.
  best else @add_field(total_capacity.bit_width() + 1)
}

// Returns the category that a code names in a field, which mustn't be 0 there.
pub inline fn Layout.member(self, place: Place, code: [u64]) -> Category {
  field = @field(place)
  field.members[Int((code[place.word] & field.mask) >> field.low) - 1]
}

inline fn Layout.field(self, place: Place) -> edit Field {
  edit word = @words[place.word]
  word.fields[(word.tops & ((u64(1) << place.top) - 1)).count_ones()]
}

fn Field.capacity(self) -> u64 { @mask >> @low }

fn Field.room(self) -> u64 { @capacity() - u64(@members.size - @vacant.size) }
