// Where the fields lie in a code's words, and which category each of their values stands for.
import ./bits { Bit, Test }
import ./lists { Lists }

// Categories are numbered from 0, in the order that they were given.
pub type Category = Int

// A category's number where many are stored.
pub type Id = u32

pub type Width = Int where 1 <= it <= 64

// Vector code may read this many words past the last.
pub const padding = 7

// Names a field by its word and its highest bit.
pub data Place { word: Size, top: Bit }

// Released values form a stack: `last_released` is its top, or 0, and each one's entry among the
// field's members is the next value down.
type Field { room: u64 = 0, last_released: u32 = 0 }

// `open` has the top bit of each field that has room, and none has more than `most_room`.
type Word { open: u64 = 0, most_room: u64 = 0 }

pub type Layout {
  // The highest bit of every field in each word, and then `padding` zeros.
  pub readonly tops: List<u64>,
  words: List<Word>,
  // These two have an entry for every bit, and use the one at a field's top. The value v stands for
  // the member at v - 1, and 0 for no category.
  fields: List<Field>,
  members: Lists<Id>,
}

inline fn Place.index(self) -> Size { @word * 64 + @top }

pub fn Layout.new() -> Layout {
  Layout { tops: List.filled(padding, u64(0)), words: [], fields: [], members: Lists.new() }
}

pub inline fn Layout.word_count(self) -> Size { @words.size }

// Adds a field to the first word that has room. A field never spans two words, and never moves or
// grows, so this leaves every code and test as it was.
pub fn Layout.add_field(edit self, width: Width) -> Place {
  index = @tops[..@words.size].find_where(tops => tops.leading_zeros() >= width) else @words.size
  if index == @words.size {
    @words.push(Word {})
    @tops.push(0)
    @fields.grow_by(64, Field {})
    @members.add_lists(64)
  }

  place = Place { word: index, top: @tops[index].bit_width() + width - 1 }
  @tops[index] |= u64(1) << place.top
  @add_room(place, capacity(width))
  place
}

// Gives a category one of a field's unused values, and returns the test for it.
pub fn Layout.assign(edit self, place: Place, category: Category) -> Test {
  require @fields[place.index()].room > 0

  edit field = @fields[place.index()]
  var value = field.last_released
  if value == 0 {
    @members.push(place.index(), Id(category))
    value = @members.size_of(place.index())
  } else {
    field.last_released = @members.item(place.index(), value - 1)
    @members.set(place.index(), value - 1, Id(category))
  }

  field.room -= 1
  if field.room == 0 { @words[place.word].open &= ~(u64(1) << place.top) }
  low = @low(place)
  Test { word: place.word, mask: bits.field_mask(low, place.top), value: u64(value) << low }
}

// Lets a value be assigned again. No code may still hold it.
pub fn Layout.release(edit self, former: Test) {
  place = Place { word: former.word, top: former.mask.bit_width() - 1 }
  value = u32(former.value >> @low(place))
  @members.set(place.index(), value - 1, replace(edit @fields[place.index()].last_released, value))
  @add_room(place, 1)
}

fn Layout.add_room(edit self, place: Place, more: u64) {
  @fields[place.index()].room += more

  edit word = @words[place.word]
  word.open |= u64(1) << place.top
  word.most_room = max(word.most_room, @fields[place.index()].room)
}

// Returns a field that has an unused value and is 0 in `taken`, adding one if there's none.
pub fn Layout.find_room(edit self, taken: [u64]) -> Place {
  // Choosing the roomiest field saves the narrow ones for categories that have no other choice.
  var best = Place { word: 0, top: 0 }, most_room = u64(0)
  for index, edit word in @words {
    if word.most_room <= most_room { continue }

    occupied = bits.occupied(taken[index], @tops[index])
    var open = word.open
    word.most_room = 0
    while open != 0 {
      place = Place { word: index, top: open.trailing_zeros() }
      room = @fields[place.index()].room
      usable = if (occupied >> place.top) & 1 == 0 { room } else { 0 }
      if usable > most_room { (best, most_room) = (place, usable) }
      word.most_room = max(word.most_room, room)
      open &= open - 1
    }
  }

  // A new field holds at least twice as many as the full ones that would have done. So a hierarchy
  // that grows deeper gains one bit at a time, and one that grows broader gains few fields.
  if most_room > 0 { best } else { @add_field(@free_capacity(taken).bit_width() + 1) }
}

// Returns how many values there are in the fields that are 0 in `taken`.
fn Layout.free_capacity(self, taken: [u64]) -> u64 {
  var total = u64(0)
  for word, tops in @tops[..@words.size] {
    var free = tops & ~bits.occupied(taken[word], tops)
    while free != 0 {
      total += capacity(@width(Place { word, top: free.trailing_zeros() }))
      free &= free - 1
    }
  }

  total
}

// Returns the category that one word of a code names in a field, which mustn't be 0 there.
pub inline fn Layout.member(self, place: Place, word: u64) -> Id {
  value = (word & (u64.max_value() >> (63 - place.top))) >> @low(place)
  @members.item(place.index(), Int(value) - 1)
}

// A field starts just above the top of the one before it.
inline fn Layout.low(self, place: Place) -> Bit {
  (@tops[place.word] & ((u64(1) << place.top) - 1)).bit_width()
}

inline fn Layout.width(self, place: Place) -> Width { place.top + 1 - @low(place) }

inline fn capacity(width: Width) -> u64 { u64.max_value() >> (64 - width) }
