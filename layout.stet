// Where the fields lie in a code's words, and which category each of their values stands for.
import ./bits { Bit, Test }

// Categories are numbered from 0, in the order that they were given.
pub type Category = Int

// A category's number where many are stored.
pub type Id = u32

// Values fit in 32 bits, so no field needs a whole word.
pub type Width = Int where 1 <= it < 64

// Vector code may read this many words past the last.
pub const padding = 7

// Names a field by its word and any of its bits.
pub data Place { word: Size, bit: Bit }

type StoredBit = u8 where it < 64
type StoredWidth = u8 where 1 <= it < 64

// One value of one field. It says what a `Test` does, in half the memory.
pub data Seat { word: u32, value: u32, low: StoredBit, width: StoredWidth }

// The value v stands for `members[v - 1]`, and 0 for no category. Released values form a stack:
// `last_released` is its top, or 0, and each one's entry in `members` is the next value down.
type Field { low: Bit, width: Width, room: u64, members: List<Id> = [], last_released: u32 = 0 }

// The fields are in order from bit 0. `open` has the highest bit of each one that has room, and
// none has more than `most_room`.
type Word { fields: List<Field> = [], open: u64 = 0, most_room: u64 = 0 }

// Each of `tops` has the highest bit of every field in that word, and is followed by `padding`
// zeros.
pub type Layout { words: List<Word>, pub readonly tops: List<u64> }

pub inline fn Seat.mask(self) -> u64 { bits.field_mask(@low, Int(@low) + @width - 1) }

// Whether the word of a code that has this seat's field holds its value.
pub inline fn Seat.is_held_by(self, word: u64) -> Bool {
  ((word >> @low) & capacity(@width)) == @value
}

pub inline fn Seat.as_test(self) -> Test {
  Test { word: @word, mask: @mask(), value: u64(@value) << @low }
}

pub fn Layout.new() -> Layout { Layout { words: [], tops: List.filled(padding, u64(0)) } }

pub inline fn Layout.word_count(self) -> Size { @words.size }

// Adds a field to the first word that has room. A field never spans two words, and never moves or
// grows, so this leaves every code and test as it was.
pub fn Layout.add_field(edit self, width: Width) -> Place {
  index = @tops[..@words.size].find_where(tops => tops.leading_zeros() >= width) else @words.size
  if index == @words.size {
    @words.push(Word {})
    @tops.push(0)
  }

  low = @tops[index].bit_width()
  top = low + width - 1
  @tops[index] |= u64(1) << top

  edit word = @words[index]
  word.fields.push(Field { low, width, room: capacity(width) })
  word.open |= u64(1) << top
  word.most_room = max(word.most_room, capacity(width))
  Place { word: index, bit: top }
}

// Gives a category one of a field's unused values.
pub fn Layout.assign(edit self, place: Place, category: Category) -> Seat {
  require @field(place).room > 0

  position = @position(place)
  edit word = @words[place.word]
  edit field = word.fields[position]
  var value = field.last_released
  if value == 0 {
    field.members.push(Id(category))
    value = u32(field.members.size)
  } else {
    field.last_released = replace(edit field.members[value - 1], Id(category))
  }

  field.room -= 1
  seat = Seat { word: u32(place.word), value, low: u8(field.low), width: u8(field.width) }
  if field.room == 0 { word.open &= ~seat.mask() }
  seat
}

// Lets a value be assigned again. No code may still hold it.
pub fn Layout.release(edit self, former: Seat) {
  position = @position(Place { word: former.word, bit: former.low })
  edit word = @words[former.word]
  edit field = word.fields[position]
  field.members[former.value - 1] = replace(edit field.last_released, former.value)
  field.room += 1
  word.most_room = max(word.most_room, field.room)
  word.open |= @tops[former.word] & former.mask()
}

// Returns a field that has an unused value and is 0 in `taken`, adding one if there's none.
pub fn Layout.find_room(edit self, taken: [u64]) -> Place {
  // Choosing the roomiest field saves the narrow ones for categories that have no other choice.
  var best = Place { word: 0, bit: 0 }, most_room = u64(0)
  for index in 0..@words.size {
    if @words[index].most_room <= most_room { continue }

    occupied = bits.occupied(taken[index], @tops[index])
    var open = @words[index].open, most_in_word = u64(0)
    while open != 0 {
      place = Place { word: index, bit: open.trailing_zeros() }
      room = @field(place).room
      usable = if (occupied >> place.bit) & 1 == 0 { room } else { 0 }
      if usable > most_room { (best, most_room) = (place, usable) }
      most_in_word = max(most_in_word, room)
      open &= open - 1
    }

    @words[index].most_room = most_in_word
  }

  // A new field holds at least twice as many as the full ones that would have done. So a hierarchy
  // that grows deeper gains one bit at a time, and one that grows broader gains few fields.
  if most_room > 0 { best } else { @add_field(@free_capacity(taken).bit_width() + 1) }
}

// Returns how many values there are in the fields that are 0 in `taken`.
fn Layout.free_capacity(self, taken: [u64]) -> u64 {
  var total = u64(0)
  for word, tops in @tops[..@words.size] {
    var free = tops & ~bits.occupied(taken[word], tops)
    while free != 0 {
      total += capacity(@field(Place { word, bit: free.trailing_zeros() }).width)
      free &= free - 1
    }
  }

  total
}

// Returns the category that one word of a code names in a field, which mustn't be 0 there.
pub inline fn Layout.member(self, place: Place, word: u64) -> Id {
  field = @field(place)
  field.members[((word >> field.low) & capacity(field.width)) - 1]
}

inline fn Layout.field(self, place: Place) -> read Field {
  @words[place.word].fields[@position(place)]
}

// Returns how many fields come before this one in its word.
inline fn Layout.position(self, place: Place) -> Size {
  (@tops[place.word] & ((u64(1) << place.bit) - 1)).count_ones()
}

inline fn capacity(width: Width) -> u64 { (u64(1) << width) - 1 }
