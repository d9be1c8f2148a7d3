// Where the fields lie in a code's words, and which category each of their values stands for.

part proofs/layout

import ./bits { Bit, Test, is_within }
import ./limits { outgrown }
import ./lists { Lists }

// Categories are numbered from 0, in the order that they were given.
pub type Category = Int

// A category's number where many are stored.
pub type Id = u32

pub spec fn is_among(categories: [Id], category: Int) -> Bool {
  any each in categories { each == category }
}

pub type Width = Int where 1 <= it <= 64

// Vector code may read this many words past the last.
pub const padding = 7

// Names a field by its word and its highest bit.
pub data Place { word: Size, top: Bit }

// Released values form a stack: `last_released` is its top, or 0, and each one's entry among the
// field's members is the next value down.
type Field {
  room: u64 = 0,
  last_released: u32 = 0,
  released: ProofOnly<List<u32>> = proof_only([]),
}

// `open` has the top bit of each field that has room, and none has more than `most_room`.
// `has_successor` has the top bit of each field that a wider one has been added for.
// `marks` has the bits that have been unpinned, and that no search for a pin's bit has looked at
// since. A mark is only a hint: it stays when its bit is pinned again, is left vacant or goes to
// another category, so whoever takes one has to check who holds the bit now.
type Word { open: u64 = 0, most_room: u64 = 0, has_successor: u64 = 0, marks: u64 = 0 }

// A successor is this many bits wider, so it holds at least four times as many categories.
const growth = 2

pub type Layout {
  // The highest bit of every field in each word, and then `padding` zeros.
  pub readonly tops: List<u64>,
  // The unused bits below a pinned one form a gap, which has a top as a field does, and no values.
  // This has the gaps' tops, and ends at the last word that the layout began with.
  gaps: List<u64> = [],
  words: List<Word>,
  // These two have an entry for every bit, and use the one at a field's top. The value v stands for
  // the member at v - 1, and 0 for no category.
  fields: List<Field>,
  members: Lists<Id>,
}
  claim @tops.size == @words.size + padding
  claim every word in @words.size..@tops.size { @tops[word] == 0 }
  claim @fields.size == @members.contents.size == 64 * @words.size
  claim @gaps.size <= @words.size
  claim are_stocked(@tops, @gaps, @fields, @members.contents)

spec fn are_stocked(tops: [u64], gaps: [u64], fields: [Field], members: [List<Id>]) -> Bool {
  opaque
  fields.size == members.size <= 64 * tops.size and every index in 0..fields.size {
    if has_bit(gaps.get(index / 64) else 0, index % 64) {
      has_bit(tops[index / 64], index % 64) and fields[index].is_stocked(members[index], 0)
    } else {
      fields[index].is_stocked(members[index], capacity_at(tops[index / 64], index % 64))
    }
  }
}

// Each of a field's values is held by a member, on the stack or yet to be given out.
spec fn Field.is_stocked(self, members: [Id], capacity: Int) -> Bool {
  opaque
  members.size <= capacity
    and @room == capacity - members.size + @released.size
    and @last_released == (@released.last() else 0)
    and @released.all_distinct(value => value)
    and every at in 0..@released.size {
      1 <= @released[at] <= members.size
        and members[@released[at] - 1] == if at == 0 { 0 } else { @released[at - 1] }
    }
}

spec fn capacity_at(tops: u64, top: Bit) -> Int {
  opaque
  if has_bit(tops, top) { capacity(top + 1 - bits.low_bit(tops, top)) } else { 0 }
}

// The category that has been assigned a test, or -1.
pub spec fn Layout.owner(self, held: Test) -> Int {
  opaque

  claim -1 <= result <= Id.max_value()
  claim if result >= 0 { held.word < @word_count() and held.fits(@tops[held.word]) }

  if held.word >= @words.size or not held.fits(@tops[held.word]) { return -1 }
  @holder(held.word * 64 + held.top(), number_of(held, @tops[held.word]))
}

// The category that holds one of a field's values, or -1.
spec fn Layout.holder(self, index: Int, value: Int) -> Int {
  opaque

  claim -1 <= result <= Id.max_value() and (result < 0 or 1 <= value <= u32.max_value())

  if not 0 <= index < @fields.size { return -1 }
  members = @members.contents[index]
  is_released = any each in @fields[index].released { each == value }
  if 1 <= value <= min(members.size, u32.max_value()) and not is_released {
    members[value - 1]
  } else {
    -1
  }
}

// A test's value, counted from its field's lowest bit.
spec fn number_of(held: Test, tops: u64) -> Int {
  opaque
  held.value >> bits.low_bit(tops, held.top())
}

// Whether no field has gone, and every test that had an owner still has that one.
pub spec fn Layout.keeps_owners(self, before: Layout) -> Bool {
  @word_count() >= before.word_count() and every held: Test {
    if before.owner(held) >= 0 { @owner(held) == before.owner(held) }
  }
}

// How many more categories a field can take.
pub spec fn Layout.room(self, place: Place) -> Int {
  claim if result > 0 { place.word < @word_count() }

  if place.word < @words.size { @fields[place.word * 64 + place.top].room } else { 0 }
}

pub spec fn Layout.has_one_bit(self, place: Place) -> Bool {
  place.word < @words.size and bits.low_bit(@tops[place.word], place.top) == place.top
}

pub spec fn Layout.is_vacant_bit(self, place: Place) -> Bool {
  @has_one_bit(place) and @room(place) > 0
}

spec fn Layout.is_gap(self, place: Place) -> Bool {
  place.word < @gaps.size and has_bit(@gaps[place.word], place.top)
}

inline fn Place.index(self) -> Size { @word * 64 + @top }

inline fn place_of(held: Test) -> Place {
  proved require held.mask != 0

  Place { word: held.word, top: held.mask.bit_width() - 1 }
}

pub fn Layout.new() -> Layout {
  claim result.word_count() == 0

  Layout { tops: List.filled(padding, u64(0)), words: [], fields: [], members: Lists.new() }
}

// Whether each of these categories has a different flag.
pub spec fn are_flags(pins: Map<Category, Test>) -> Bool {
  every category, held in pins {
    0 <= category <= Id.max_value()
      and held.word < 1 << 30
      and held.is_flag()
      and every other, theirs in pins {
        other == category or not theirs.is_at(held.word, held.top())
      }
  }
}

// Returns a layout in which these categories have these tests, and all the other bits are free.
pub fn Layout.around(pins: Map<Category, Test>) -> Layout {
  proved require are_flags(pins)
  claim never panics except [outgrown]
  claim every category, held in pins { result.owner(held) == category }

  var layout = Layout.of_bits(pinned_bits(pins))
  for category, held in pins {
    invariant every other, theirs in pins {
      if _rest.has(other) {
        layout.is_vacant_bit(Place { word: theirs.word, top: theirs.top() })
      } else {
        layout.owner(theirs) == other
      }
    }

    _ = layout.assign(place_of(held), category)
  }

  layout
}

fn pinned_bits(pins: Map<Category, Test>) -> List<u64> {
  proved require are_flags(pins)
  claim never panics
  claim every _, held in pins {
    held.word < result.size and has_bit(result[held.word], held.top())
  }

  var words = List<u64>()
  for _, held in pins {
    words.grow_to(held.word + 1, 0)
    words[held.word] |= held.mask
  }

  words
}

// Returns a layout in which each of these bits is a field.
fn Layout.of_bits(words: [u64]) -> Layout {
  claim never panics
  claim every word in 0..words.size { result.are_vacant(word, words[word]) }

  var layout = Layout.new()
  for done, pinned in words {
    invariant layout.gaps.size == layout.words.size == done

    layout.add_word_around(pinned)
  }

  layout
}

spec fn Layout.are_vacant(self, word: Size, pinned: u64) -> Bool {
  every top in 0..64 {
    if has_bit(pinned, top) { @is_vacant_bit(Place { word, top }) }
  }
}

fn Layout.add_word_around(edit self, pinned: u64) {
  proved require @gaps.size == @words.size
  claim never panics
  claim @gaps.size == @words.size == old @words.size + 1 and @are_vacant(old @words.size, pinned)
  claim every place: Place {
    if (old self).is_vacant_bit(place) { @is_vacant_bit(place) }
  }

  proof pinned_bits_are_fields(pinned)
  word = @words.size
  @add_word()
  @gaps.push((pinned >> 1) & ~pinned)
  @tops[word] = pinned | (pinned >> 1)
  spec before = @fields
  for top in 0..64 {
    invariant @fields.size == before.size and every index in 0..@fields.size {
      identical(
        @fields[index],
        if word * 64 <= index < word * 64 + top and has_bit(pinned, index % 64) {
          Field { ..before[index], room: 1 }
        } else {
          before[index]
        },
      )
    }

    if (pinned >> top) & 1 == 0 { continue }

    @fields[word * 64 + top].room = 1
    @words[word].note_room(top, 1)
  }
}

pub inline fn Layout.word_count(self) -> Size { @words.size }

// Adds a field to the first word that has room. A field never spans two words, and never moves or
// grows, so this leaves every code and test as it was.
pub fn Layout.add_field(edit self, width: Width) -> Place {
  claim never panics
  claim @keeps_owners(old self)
  claim @room(result) == capacity(width) and (width > 1 or @has_one_bit(result))
  claim every held: Test {
    if (old self).owner(held) >= 0 { not held.is_at(result.word, result.top) }
  }

  index = @tops[..@words.size].find_where(tops => tops.leading_zeros() >= width) else @words.size
  if @find_gap(width) is some(gap) and gap.word <= index { return @add_in_gap(gap, width) }
  if index == @words.size { @add_word() }

  place = Place { word: index, top: @tops[index].bit_width() + width - 1 }
  proof new_field_is_apart(@tops[index], width)
  spec before = self
  @tops[index] |= u64(1) << place.top
  @fields[place.index()].room = capacity(width)
  proof before.stays_stocked(place, @tops, @gaps, @fields)
  @words[index].note_room(place.top, capacity(width))
  place
}

// Returns the first gap that's at least this wide.
inline fn Layout.find_gap(self, width: Width) -> Place? {
  claim never panics
  claim if result is some(gap) { @is_gap(gap) and @width(gap) >= width }

  for word, gaps in @gaps {
    var left = gaps
    while left != 0 {
      invariant every bit in 0..64 { has_bit(gaps, bit) or not has_bit(left, bit) }

      gap = Place { word, top: left.trailing_zeros() }
      if @width(gap) >= width { return gap }
      left &= left - 1
    }
  }

  none
}

// Makes a field of a gap's lowest bits. Any others are still a gap.
fn Layout.add_in_gap(edit self, gap: Place, width: Width) -> Place {
  proved require @is_gap(gap) and @width(gap) >= width
  claim never panics
  claim @keeps_owners(old self)
  claim @room(result) == capacity(width) and (width > 1 or @has_one_bit(result))
  claim every held: Test {
    if (old self).owner(held) >= 0 { not held.is_at(result.word, result.top) }
  }

  prove has_bit(@tops[gap.word], gap.top) and @members.contents[gap.word * 64 + gap.top].size == 0
  proof field_in_gap_is_apart(@tops[gap.word], gap.top, width)
  place = Place { word: gap.word, top: @low(gap) + width - 1 }
  @tops[place.word] |= u64(1) << place.top
  @gaps[place.word] &= ~(u64(1) << place.top)
  @fields[place.index()].room = capacity(width)
  proof { (old self).stays_stocked(place, @tops, @gaps, @fields) }
  @words[place.word].note_room(place.top, capacity(width))
  place
}

fn Layout.add_word(edit self) {
  claim @word_count() == (old self).word_count() + 1 and @keeps_owners(old self)
  claim @tops == old @tops + [0]

  @words.push(Word {})
  @tops.push(0)
  @fields.grow_by(64, Field {})
  @members.add_lists(64)
}

// Gives a category one of a field's unused values, and returns the test for it.
pub fn Layout.assign(edit self, place: Place, category: Category) -> Test {
  require @fields[place.index()].room > 0
  proved require @room(place) > 0 and 0 <= category <= Id.max_value()
  claim never panics except [outgrown]
  claim @keeps_owners(old self) and @tops == old @tops
  claim (old self).owner(result) < 0 and @owner(result) == category
  claim result.is_at(place.word, place.top)
  claim @room(place) == (old self).room(place) - 1
  claim every other: Place { other == place or @room(other) == (old self).room(other) }
  claim result.is_flag() == @has_one_bit(place)

  value = @take_value(place, Id(category))
  held = test_of(place, @tops[place.word], value)
  proof bits.one_bit_is_flag(@tops[place.word], held)
  held
}

inline fn Layout.take_value(edit self, place: Place, category: Id) -> u32 {
  spec index = place.word * 64 + place.top
  proved require @room(place) > 0
  claim never panics except [outgrown]
  claim @tops == old @tops and @room(place) == (old self).room(place) - 1
  claim every other: Place { other == place or @room(other) == (old self).room(other) }
  claim 1 <= result <= capacity_at(@tops[place.word], place.top)
  claim (old self).holder(index, result) < 0 and @holder(index, result) == category
  claim every other in 0..@fields.size {
    every value: u32 {
      (old self).holder(other, value) < 0
        or @holder(other, value) == (old self).holder(other, value)
    }
  }

  edit field = @fields[place.index()]
  var value = field.last_released
  if value == 0 {
    @members.push(place.index(), category)
    value = @members.size_of(place.index())
  } else {
    field.last_released = @members.item(place.index(), value - 1)
    field.released = proof_only(field.released[..field.released.size - 1])
    @members.set(place.index(), value - 1, category)
  }

  field.room -= 1
  if field.room == 0 { @words[place.word].open &= ~(u64(1) << place.top) }
  value
}

// Returns the test for one of a field's values.
inline fn test_of(place: Place, tops: u64, value: u32) -> Test {
  proved require 1 <= value <= capacity_at(tops, place.top)
  claim never panics
  claim result.fits(tops) and result.is_at(place.word, place.top)
  claim number_of(result, tops) == value

  low = bits.low_bit(tops, place.top)
  proof bits.tops_mark_fields(tops, place.top)
  proof value_fits(low, place.top, value)
  Test { word: place.word, mask: bits.field_mask(low, place.top), value: u64(value) <<% low }
}

// Lets a value be assigned again. No code may still hold it.
pub fn Layout.release(edit self, former: Test) {
  proved require @owner(former) >= 0
  claim never panics
  claim @tops == old @tops
  claim every held: Test { held == former or @owner(held) == (old self).owner(held) }

  place = place_of(former)
  value = u32(former.value >> @low(place))
  edit field = @fields[place.index()]
  proof numbers_differ(@tops[place.word], former)
  proof pigeonhole_in_range(
    field.released + [value],
    each => each,
    1,
    @members.contents[place.index()].size + 1,
  )

  // A value that's held isn't room, so there's less of that than the field can take.
  prove field.room < capacity_at(@tops[place.word], place.top)
  @members.set(place.index(), value - 1, replace(edit field.last_released, value))
  field.released = proof_only(field.released + [value])
  field.room += 1
  @words[place.word].note_room(place.top, field.room)
}

fn Word.note_room(edit self, top: Bit, room: u64) {
  @open |= u64(1) << top
  @most_room = max(@most_room, room)
}

// Returns the word in which a new field of one bit would go.
pub fn Layout.first_unfilled_word(self) -> Size {
  claim never panics

  for index, tops in @tops[..@words.size] {
    if tops.leading_zeros() > 0 or (index < @gaps.size and @gaps[index] != 0) { return index }
  }

  @words.size
}

// Returns the first field of one bit that no category has, unless a new one would go in an earlier
// word.
pub fn Layout.vacant_bit(self) -> Place? {
  claim never panics
  claim if result is some(place) { @is_vacant_bit(place) }

  last = @first_unfilled_word()
  for index, word in @words {
    if index > last { break }

    var open = word.open & ((@tops[index] <<% 1) | 1)
    while open != 0 {
      invariant every bit in 0..64 {
        has_bit((@tops[index] <<% 1) | 1, bit) or not has_bit(open, bit)
      }

      place = Place { word: index, top: open.trailing_zeros() }
      proof starts_at_its_top(@tops[index], place.top)
      if @fields[place.index()].room > 0 { return place }
      open &= open - 1
    }
  }

  none
}

// Marks the bit of a pin that has ended.
pub fn Layout.mark_unpinned(edit self, held: Test) {
  proved require held.word < @word_count()
  claim never panics
  claim @keeps_owners(old self) and @tops == old @tops

  @words[held.word].marks |= held.mask
}

pub spec fn Layout.marks_in(self, word: Size) -> u64 {
  if word < @words.size { @words[word].marks } else { 0 }
}

// Removes a word's first mark, and returns its bit, which may have any holder by now, or none.
pub inline fn Layout.pop_mark(edit self, word: Size) -> Place? {
  proved require word < @word_count()
  claim never panics
  claim @keeps_owners(old self) and @tops == old @tops
  claim if result is some(place) {
    place.word == word and @marks_in(word) < (old self).marks_in(word)
  }

  left = @words[word].marks
  if left == 0 { return none }

  @words[word].marks = left & (left - 1)
  Place { word, top: left.trailing_zeros() }
}

// Returns the category that has a field to itself, if that has one bit and isn't vacant.
pub fn Layout.sole_member(self, place: Place) -> Id? {
  proved require place.word < @word_count()
  claim never panics

  if @width(place) > 1 or @fields[place.index()].room > 0 { return none }
  @members.get(place.index()).first()
}

// Whether any field that's 0 in `taken` has an unused value.
pub fn Layout.has_room(self, taken: [u64]) -> Bool {
  proved require taken.size >= @word_count()
  claim never panics

  for index, word in @words {
    if (word.open & ~bits.occupied(taken[index], @tops[index])) != 0 { return true }
  }

  false
}

// Whether `find_room` would do better than to add a field of one bit.
pub fn Layout.can_share(self, taken: [u64]) -> Bool {
  proved require taken.size >= @word_count()
  claim never panics

  @has_room(taken) or @widest_without_successor(taken) is not none
}

// Returns a field that has an unused value and is 0 in `taken`, adding one if there's none.
pub fn Layout.find_room(edit self, taken: [u64]) -> Place {
  proved require taken.size >= @word_count()
  claim never panics except [outgrown]
  claim @keeps_owners(old self) and @room(result) > 0
  claim every held: Test {
    if (old self).owner(held) >= 0 and held.is_at(result.word, result.top) {
      not is_within(held.value, taken[held.word])
    }
  }

  // Choosing the roomiest field saves the narrow ones for categories that have no other choice.
  var best = Place { word: 0, top: 0 }, most_room = u64(0)
  for index, edit word in @words {
    if word.most_room <= most_room { continue }

    occupied = bits.occupied(taken[index], @tops[index])
    var open = word.open
    word.most_room = 0
    while open != 0 {
      invariant most_room == 0 or is_usable(best, taken, @tops, @fields)

      place = Place { word: index, top: open.trailing_zeros() }
      room = @fields[place.index()].room
      usable = if (occupied >> place.top) & 1 == 0 { room } else { 0 }
      if usable > most_room { (best, most_room) = (place, usable) }
      word.most_room = max(word.most_room, room)
      open &= open - 1
    }
  }

  if most_room > 0 {
    prove every held: Test {
      if held.fits(@tops[best.word]) and held.top() == best.top {
        not is_within(held.value, taken[best.word])
      }
    } by {
      if is_within(held.value, taken[best.word]) {
        bits.value_occupies(@tops[best.word], held, taken[best.word])
      }
    }

    return best
  }

  // A full field that would have done shows a need for a wider one, but only for one. So a
  // hierarchy that grows broader gains few fields, and one that grows deeper gains narrow ones.
  full = @widest_without_successor(taken) else return @add_field(1)
  @words[full.word].has_successor |= u64(1) << full.top
  @add_field(Width.of(@width(full) + growth) else outgrown())
}

spec fn is_usable(place: Place, taken: [u64], tops: [u64], fields: [Field]) -> Bool {
  place.word < min(taken.size, tops.size)
    and place.word * 64 + place.top < fields.size
    and fields[place.word * 64 + place.top].room > 0
    and not has_bit(bits.occupied(taken[place.word], tops[place.word]), place.top)
}

// Returns the first of the widest fields that are 0 in `taken` and have no successor.
fn Layout.widest_without_successor(self, taken: [u64]) -> Place? {
  proved require taken.size >= @word_count()
  claim never panics
  claim if result is some(place) { place.word < @word_count() }

  var widest: Place? = none, most_width = 0
  for word, tops in @tops[..@words.size] {
    var free = tops & ~bits.occupied(taken[word], tops) & ~@words[word].has_successor
    if word < @gaps.size { free &= ~@gaps[word] }
    while free != 0 {
      place = Place { word, top: free.trailing_zeros() }
      if @width(place) > most_width { (widest, most_width) = (place, @width(place)) }
      free &= free - 1
    }
  }

  widest
}

// Returns the category that one word of a code names in a field, which mustn't be 0 there.
pub inline fn Layout.member(self, place: Place, word: u64) -> Id {
  proved require @owner(@test_in(place, word)) >= 0
  claim never panics
  claim result == @owner(@test_in(place, word))

  spec held = @test_in(place, word)
  proof reading_field(@low(place), place.top, word)
  prove held.top() == place.top
  value = (word & (u64.max_value() >> (63 - place.top))) >> @low(place)
  prove value == number_of(held, @tops[place.word])
  proof unfold @owner(held)
  @members.item(place.index(), Int(value) - 1)
}

// The test that a word passes in one field.
pub spec fn Layout.test_in(self, place: Place, word: u64) -> Test {
  mask = bits.field_at(@tops.get(place.word) else 0, place.top)
  Test { word: place.word, mask, value: word & mask }
}

inline fn Layout.low(self, place: Place) -> Bit { bits.low_bit(@tops[place.word], place.top) }

inline fn Layout.width(self, place: Place) -> Width { place.top + 1 - @low(place) }

pub inline fn capacity(width: Width) -> u64 { u64.max_value() >> (64 - width) }
