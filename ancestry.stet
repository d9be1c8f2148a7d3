// Encodes a hierarchy of categories into words, so that asking whether one is a kind of another
// takes a mask and a comparison.
//
// Each category has a value in one bit field, and its code holds that value and those of all its
// ancestors. Categories with no common descendant never meet in a code, so they can share a field.

pub module

part additions, nearest

import ./agreement { unplaced }
import ./bits
import ./codes { Codes }
import ./layout { Id, Layout, Place }
import ./links { Links }
import ./packing
import ./search { Search }

pub type Bit = bits.Bit

// Categories are numbered from 0. Asking about a number that isn't a category panics, as a bad
// index does.
pub type Category = layout.Category

pub type Test = bits.Test
pub type Refusal = links.Refusal

// Each category has to have an `Id`. Saying so spares `is_a` its checks for overflow.
pub type Hierarchy {
  links: Links,
  layout: Layout,
  tests: List<Test>,
  codes: Codes,
  scratch: Scratch = Scratch {},
} where tests.size <= 1 << 32

// Returns a hierarchy with no categories.
pub fn Hierarchy.new() -> Hierarchy {
  Hierarchy { links: Links.new(), layout: Layout.new(), tests: [], codes: Codes.new(0, 0) }
}

// Encodes a hierarchy in which `parents[c]` lists the parents of category c. A parent may come
// before or after its children.
pub fn Hierarchy.of(parents: [List<Category>]) -> Hierarchy fails Refusal {
  given = Links.of(parents)
  encode(given, given.parents_first())
}

fn encode(take given: Links, parents_first: [Id]) -> Hierarchy {
  var fields = Layout.new(), tests = List.filled(given.size(), unplaced)
  for members in packing.groups(given, parents_first) {
    place = fields.add_field(u64(members.size).bit_width())
    for category in members { tests[category] = fields.assign(place, category) }
  }

  var rows = Codes.new(given.size(), fields.word_count())
  for category in parents_first {
    for parent in given.parents(category) { _ = rows.inherit(category, parent) }
    rows.set(category, tests[category])
  }

  Hierarchy { links: given, layout: fields, tests, codes: rows }
}

// Returns the number of categories.
pub inline fn Hierarchy.size(self) -> Size { @tests.size }

pub inline fn Hierarchy.has(self, category: Category) -> Bool { 0 <= category < @size() }

// Returns a number of words that every code fits in.
pub fn Hierarchy.word_count(self) -> Size { @layout.word_count() }

// Whether `category` is `ancestor` or descends from it.
pub inline fn Hierarchy.is_a(self, category: Category, ancestor: Category) -> Bool {
  require @has(category), @has(ancestor)
  claim result == @passes_test(category, ancestor)

  wanted = @tests[ancestor]
  (@codes.word(category, wanted.word) & wanted.mask) == wanted.value
}

// What `is_a` returns, in a form that can't panic, for claims to use.
spec fn Hierarchy.passes_test(self, category: Category, ancestor: Category) -> Bool {
  @tests.get(ancestor) is some(wanted)
    and (@codes.stored(category, wanted.word) & wanted.mask) == wanted.value
}

// Returns the test that the codes of `ancestor` and its descendants pass, and no others do.
pub fn Hierarchy.test_for(self, ancestor: Category) -> Test {
  require @has(ancestor)

  @tests[ancestor]
}

// Returns a category's code. It ends at its last word that isn't 0, so it doesn't depend on how
// wide the other codes are. Padding it with zeros changes no test's answer.
pub fn Hierarchy.code(self, category: Category) -> [u64] {
  require @has(category)

  row = @codes.row(category)
  last = row.find_last_where(word => word != 0) else panic("a code holds its category's own value")
  row[..=last]
}

// Returns the parents that a category was given, once each.
pub fn Hierarchy.parents(self, category: Category) -> [Category] {
  require @has(category)

  @links.parents(category)
}
