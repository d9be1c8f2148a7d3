// The insides of a Hierarchy. An addition takes several steps, and the codes are only right again
// after the last, so the steps are methods of this type and the promises are made on that one.

part additions, nearest

import ./agreement { unplaced }
import ./bits { Test }
import ./codes { Codes }
import ./layout { Category, Id, Layout, Place }
import ./links { Links, Refusal }
import ./packing
import ./search { Search }

// Each category has to have an `Id`. Saying so spares `is_a` its checks for overflow.
pub type Encoding {
  links: Links,
  layout: Layout,
  tests: List<Test>,
  codes: Codes,
  scratch: Scratch = Scratch {},
} where tests.size <= 1 << 32

pub fn Encoding.new() -> Encoding {
  Encoding { links: Links.new(), layout: Layout.new(), tests: [], codes: Codes.new(0, 0) }
}

pub fn Encoding.of(parents: [List<Category>]) -> Encoding fails Refusal {
  given = Links.of(parents)
  encode(given, given.parents_first())
}

fn encode(take given: Links, parents_first: [Id]) -> Encoding {
  var fields = Layout.new(), tests = List.filled(given.size(), unplaced)
  for members in packing.groups(given, parents_first) {
    place = fields.add_field(u64(members.size).bit_width())
    for category in members { tests[category] = fields.assign(place, category) }
  }

  var rows = Codes.new(given.size(), fields.word_count())
  for category in parents_first {
    for parent in given.parents(category) { _ = rows.inherit(category, parent) }
    rows.set(category, tests[category])
  }

  Encoding { links: given, layout: fields, tests, codes: rows }
}

pub inline fn Encoding.size(self) -> Size { @tests.size }

pub inline fn Encoding.has(self, category: Category) -> Bool { 0 <= category < @size() }

pub fn Encoding.word_count(self) -> Size { @layout.word_count() }

pub inline fn Encoding.is_a(self, category: Category, ancestor: Category) -> Bool {
  require @has(category), @has(ancestor)
  claim result == @passes_test(category, ancestor)

  wanted = @tests[ancestor]
  (@codes.word(category, wanted.word) & wanted.mask) == wanted.value
}

// What `is_a` returns, in a form that can't panic, for claims to use.
spec fn Encoding.passes_test(self, category: Category, ancestor: Category) -> Bool {
  @tests.get(ancestor) is some(wanted)
    and (@codes.stored(category, wanted.word) & wanted.mask) == wanted.value
}

pub fn Encoding.test_for(self, ancestor: Category) -> Test {
  require @has(ancestor)

  @tests[ancestor]
}

pub fn Encoding.code(self, category: Category) -> [u64] {
  require @has(category)

  row = @codes.row(category)
  last = row.find_last_where(word => word != 0) else panic("a code holds its category's own value")
  row[..=last]
}

pub fn Encoding.parents(self, category: Category) -> [Category] {
  require @has(category)

  @links.parents(category)
}
