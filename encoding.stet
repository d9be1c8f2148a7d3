// The insides of a Hierarchy. An addition, an edit or a pin takes several steps, and the codes are
// only right again after the last. So the steps are methods of this type, and the promises are made
// on that one.
//
// This file has the state, and encodes a whole hierarchy. The other calls are in additions.stet,
// edits.stet, pins.stet and nearest.stet. One that changes fields takes some of these steps:
// 1. checks.stet refuses it, before anything has changed.
// 2. separation.stet makes its links, and displaces categories that can no longer share a field.
// 3. crowding.stet may displace some more, to clear fields for those.
// 4. placing.stet gives a field to each category that has none.
// 5. changes.stet reports what's different.
// A step's `start` is the state from before the first one, and only proofs read it.

part additions
part changes
part checks
part crowding
part edits
part nearest
part pins
part placing
part separation
part proofs/additions
part proofs/changes
part proofs/edits
part proofs/nearest
part proofs/pins
part proofs/placing
part proofs/separation

import graph
import ./agreement { State, are_apart, are_encoded, are_seated, is_encoded, unplaced }
import ./bits { Test }
import ./codes { Codes }
import ./layout { Category, Id, Layout, Place }
import ./limits { outgrown }
import ./links { Links, are_known, is_listed, is_parents_first }
import ./packing
import ./paths { are_unlinked, descends, is_acyclic, is_link }
import ./search { Search }
import ./refusals { NoLink, Refusal }
import ./sorting

// Each category has to have an `Id`. Saying so spares `is_a` its checks for overflow.
// A removed category keeps its place in each list, with no links, no field and a code of zeros.
pub type Encoding {
  links: Links,
  layout: Layout,
  tests: List<Test>,
  codes: Codes,
  pub readonly removed: List<Category> = [],
  // The test that each pinned category has been promised.
  pub readonly pins: Map<Category, Test> = Map(),
  // Whether a family may have shrunk since the codes were last packed.
  is_edited: Bool = false,
  scratch: Scratch = Scratch {},
} where tests.size <= 1 << 32

// Memory that additions, edits and pins reuse, so that most need allocate none.
type Scratch {
  search: Search = Search.new(),
  // The categories that have lost their fields during this call, and their families as they were
  // then. Both are empty between calls.
  displaced: List<Displaced> = [],
  heirs: List<Id> = [],
  // A new category's parents, once each.
  parents: List<Category> = [],
  // The bits that a family's codes have, and so the fields that its top can't go in.
  taken: List<u64> = [],
  // A code as it was before it was written again.
  former_code: List<u64> = [],
}

// A category that has lost its field, and where its descendants are in `Scratch.heirs`.
data Displaced { category: Id, former: Test, start: Size, end: Size }

// Each category's parents.
pub spec fn Encoding.rows(self) -> [List<Category>] { @links.rows() }

spec fn Encoding.state(self) -> State { State { rows: @rows(), tests: @tests, codes: @codes } }

// Whether a number has been given out, and hasn't been removed.
pub spec fn is_category(number: Int, rows: [List<Category>], removed: [Category]) -> Bool {
  0 <= number < rows.size and not removed.has(number)
}

pub spec fn are_categories(numbers: [Int], rows: [List<Category>], removed: [Category]) -> Bool {
  every number in numbers { is_category(number, rows, removed) }
}

// Whether a number has been given out. Unlike `has`, this can be asked partway through a call.
spec fn Encoding.is_numbered(self, category: Category) -> Bool { 0 <= category < @size() }

// What holds between the steps of a call.
spec fn Encoding.is_consistent(self) -> Bool {
  @state().agrees(@layout)
    and is_acyclic(@rows())
    and are_unlinked(@removed, @rows())
    and are_pinned(@pins, @tests)
    and @codes.stride >= @layout.word_count()
    and @scratch.search.suits(@rows())
}

// Each pinned category has the test that it was promised, and that's a flag.
spec fn are_pinned(pins: Map<Category, Test>, tests: [Test]) -> Bool {
  opaque
  every category, held in pins { tests.get(category) == held and held.is_flag() }
}

// Whether codes can be laid out around these pins.
spec fn can_keep(pins: Map<Category, Test>, rows: [List<Category>], removed: [Category]) -> Bool {
  layout.are_flags(pins) and every category, _ in pins { is_category(category, rows, removed) }
}

// Just the removed categories have no field.
spec fn are_placed(tests: [Test], removed: [Category]) -> Bool {
  every a in 0..tests.size { (tests[a].mask == 0) == removed.has(a) }
}

// What holds between calls.
pub spec fn Encoding.is_settled(self) -> Bool {
  @is_consistent() and are_placed(@tests, @removed) and @scratch.displaced.size == 0
}

pub fn Encoding.new() -> Encoding {
  claim never panics except [outgrown]
  claim result.is_settled() and result.rows().size == 0 and result.removed.size == 0
  claim result.pins.size == 0

  Encoding { links: Links.new(), layout: Layout.new(), tests: [], codes: Codes.new(0, 0) }
}

pub fn Encoding.of(parents: [List<Category>]) -> Encoding fails Refusal {
  claim never panics except [
    outgrown,
    links.named_cycle,
    graph.Graph.add,
    graph.Graph.end_node,
    graph.Graph.checked,
  ]
  claim succeeds == (is_acyclic(parents) and every row in parents { are_known(row, parents.size) })
  claim if fails :cycle(cycle) { paths.is_cycle(parents, cycle) }
  claim if fails :unknown(named) {
    not 0 <= named < parents.size and any row in parents { row.has(named) }
  }

  claim if succeeds {
    result.is_settled()
      and result.rows().size == parents.size
      and result.removed.size == 0
      and result.pins.size == 0
      and paths.has_same_links(result.rows(), parents)
  }

  given = Links.of(parents)
  proof paths.same_links_same_ancestors(given.rows(), parents)
  order = given.parents_first() catch refusal {
    proof if refusal is :cycle(cycle) { paths.cycle_is_not_acyclic(parents, cycle) }
    fail refusal
  }

  encode(given, order, [], Map())
}

pub fn Encoding.repack(edit self) -> Changes {
  proved require @is_settled()
  claim never panics except [
    outgrown,
    links.named_cycle,
    graph.Graph.add,
    graph.Graph.end_node,
    graph.Graph.checked,
  ]
  claim @is_settled() and @rows() == (old self).rows() and @reports(result, (old self).state())
  claim @removed == old @removed and identical(@pins, old @pins)

  order = @links.parents_first() catch _refusal {
    proof if _refusal is :cycle(cycle) { paths.cycle_is_not_acyclic(@rows(), cycle) }
    panic("no addition makes a cycle")
  }

  proof @pins_can_be_kept()
  before = replace(edit self, encode(@links, order, @removed, @pins))

  var changes = Changes {}
  for category in 0..@size() {
    invariant lists_differences(changes, @state(), before.state(), category)

    if not @has(category) { continue }
    if @code(category) != before.code(category) { changes.codes.push(category) }
    if @tests[category] != before.tests[category] { changes.tests.push(category) }
  }

  changes
}

fn encode(
  take given: Links,
  parents_first: [Id],
  removed: [Category],
  pins: Map<Category, Test>,
) -> Encoding {
  proved require is_parents_first(given.rows(), parents_first)
    and are_unlinked(removed, given.rows())
    and can_keep(pins, given.rows(), removed)
  claim never panics except [outgrown]
  claim result.is_settled() and result.rows() == given.rows() and result.removed == removed
  claim identical(result.pins, pins)

  proof links.ordered_links_are_acyclic(given.rows(), parents_first)
  (fields, tests) = lay_out(given, parents_first, removed, pins)
  rows = write_codes(given, parents_first, tests, fields)
  Encoding { links: given, layout: fields, tests, codes: rows, removed, pins }
}

// Gives each group a field around the pinned bits, and returns every category's test.
fn lay_out(
  given: Links,
  parents_first: [Id],
  removed: [Category],
  pins: Map<Category, Test>,
) -> (Layout, List<Test>) {
  spec rows = given.rows()
  proved require is_parents_first(rows, parents_first) and are_known(removed, rows.size)
  proved require can_keep(pins, rows, removed)
  claim never panics except [outgrown]
  claim result.1.size == rows.size and are_placed(result.1, removed) and are_pinned(pins, result.1)
  claim are_seated(result.1, result.0) and are_apart(rows, result.1)

  var fields = Layout.around(pins), tests = List.filled(given.size(), unplaced)
  for category, held in pins {
    invariant tests.size == rows.size and every a in 0..rows.size {
      tests[a] == if _rest.has(a) { unplaced } else { pins.get(a) else unplaced }
    }

    tests[category] = held
  }

  groups = packing.groups_without(given, parents_first, removed + pins.keys())
  for done, members in groups {
    invariant tests.size == rows.size and are_seated(tests, fields) and are_apart(rows, tests)
    invariant are_pinned(pins, tests)
    invariant every gone in removed { tests[gone].mask == 0 }
    invariant every k in 0..done {
      every member in groups[k] { tests[member].mask != 0 }
    }

    prove every member in members {
      packing.is_grouped(groups, member) and not pins.has(member) and not removed.has(member)
    }

    place = fields.add_field(u64(members.size).bit_width())
    prove members.size <= layout.capacity(u64(members.size).bit_width())
    spec before = tests
    for at, category in members {
      invariant tests.size == rows.size and are_seated(tests, fields)
      invariant fields.room(place) >= members.size - at
      invariant every k in 0..at { tests[members[k]].is_at(place.word, place.top) }
      invariant every other in 0..tests.size {
        tests[other] == before[other] or is_listed(members, at, other)
      }

      tests[category] = fields.assign(place, category)
    }
  }

  (fields, tests)
}

fn write_codes(given: Links, parents_first: [Id], tests: [Test], fields: Layout) -> Codes {
  spec rows = given.rows()
  proved require is_parents_first(rows, parents_first) and tests.size == rows.size
  proved require are_seated(tests, fields)
  proved require every heir in 0..rows.size {
    every a in 0..rows.size {
      tests[heir].mask != 0 or a == heir or not descends(rows, heir, a)
    }
  }

  claim never panics except [outgrown]
  claim result.count == rows.size and result.stride == fields.word_count()
  claim are_encoded(rows, tests, result)

  var block = Codes.new(given.size(), fields.word_count())
  for at, category in parents_first {
    invariant block.count == rows.size and block.stride == fields.word_count()
    invariant every k in 0..at { is_encoded(rows, tests, block, parents_first[k]) }
    invariant every k in at..rows.size {
      every word: Size { block.stored(parents_first[k], word) == 0 }
    }

    prove every parent in 0..rows.size {
      if is_link(rows, category, parent) {
        parent != category and is_encoded(rows, tests, block, parent)
      }
    }

    // A removed category's code stays 0.
    if tests[category].mask != 0 { write_code(edit block, given, tests, category) }
  }

  block
}

// Writes a category's code, from those of its parents.
inline fn write_code(edit block: Codes, given: Links, tests: [Test], category: Category) {
  spec rows = given.rows()
  proved require 0 <= category < rows.size and rows.size == tests.size == block.count
  proved require tests[category].word < block.stride
  proved require every word: Size { block.stored(category, word) == 0 }
  proved require every parent in 0..rows.size {
    if is_link(rows, category, parent) {
      parent != category and is_encoded(rows, tests, block, parent)
    }
  }

  claim never panics
  claim block.count == old block.count and block.stride == old block.stride
  claim is_encoded(rows, tests, block, category)
  claim every other in 0..rows.size { other == category or block.has_same_code(old block, other) }

  above = given.parents(category)
  for done, parent in above {
    invariant every other in 0..rows.size {
      other == category or block.has_same_code(old block, other)
    }

    invariant every word: Size {
      every bit in 0..64 {
        has_bit(block.stored(category, word), bit)
          == any k in 0..done { has_bit((old block).stored(above[k], word), bit) }
      }
    }

    _ = block.inherit(category, parent)
  }

  block.set(category, tests[category])
  prove every a in 0..rows.size {
    descends(rows, category, a)
      == (a == category or any parent in above { descends(rows, parent, a) })
  } by {
    paths.by_first_link(rows, category, a)
  }
}

pub inline fn Encoding.size(self) -> Size { @tests.size }

pub inline fn Encoding.remaining_count(self) -> Size {
  proved require @is_settled()
  claim never panics
  claim result == @size() - @removed.size

  proof pigeonhole_in_range(@removed, gone => gone, 0, @size())
  @size() - @removed.size
}

// Until a category has been removed, this spares `is_a` from reading a second test.
pub inline fn Encoding.has(self, category: Category) -> Bool {
  claim if @is_settled() { result == is_category(category, @rows(), @removed) }

  0 <= category < @size() and (@removed.is_empty() or @tests[category].mask != 0)
}

pub fn Encoding.word_count(self) -> Size { @layout.word_count() }

pub inline fn Encoding.is_a(self, category: Category, ancestor: Category) -> Bool {
  require @has(category), @has(ancestor)
  proved require @is_settled() and @has(category) and @has(ancestor)
  claim never panics
  claim result == descends(@rows(), category, ancestor)

  proof @tests_agree(category, ancestor)
  wanted = @tests[ancestor]
  (@codes.word(category, wanted.word) & wanted.mask) == wanted.value
}

pub proof fn Encoding.tests_agree(self, category: Category, ancestor: Category) {
  require @is_settled(), @has(category), @has(ancestor)
  claim @tests[ancestor].word < @word_count() and @tests[ancestor].value != 0
  claim @state().passes(category, @tests[ancestor]) == descends(@rows(), category, ancestor)

  @state().passes_ancestors_tests(@layout, category, @tests[ancestor])
}

proof fn Encoding.relatives_remain(self, category: Category) {
  require @is_settled(), @has(category)
  claim every other in 0..@size() {
    if descends(@rows(), category, other) or descends(@rows(), other, category) {
      @has(other) and @state().is_placed(other)
    }
  }
}

pub proof fn Encoding.fields_are_apart(self, heir: Category, a: Category, b: Category) {
  require @is_settled(), descends(@rows(), heir, a), descends(@rows(), heir, b), a != b
  claim @tests[a].word != @tests[b].word or (@tests[a].mask & @tests[b].mask) == 0

  @state().has_fields(@layout)
  @state().one_in_each_field(heir, a, b)
  if @tests[a].word == @tests[b].word {
    bits.fields_are_apart(@layout.tops[@tests[a].word], @tests[a].top(), @tests[b].top())
  }
}

pub fn Encoding.test_for(self, ancestor: Category) -> Test { @tests[ancestor] }

pub fn Encoding.code(self, category: Category) -> [u64] {
  proved require @is_settled() and @has(category)
  claim never panics
  claim 0 < result.size <= @word_count() and result[result.size - 1] != 0
  claim every word: Size { (result.get(word) else 0) == @codes.stored(category, word) }

  proof @tests_agree(category, category)
  row = @codes.row(category)
  last = row.find_last_where(word => word != 0) else panic("a code holds its category's own value")
  proof if last >= @word_count() { @state().has_no_stray_bits(@layout, category, last) }
  row[..=last]
}

pub fn Encoding.parents(self, category: Category) -> [Category] {
  proved require 0 <= category < @rows().size
  claim never panics
  claim result == @rows()[category] and result.all_distinct(parent => parent)
  claim every parent in result { is_link(@rows(), category, parent) }

  @links.parents(category)
}

pub fn Encoding.children(self, category: Category) -> List<Category> {
  proved require 0 <= category < @rows().size
  claim never panics
  claim sorting.is_ascending(result) and are_known(result, @rows().size)
  claim every other in 0..@rows().size { result.has(other) == is_link(@rows(), other, category) }

  var children = @links.children(category).map(child => Int(child))
  sorting.sort_distinct(edit children)
  children
}
