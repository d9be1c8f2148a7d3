// Encodes a hierarchy of categories into words, so that asking whether one is a kind of another
// takes a mask and a comparison.
//
// Each category has a value in one bit field, and its code holds that value and those of all its
// ancestors. Categories with no common descendant never meet in a code, so they can share a field.

pub module

import graph
import ./bits
import ./encoding { Encoding }
import ./layout
import ./limits { outgrown }
import ./links { are_known }
import ./paths { descends, is_acyclic, is_link }
import ./refusals
import ./sorting { is_ascending }

// Categories are numbered from 0. Asking about a number that isn't a category panics, as a bad
// index does. A removed category's number is never a category again.
pub type Category = layout.Category

pub type Test = bits.Test
pub type Refusal = refusals.Refusal
pub type NoLink = refusals.NoLink
pub type Changes = encoding.Changes
pub type Added = encoding.Added

pub type Hierarchy { inner: Encoding }
  // The links have no cycle, and the codes agree with them.
  claim @inner.is_settled()

// Each category's parents. The claims below say what following these by hand would give.
pub spec fn Hierarchy.rows(self) -> [List<Category>] { @inner.rows() }

// The numbers of the categories that have been removed, in the order that they were.
pub spec fn Hierarchy.removed(self) -> [Category] { @inner.removed }

// Whether `changes` lists, in ascending order, just the remaining categories whose code or test
// isn't as it was in `before`.
pub spec fn Hierarchy.differs_by(self, before: Hierarchy, changes: Changes) -> Bool {
  before.size() <= @size()
    and before.removed().is_prefix_of(@removed())
    and is_ascending(changes.codes)
    and is_ascending(changes.tests)
    and are_known(changes.codes + changes.tests, before.size())
    and every category in 0..before.size() {
      changes.codes.has(category) == (@has(category) and @code(category) != before.code(category))
        and changes.tests.has(category)
          == (@has(category) and @test_for(category) != before.test_for(category))
    }
}

// Whether each remaining category has the test that it had in `before`, and a code that's no
// longer.
pub spec fn Hierarchy.gains_nothing(self, before: Hierarchy) -> Bool {
  every category in 0..@size() {
    if @has(category) {
      before.has(category)
        and @test_for(category) == before.test_for(category)
        and @code(category).size <= before.code(category).size
    }
  }
}

// Whether each remaining category is a kind of just those that it was in `before`.
pub spec fn Hierarchy.has_same_answers(self, before: Hierarchy) -> Bool {
  every a in 0..@size() {
    every b in 0..@size() {
      if @has(a) and @has(b) {
        before.has(a) and before.has(b) and @is_a(a, b) == before.is_a(a, b)
      }
    }
  }
}

// Whether a remaining category is pinned just if it was in `before`, and then has the same test.
pub spec fn Hierarchy.keeps_pin(self, before: Hierarchy, category: Category) -> Bool {
  if not @has(category) { return true }

  if before.has(category) and before.is_pinned(category) {
    @is_pinned(category) and @test_for(category) == before.test_for(category)
  } else {
    not @is_pinned(category)
  }
}

pub spec fn Hierarchy.keeps_pins(self, before: Hierarchy) -> Bool {
  every category in 0..@size() { @keeps_pin(before, category) }
}

// Returns a hierarchy with no categories.
pub fn Hierarchy.new() -> Hierarchy {
  claim never panics except [outgrown]
  claim terminates
  claim result.size() == 0 and result.removed().size == 0

  Hierarchy { inner: Encoding.new() }
}

// Encodes a hierarchy in which `parents[c]` lists the parents of category c. A parent may come
// before or after its children.
pub fn Hierarchy.of(parents: [List<Category>]) -> Hierarchy fails Refusal {
  claim succeeds == (is_acyclic(parents) and every row in parents { are_known(row, parents.size) })
  claim if succeeds {
    result.size() == parents.size
      and result.removed().size == 0
      and paths.has_same_links(result.rows(), parents)
      and every category in 0..parents.size { not result.is_pinned(category) }
  }

  claim if fails :unknown(named) {
    not 0 <= named < parents.size and any row in parents { row.has(named) }
  }

  // The graph library finds the cycle, and `named_cycle` checks it on every call.
  claim if fails :cycle(cycle) { paths.is_cycle(parents, cycle) }
  claim never panics except [
    outgrown,
    links.named_cycle,
    graph.Graph.add,
    graph.Graph.end_node,
    graph.Graph.checked,
  ]
  claim terminates

  Hierarchy { inner: Encoding.of(parents) }
}

// Returns how many numbers have been given out, including those of removed categories.
pub inline fn Hierarchy.size(self) -> Size {
  claim never panics
  claim terminates
  claim result == @rows().size

  @inner.size()
}

// Returns how many categories there are, leaving out the removed ones.
pub fn Hierarchy.remaining_count(self) -> Size {
  claim never panics
  claim terminates
  claim result == @size() - @removed().size

  @inner.remaining_count()
}

pub inline fn Hierarchy.has(self, category: Category) -> Bool {
  claim never panics
  claim terminates
  claim result == (0 <= category < @size() and not @removed().has(category))

  @inner.has(category)
}

// Returns a number of words that every code fits in.
pub fn Hierarchy.word_count(self) -> Size {
  claim never panics
  claim terminates

  @inner.word_count()
}

// Returns the parents that a category was given, once each.
pub fn Hierarchy.parents(self, category: Category) -> [Category] {
  require @has(category)
  claim never panics
  claim terminates
  claim result == @rows()[category]
  claim (every parent in result { @has(parent) }) and result.all_distinct(parent => parent)

  @inner.parents(category)
}

// Returns a category's direct children, in ascending order.
pub fn Hierarchy.children(self, category: Category) -> List<Category> {
  require @has(category)
  claim never panics
  claim terminates
  claim is_ascending(result) and every child in result { @has(child) }
  claim every other in 0..@size() { result.has(other) == is_link(@rows(), other, category) }

  @inner.children(category)
}

// Whether `category` is `ancestor` or descends from it.
pub inline fn Hierarchy.is_a(self, category: Category, ancestor: Category) -> Bool {
  require @has(category), @has(ancestor)
  claim never panics
  claim terminates
  claim result == descends(@rows(), category, ancestor)

  @inner.is_a(category, ancestor)
}

// Returns the test that the codes of `ancestor` and its descendants pass, and no others do.
pub fn Hierarchy.test_for(self, ancestor: Category) -> Test {
  require @has(ancestor)
  claim never panics
  claim terminates
  claim result.word < @word_count() and result.value != 0
  claim every category in 0..@size() {
    if @has(category) {
      result.passes(@code(category)) == descends(@rows(), category, ancestor)
    }
  } by {
    @inner.tests_agree(category, ancestor)
  }

  @inner.test_for(ancestor)
}

// Returns a category's code. It ends at its last word that isn't 0, so it doesn't depend on how
// wide the other codes are. Padding it with zeros changes no test's answer.
pub fn Hierarchy.code(self, category: Category) -> [u64] {
  require @has(category)
  claim never panics
  claim terminates
  claim 0 < result.size <= @word_count() and result[result.size - 1] != 0

  @inner.code(category)
}

// Returns, in ascending order, the common ancestors that have no other common ancestor below them.
// There may be none or several. If `a` is a kind of `b`, the answer is just `b`.
pub inline fn Hierarchy.nearest_common_ancestors(self, a: Category, b: Category) -> List<Category> {
  require @has(a), @has(b)
  claim never panics
  claim terminates
  claim encoding.are_nearest(result, @rows(), a, b)

  @inner.nearest_common_ancestors(a, b)
}

// Adds a category below `parents` and above `children`. With no children and at most one parent,
// nothing else changes.
pub fn Hierarchy.add(edit self, parents: [Category], children: [Category] = []) -> Added
    fails Refusal {
  spec before = old self
  claim never panics except [outgrown]
  claim terminates
  claim succeeds == encoding.can_add(before.rows(), before.removed(), parents, children)
  claim if fails refusal {
    identical(self, before)
      and encoding.is_reason_not_to_add(refusal, before.rows(), before.removed(), parents, children)
  }

  claim if succeeds {
    result.category == before.size()
      and paths.adds_category(@rows(), before.rows(), parents, children)
  }

  claim @removed() == before.removed()
  claim @keeps_pins(before)
  claim if succeeds { @differs_by(before, result.changes) }
  claim if succeeds and parents.size <= 1 and children.size == 0 { result.changes.is_none() }

  added = @inner.add(parents, children)
  proof @inner.compares_codes(before.inner)
  added
}

// Gives an existing category another parent. If it already descends from that one, no code changes.
pub fn Hierarchy.add_parent(edit self, child: Category, parent: Category) -> Changes fails Refusal {
  spec before = old self
  claim never panics except [outgrown]
  claim terminates
  claim succeeds == encoding.can_link(before.rows(), before.removed(), child, parent)
  claim if fails refusal {
    identical(self, before)
      and encoding.is_reason_not_to_link(refusal, before.rows(), before.removed(), child, parent)
  }

  claim if succeeds { paths.adds_link(@rows(), before.rows(), child, parent) }
  claim @removed() == before.removed()
  claim @keeps_pins(before)
  claim if succeeds { @differs_by(before, result) }
  claim if succeeds and descends(before.rows(), child, parent) { result.is_none() }

  changes = @inner.add_parent(child, parent)
  proof @inner.compares_codes(before.inner)
  changes
}

// Removes a direct link. The child and its descendants keep the ancestors that other links reach.
// No test changes, and no code gets longer.
pub fn Hierarchy.remove_parent(edit self, child: Category, parent: Category) -> Changes
    fails Refusal | NoLink {
  spec before = old self
  claim never panics
  claim terminates
  claim succeeds == (before.has(child) and before.parents(child).has(parent))
  claim if fails { identical(self, before) }
  claim if fails Refusal(refusal) {
    refusal is :unknown(named) and (named == child or named == parent) and not @has(named)
  }

  claim if fails NoLink(named) {
    named == NoLink { child, parent } and @has(child) and @has(parent)
  }

  claim @removed() == before.removed()
  claim @keeps_pins(before)
  claim if succeeds { paths.removes_link(@rows(), before.rows(), child, parent) }
  claim if succeeds { @differs_by(before, result) and @gains_nothing(before) }
  claim if succeeds and paths.has_same_ancestors(@rows(), before.rows()) { result.is_none() }

  changes = @inner.remove_parent(child, parent)
  proof @inner.compares_codes(before.inner)
  proof @inner.lengthens_no_code(before.inner)
  changes
}

// Replaces all of a category's parents, and takes its descendants with it. With no parents, it
// becomes a root.
pub fn Hierarchy.move(edit self, category: Category, parents: [Category]) -> Changes fails Refusal {
  spec before = old self
  claim never panics except [outgrown]
  claim terminates
  claim succeeds == encoding.can_move(before.rows(), before.removed(), category, parents)
  claim if fails refusal {
    identical(self, before)
      and encoding.is_reason_not_to_move(refusal, @rows(), @removed(), category, parents)
  }

  claim @removed() == before.removed()
  claim @keeps_pins(before)
  claim if succeeds {
    paths.sets_parents(@rows(), before.rows(), category, parents)
  }

  claim if succeeds { @differs_by(before, result) }
  claim if succeeds and paths.has_same_ancestors(@rows(), before.rows()) { result.is_none() }

  changes = @inner.move(category, parents)
  proof @inner.compares_codes(before.inner)
  changes
}

// Removes a category, and gives its parents to each of its children. No other test changes, and no
// code gets longer. Its own code and test are void, since its value may go to another category.
pub fn Hierarchy.remove(edit self, category: Category) -> Changes fails Refusal {
  spec before = old self
  claim never panics except [outgrown]
  claim terminates
  claim succeeds == before.has(category)
  claim if fails refusal { identical(self, before) and refusal == :unknown(category) }
  claim if succeeds { @removed() == before.removed() + [category] }
  claim @keeps_pins(before)
  claim if succeeds { paths.bypasses(@rows(), before.rows(), category) }
  claim if succeeds { @differs_by(before, result) and @gains_nothing(before) }

  // Just its descendants' codes change.
  claim if succeeds {
    every other in 0..@size() {
      result.codes.has(other) == (other != category and descends(before.rows(), other, category))
    }
  }

  // No answer about the others changes.
  claim every a in 0..@size() {
    every b in 0..@size() {
      if @has(a) and @has(b) { @is_a(a, b) == before.is_a(a, b) }
    }
  }

  changes = @inner.remove(category)
  proof paths.bypass_keeps_ancestors(@rows(), before.rows(), category)
  proof @inner.compares_codes(before.inner)
  proof @inner.lengthens_no_code(before.inner)
  changes
}

// Whether a category has been pinned, and not unpinned since.
pub fn Hierarchy.is_pinned(self, category: Category) -> Bool {
  require @has(category)
  claim never panics
  claim terminates

  @inner.is_pinned(category)
}

// Keeps a category's test as it is when this returns, until it's unpinned or removed. Pinning may
// itself change the test, so ask for it afterward. Each pin takes a bit of its own.
pub fn Hierarchy.pin(edit self, category: Category) -> Changes fails Refusal {
  spec before = old self
  claim never panics except [outgrown]
  claim terminates
  claim succeeds == before.has(category)
  claim if fails refusal { identical(self, before) and refusal == :unknown(category) }
  claim @rows() == before.rows() and @removed() == before.removed() and @has_same_answers(before)
  claim every other in 0..@size() { other == category or @keeps_pin(before, other) }
  claim if succeeds { @is_pinned(category) and @differs_by(before, result) }
  claim if succeeds and before.is_pinned(category) { result.is_none() }

  changes = @inner.pin(category)
  proof @inner.compares_codes(before.inner)
  changes
}

// Ends a category's pin, if it has one. No code or test changes.
pub fn Hierarchy.unpin(edit self, category: Category) fails Refusal {
  spec before = old self
  claim never panics
  claim terminates
  claim succeeds == before.has(category)
  claim if fails refusal { identical(self, before) and refusal == :unknown(category) }
  claim @rows() == before.rows() and @removed() == before.removed() and @has_same_answers(before)
  claim every other in 0..@size() { other == category or @keeps_pin(before, other) }
  claim if succeeds { not @is_pinned(category) and @differs_by(before, Changes {}) }

  @inner.unpin(category)
}

// Encodes everything again by the method of `of`, though ties may be broken differently. An
// addition moves as little as it can, so after many of them this usually saves a word or more.
// Nearly every code changes, but no pinned test does.
pub fn Hierarchy.repack(edit self) -> Changes {
  spec before = old self
  claim @rows() == before.rows() and @removed() == before.removed() and @differs_by(before, result)
  claim @keeps_pins(before)
  claim never panics except [
    outgrown,
    links.named_cycle,
    graph.Graph.add,
    graph.Graph.end_node,
    graph.Graph.checked,
  ]
  claim terminates

  changes = @inner.repack()
  changes
}

// Two categories with a common descendant never have a bit of a field in common.
pub proof fn Hierarchy.relatives_share_no_field(self, heir: Category, a: Category, b: Category) {
  require descends(@rows(), heir, a), descends(@rows(), heir, b), a != b
  claim @test_for(a).word != @test_for(b).word or (@test_for(a).mask & @test_for(b).mask) == 0

  @inner.fields_are_apart(heir, a, b)
}

// Only a number that was given out can have been removed, only once, and no link names it.
pub proof fn Hierarchy.removed_are_unlinked(self) { claim paths.are_unlinked(@removed(), @rows()) }

// However it was built, no two categories are each a kind of the other, and none is its own parent.
pub proof fn Hierarchy.has_no_cycle(self, a: Category, b: Category) {
  require @has(a), @has(b)
  claim if @is_a(a, b) and @is_a(b, a) { a == b }
  claim not @parents(a).has(a)

  paths.only_one_way(@rows(), a, b)
}

// This says what `is_a` means without the help of `descends`. With no cycles, only one answer fits.
pub proof fn Hierarchy.is_a_follows_parents(self, category: Category, ancestor: Category) {
  require @has(category), @has(ancestor)
  claim @is_a(category, ancestor)
    == (category == ancestor or any parent in @parents(category) { @is_a(parent, ancestor) })

  paths.by_first_link(@rows(), category, ancestor)
}
