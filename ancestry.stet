// Encodes a hierarchy of categories into words, so that asking whether one is a kind of another
// takes a mask and a comparison.
//
// Each category has a value in one bit field, and its code holds that value and those of all its
// ancestors. Categories with no common descendant never meet in a code, so they can share a field.

pub module

import ./bits
import ./encoding { Encoding }
import ./layout
import ./links

// Categories are numbered from 0. Asking about a number that isn't a category panics, as a bad
// index does.
pub type Category = layout.Category

pub type Test = bits.Test
pub type Refusal = links.Refusal
pub type Changes = encoding.Changes
pub type Added = encoding.Added

pub type Hierarchy { inner: Encoding }

// Returns a hierarchy with no categories.
pub fn Hierarchy.new() -> Hierarchy { Hierarchy { inner: Encoding.new() } }

// Encodes a hierarchy in which `parents[c]` lists the parents of category c. A parent may come
// before or after its children.
pub fn Hierarchy.of(parents: [List<Category>]) -> Hierarchy fails Refusal {
  Hierarchy { inner: Encoding.of(parents) }
}

// Returns the number of categories.
pub inline fn Hierarchy.size(self) -> Size { @inner.size() }

pub inline fn Hierarchy.has(self, category: Category) -> Bool { @inner.has(category) }

// Returns a number of words that every code fits in.
pub fn Hierarchy.word_count(self) -> Size { @inner.word_count() }

// Returns the parents that a category was given, once each.
pub fn Hierarchy.parents(self, category: Category) -> [Category] {
  require @has(category)

  @inner.parents(category)
}

// Whether `category` is `ancestor` or descends from it.
pub inline fn Hierarchy.is_a(self, category: Category, ancestor: Category) -> Bool {
  require @has(category), @has(ancestor)

  @inner.is_a(category, ancestor)
}

// Returns the test that the codes of `ancestor` and its descendants pass, and no others do.
pub fn Hierarchy.test_for(self, ancestor: Category) -> Test {
  require @has(ancestor)

  @inner.test_for(ancestor)
}

// Returns a category's code. It ends at its last word that isn't 0, so it doesn't depend on how
// wide the other codes are. Padding it with zeros changes no test's answer.
pub fn Hierarchy.code(self, category: Category) -> [u64] {
  require @has(category)

  @inner.code(category)
}

// Returns, in ascending order, the common ancestors that have no other common ancestor below them.
// There may be none or several. If `a` is a kind of `b`, the answer is just `b`.
pub inline fn Hierarchy.nearest_common_ancestors(self, a: Category, b: Category) -> List<Category> {
  require @has(a), @has(b)

  @inner.nearest_common_ancestors(a, b)
}

// Adds a category below `parents` and above `children`. With no children and at most one parent,
// nothing else changes.
pub fn Hierarchy.add(edit self, parents: [Category], children: [Category] = []) -> Added
    fails Refusal {
  @inner.add(parents, children)
}

// Gives an existing category another parent. If it already descends from that one, no code changes.
pub fn Hierarchy.add_parent(edit self, child: Category, parent: Category) -> Changes fails Refusal {
  @inner.add_parent(child, parent)
}

// Encodes everything again, as `of` would. An addition moves as little as it can, so after many of
// them this usually saves a word or more. Nearly every code changes.
pub fn Hierarchy.repack(edit self) -> Changes { @inner.repack() }
