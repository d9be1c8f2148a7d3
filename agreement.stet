// What ties the codes to the links, and what reading a code therefore tells. None of this is run.
//
// A code has just the bits of its ancestors' values, and no two of those ancestors are in one
// field. That holds between the steps of a call too, when some categories have no field.

part proofs/moves, proofs/removals

import ./bits { Bit, Test }
import ./codes { Codes }
import ./layout { Category, Id, Layout, Place }
import ./paths { descends }
import ./search { is_family }

// Stands in for the test of a category that has no field for now. Callers never see it.
pub const unplaced = Test { word: 0, mask: 0, value: 0 }

pub spec data State { rows: List<List<Category>>, tests: List<Test>, codes: Codes }

pub spec fn State.agrees(self, layout: Layout) -> Bool {
  @rows.size == @tests.size == @codes.count
    and are_seated(@tests, layout)
    and are_apart(@rows, @tests)
    and are_encoded(@rows, @tests, @codes)
}

pub spec fn State.is_placed(self, category: Category) -> Bool {
  0 <= category < @tests.size and @tests[category].mask != 0
}

// Each test is one that the layout has given to its category.
pub spec fn are_seated(tests: [Test], layout: Layout) -> Bool {
  opaque
  every category in 0..tests.size {
    tests[category] == unplaced or layout.owner(tests[category]) == category
  }
}

// Two categories with a common descendant are never in one field.
pub spec fn are_apart(rows: [List<Category>], tests: [Test]) -> Bool {
  opaque
  every heir in 0..rows.size { are_compatible(rows, tests, heir, heir) }
}

// Whether x and y could have a common descendant, without any category having to move.
pub spec fn are_compatible(
  rows: [List<Category>],
  tests: [Test],
  x: Category,
  y: Category,
) -> Bool {
  every word: Size {
    every top in 0..64 { not clash(rows, tests, x, y, word, top) }
  }
}

// Whether x and y have different ancestors in this field.
pub spec fn clash(
  rows: [List<Category>],
  tests: [Test],
  x: Int,
  y: Int,
  word: Int,
  top: Int,
) -> Bool {
  any a in 0..tests.size {
    descends(rows, x, a) and tests[a].is_at(word, top) and any b in 0..tests.size {
      descends(rows, y, b) and tests[b].is_at(word, top) and a != b
    }
  }
}

pub spec fn are_encoded(rows: [List<Category>], tests: [Test], codes: Codes) -> Bool {
  opaque
  every category in 0..rows.size { is_encoded(rows, tests, codes, category) }
}

// Whether a code has the bits of its category's ancestors, and no others.
pub spec fn is_encoded(rows: [List<Category>], tests: [Test], codes: Codes, category: Int) -> Bool {
  every word: Size {
    every bit in 0..64 {
      has_bit(codes.stored(category, word), bit) == inherits_bit(rows, tests, category, word, bit)
    }
  }
}

pub spec fn inherits_bit(
  rows: [List<Category>],
  tests: [Test],
  heir: Int,
  word: Int,
  bit: Int,
) -> Bool {
  any ancestor in 0..tests.size {
    descends(rows, heir, ancestor)
      and tests[ancestor].word == word
      and has_bit(tests[ancestor].value, bit)
  }
}

pub spec fn State.passes(self, category: Category, wanted: Test) -> Bool {
  (@codes.stored(category, wanted.word) & wanted.mask) == wanted.value
}

// The ancestor that a category has in a field, or -1.
pub spec fn State.ancestor_at(self, heir: Category, word: Int, top: Int) -> Int {
  opaque

  claim -1 <= result < @tests.size
  claim if result >= 0 {
    descends(@rows, heir, result) and @tests[result].is_at(word, top)
  }

  claim result >= 0 or every a in 0..@tests.size {
    not (descends(@rows, heir, a) and @tests[a].is_at(word, top))
  }

  for a in 0..@tests.size {
    if descends(@rows, heir, a) and @tests[a].is_at(word, top) { return a }
  }

  -1
}

// A placed category's test is for a real field.
pub proof fn State.has_fields(self, layout: Layout) {
  require are_seated(@tests, layout)
  claim every a in 0..@tests.size {
    @tests[a] == unplaced
      or (layout.owner(@tests[a]) == a
        and @tests[a].word < layout.word_count()
        and @tests[a].fits(layout.tops[@tests[a].word]))
  }
}

pub proof fn State.one_in_each_field(self, heir: Category, a: Category, b: Category) {
  require are_apart(@rows, @tests), @rows.size == @tests.size
  require descends(@rows, heir, a), descends(@rows, heir, b), @is_placed(a)
  claim if @tests[b].is_at(@tests[a].word, @tests[a].top()) { a == b }
}

// Of a category's ancestors, only the one that's in a field has bits there.
pub proof fn State.bits_in_field(self, layout: Layout, heir: Category, word: Size, top: Bit) {
  require @agrees(layout), 0 <= heir < @rows.size
  require word < layout.word_count(), has_bit(layout.tops[word], top)

  spec found = @ancestor_at(heir, word, top)
  spec held = @codes.stored(heir, word) & bits.field_at(layout.tops[word], top)
  claim held == if found >= 0 { @tests[found].value } else { 0 }

  tops = layout.tops[word]
  expected = if found >= 0 { @tests[found].value } else { 0 }
  @has_fields(layout)
  prove is_encoded(@rows, @tests, @codes, heir)
  bits.combines_bits(@codes.stored(heir, word), bits.field_at(tops, top))
  prove every a in 0..@tests.size {
    if descends(@rows, heir, a) and @tests[a].is_at(word, top) { a == found }
  } by {
    @one_in_each_field(heir, found, a)
  }

  prove every a in 0..@tests.size {
    if @is_placed(a) and @tests[a].word == word {
      every bit in 0..64 {
        if has_bit(@tests[a].value, bit) {
          has_bit(bits.field_at(tops, top), bit) == (@tests[a].top() == top)
        }
      }
    }
  } by {
    bits.value_is_in_one_field(tops, @tests[a], top)
  }

  prove every bit in 0..64 { has_bit(held, bit) == has_bit(expected, bit) }
  bits.same_bits_are_equal(held, expected)
}

// A code passes a test that has been given out exactly when that's an ancestor's test.
pub proof fn State.passes_ancestors_tests(self, layout: Layout, heir: Category, wanted: Test) {
  require @agrees(layout), 0 <= heir < @rows.size, layout.owner(wanted) >= 0

  spec owner = layout.owner(wanted)
  claim @passes(heir, wanted) == (descends(@rows, heir, owner) and @tests[owner] == wanted)

  @has_fields(layout)
  @bits_in_field(layout, heir, wanted.word, wanted.top())
  found = @ancestor_at(heir, wanted.word, wanted.top())
  if found >= 0 {
    if descends(@rows, heir, owner) { @one_in_each_field(heir, found, owner) }
  }
}

// Whether `value` is a word of a code. Past a row's end there are no fields, so it may be anything.
pub spec fn State.is_word(self, layout: Layout, category: Category, word: Int, value: u64) -> Bool {
  0 <= category < @rows.size
    and 0 <= word < layout.tops.size
    and (word >= layout.word_count() or value == @codes.stored(category, word))
}

// What the arithmetic on two codes' words says about one field.
pub proof fn State.reads_field(
  self,
  layout: Layout,
  x: Category,
  y: Category,
  word: Size,
  word_x: u64,
  word_y: u64,
  top: Bit,
) {
  require @agrees(layout), @is_word(layout, x, word, word_x), @is_word(layout, y, word, word_y)

  spec tops = layout.tops[word]
  spec a = @ancestor_at(x, word, top)
  spec b = @ancestor_at(y, word, top)
  claim has_bit(bits.occupied(word_x, tops), top) == (a >= 0)
  claim has_bit(bits.agreeing(word_x, word_y, tops), top) == (a >= 0 and a == b)
  claim has_bit(bits.clashing(word_x, word_y, tops), top) == (a >= 0 and b >= 0 and a != b)
  claim if a >= 0 {
    layout.owner(layout.test_in(Place { word, top }, word_x)) == a
  }

  @has_fields(layout)
  bits.reads_field(tops, top, word_x, word_y)
  if has_bit(tops, top) {
    @bits_in_field(layout, x, word, top)
    @bits_in_field(layout, y, word, top)
    if a >= 0 { unfold @tests[a].fits(tops) }
    if b >= 0 { unfold @tests[b].fits(tops) }
  }
}

pub proof fn State.finds_each_ancestor(self, heir: Category) {
  require are_apart(@rows, @tests), @rows.size == @tests.size
  claim every a in 0..@tests.size {
    if descends(@rows, heir, a) and @is_placed(a) {
      @ancestor_at(heir, @tests[a].word, @tests[a].top()) == a
    }
  }
}

pub proof fn State.reads_clashes(
  self,
  layout: Layout,
  x: Category,
  y: Category,
  word: Size,
  word_x: u64,
  word_y: u64,
) {
  require @agrees(layout), @is_word(layout, x, word, word_x), @is_word(layout, y, word, word_y)
  claim every top in 0..64 {
    has_bit(bits.clashing(word_x, word_y, layout.tops[word]), top)
      == clash(@rows, @tests, x, y, word, top)
  } by {
    @reads_field(layout, x, y, word, word_x, word_y, top)
  }
}

// Whether `ancestor` has only become one of the heir's since `before`, or has another test now.
spec fn is_new(
  rows: [List<Category>],
  tests: [Test],
  before: State,
  heir: Int,
  ancestor: Int,
) -> Bool {
  descends(rows, heir, ancestor)
    and not (descends(before.rows, heir, ancestor)
      and tests.get(ancestor) == before.tests.get(ancestor))
}

spec fn State.is_new(self, before: State, heir: Category, ancestor: Category) -> Bool {
  is_new(@rows, @tests, before, heir, ancestor)
}

// A code changes exactly when it gains a test that it didn't pass, provided that it loses no
// ancestor, and no value has passed from one category to another.
pub proof fn State.when_code_changes(self, before: State, layout: Layout, heir: Category) {
  require @agrees(layout), before.agrees(layout), 0 <= heir < before.rows.size <= @rows.size
  require every a in 0..before.rows.size {
    if descends(before.rows, heir, a) and before.is_placed(a) {
      descends(@rows, heir, a) and @is_placed(a)
    }
  }

  claim @codes.has_same_code(before.codes, heir)
    == every a in 0..@rows.size { not (@is_placed(a) and @is_new(before, heir, a)) }

  if @codes.has_same_code(before.codes, heir) {
    prove every a in 0..@rows.size {
      if @is_placed(a) { not @is_new(before, heir, a) }
    } by {
      @passes_ancestors_tests(layout, heir, @tests[a])
      before.passes_ancestors_tests(layout, heir, @tests[a])
    }
  } else if every a in 0..@rows.size { not (@is_placed(a) and @is_new(before, heir, a)) } {
    prove every word: Size { @codes.stored(heir, word) == before.codes.stored(heir, word) } by {
      prove every bit in 0..64 {
        inherits_bit(@rows, @tests, heir, word, bit)
          == inherits_bit(before.rows, before.tests, heir, word, bit)
      }
    }
  }
}

pub proof fn State.has_no_stray_bits(self, layout: Layout, category: Category, word: Size) {
  require @agrees(layout), 0 <= category < @rows.size, word >= layout.word_count()
  claim @codes.stored(category, word) == 0

  @has_fields(layout)
}
