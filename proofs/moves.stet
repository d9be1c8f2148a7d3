// Displacing, linking and placing each leave the codes in agreement with the links. In each of
// these lemmas, self is the state after the step.

part of agreement

// Adding a category with no field, or a link that gives nobody a new ancestor.
pub proof fn State.agrees_after_nothing_new(self, before: State, layout: Layout) {
  require before.agrees(layout),
    before.rows.size <= @rows.size,
    @rows.size == @tests.size == @codes.count
  require every a in 0..@rows.size { @tests[a] == (before.tests.get(a) else unplaced) }
  require every a in 0..@rows.size { @codes.has_same_code(before.codes, a) }
  require every a in 0..@rows.size {
    every b in 0..@rows.size {
      descends(@rows, a, b) == (a == b or descends(before.rows, a, b))
    }
  }

  claim @agrees(layout)

  prove every a in 0..before.rows.size { descends(before.rows, a, a) }
  prove every heir in 0..@rows.size { are_compatible(@rows, @tests, heir, heir) }

  prove every heir in 0..@rows.size { is_encoded(@rows, @tests, @codes, heir) } by {
    if heir < before.rows.size {
      prove is_encoded(before.rows, before.tests, before.codes, heir)
    }
  }
}

// Taking a category out of its field.
pub proof fn State.agrees_after_displacing(
  self,
  before: State,
  layout: Layout,
  top: Category,
  heirs: [Id],
) {
  require before.agrees(layout), before.is_placed(top), is_family(heirs, before.rows, top)
  require @rows == before.rows, @tests == before.tests.with_item_at(top, unplaced)
  require @codes.has_cleared(before.codes, heirs, before.tests[top])
  claim @agrees(layout)

  former = before.tests[top]
  before.has_fields(layout)
  prove are_seated(@tests, layout)
  prove every heir in 0..@rows.size { are_compatible(@rows, @tests, heir, heir) } by {
    prove are_compatible(before.rows, before.tests, heir, heir)
  }

  tops = layout.tops[former.word]
  prove every a in 0..@rows.size {
    if before.is_placed(a) and before.tests[a].word == former.word {
      every bit in 0..64 {
        if has_bit(before.tests[a].value, bit) {
          has_bit(former.mask, bit) == (before.tests[a].top() == former.top())
        }
      }
    }
  } by {
    bits.value_is_in_one_field(tops, before.tests[a], former.top())
  }

  prove every heir in 0..@rows.size { is_encoded(@rows, @tests, @codes, heir) } by {
    prove is_encoded(before.rows, before.tests, before.codes, heir)
    before.finds_each_ancestor(heir)
  }
}

// Linking a child to a parent that none of its family clashes with.
pub proof fn State.agrees_after_linking(
  self,
  before: State,
  layout: Layout,
  child: Category,
  parent: Category,
  heirs: [Id],
) {
  require before.agrees(layout), is_family(heirs, before.rows, child), @tests == before.tests
  require 0 <= child < before.rows.size, 0 <= parent < before.rows.size
  require paths.adds_link(@rows, before.rows, child, parent)
  require every heir in heirs { are_compatible(before.rows, @tests, heir, parent) }
  require @codes.have_inherited(before.codes, heirs, parent)
  claim @agrees(layout)

  paths.link_joins(@rows, before.rows, child, parent)
  prove are_compatible(before.rows, @tests, parent, parent)
  prove every heir in 0..@rows.size { are_compatible(@rows, @tests, heir, heir) } by {
    prove are_compatible(before.rows, @tests, heir, heir)
    if descends(before.rows, heir, child) {
      prove are_compatible(before.rows, @tests, heir, parent)
    }
  }

  prove is_encoded(before.rows, @tests, before.codes, parent)
  prove every heir in 0..@rows.size { is_encoded(@rows, @tests, @codes, heir) } by {
    prove is_encoded(before.rows, @tests, before.codes, heir)
    prove every word: Size {
      every bit in 0..64 {
        has_bit(@codes.stored(heir, word), bit)
          == (has_bit(before.codes.stored(heir, word), bit)
            or (descends(before.rows, heir, child)
              and has_bit(before.codes.stored(parent, word), bit)))
      }
    } by {
      bits.combines_bits(before.codes.stored(heir, word), before.codes.stored(parent, word))
    }
  }
}

// Whether no descendant of `top` has an ancestor in this test's field.
pub spec fn is_free_under(
  rows: [List<Category>],
  tests: [Test],
  top: Category,
  wanted: Test,
) -> Bool {
  every heir in 0..rows.size {
    every a in 0..tests.size {
      if descends(rows, heir, top) and descends(rows, heir, a) {
        not tests[a].is_at(wanted.word, wanted.top())
      }
    }
  }
}

// Giving a category a value in a field that's free in all of its family.
pub proof fn State.agrees_after_placing(
  self,
  before: State,
  layout: Layout,
  top: Category,
  wanted: Test,
  heirs: [Id],
) {
  require before.agrees(layout), 0 <= top < before.rows.size, not before.is_placed(top)
  require is_family(heirs, before.rows, top), is_free_under(before.rows, before.tests, top, wanted)
  require layout.owner(wanted) == top
  require @rows == before.rows, @tests == before.tests.with_item_at(top, wanted)
  require @codes.has_set(before.codes, heirs, wanted)
  claim @agrees(layout)

  prove every heir in 0..@rows.size { are_compatible(@rows, @tests, heir, heir) } by {
    prove are_compatible(before.rows, before.tests, heir, heir)
  }

  prove every heir in 0..@rows.size { is_encoded(@rows, @tests, @codes, heir) } by {
    prove is_encoded(before.rows, before.tests, before.codes, heir)
  }
}

// Whether `taken` has every bit that any descendant of `top` has.
pub spec fn State.is_covered(self, top: Category, taken: [u64]) -> Bool {
  every heir in 0..@rows.size {
    every word in 0..taken.size {
      every bit in 0..64 {
        if descends(@rows, heir, top) and has_bit(@codes.stored(heir, word), bit) {
          has_bit(taken[word], bit)
        }
      }
    }
  }
}

// Then it has the value of each of their ancestors.
pub proof fn State.covers_values(self, layout: Layout, top: Category, taken: [u64]) {
  require @agrees(layout), @is_covered(top, taken), taken.size >= layout.word_count()
  claim every heir in 0..@rows.size {
    every a in 0..@rows.size {
      if descends(@rows, heir, top) and descends(@rows, heir, a) and @is_placed(a) {
        @tests[a].word < taken.size and bits.is_within(@tests[a].value, taken[@tests[a].word])
      }
    }
  } by {
    prove is_encoded(@rows, @tests, @codes, heir)
    (value, word) = (@tests[a].value, @tests[a].word)
    prove every bit in 0..64 {
      not has_bit(value, bit) or inherits_bit(@rows, @tests, heir, word, bit)
    }

    bits.same_bits_are_equal(value & ~taken[word], 0)
  }
}

// Whether `changed` has only categories that have a new ancestor or one with a new test, and has
// all the existing ones whose codes show that so far.
pub spec fn State.lists_changes(self, start: State, changed: [Category]) -> Bool {
  are_changes(changed, @rows, @tests, start)
}

spec fn are_changes(
  changed: [Category],
  rows: [List<Category>],
  tests: [Test],
  start: State,
) -> Bool {
  opaque
  (every heir in changed {
    any a in 0..tests.size { is_new(rows, tests, start, heir, a) }
  })
    and every heir in 0..start.rows.size {
      every a in 0..tests.size {
        if tests[a].mask != 0 and is_new(rows, tests, start, heir, a) { changed.has(heir) }
      }
    }
}

// Nothing is listed while no existing category has a new ancestor, and none has a new field.
pub proof fn State.lists_nothing(self, start: State) {
  require every a in 0..@tests.size { @tests[a].mask == 0 or start.tests.get(a) == @tests[a] }
  require every heir in 0..start.rows.size {
    every a in 0..@tests.size { descends(@rows, heir, a) == descends(start.rows, heir, a) }
  }

  claim @lists_changes(start, [])
}

pub proof fn State.lists_after_displacing(self, before: State, start: State, changed: [Category]) {
  require before.lists_changes(start, changed),
    @rows == before.rows,
    @tests.size == before.tests.size
  require every a in 0..@tests.size {
    @tests[a] == before.tests[a] or (@tests[a] == unplaced and start.is_placed(a))
  }

  claim @lists_changes(start, changed)
}

pub proof fn State.lists_after_linking(
  self,
  before: State,
  start: State,
  layout: Layout,
  changed: [Category],
  earlier: [Category],
) {
  require @agrees(layout), before.agrees(layout), @tests == before.tests
  require paths.extends(@rows, before.rows), paths.extends(before.rows, start.rows)
  require before.lists_changes(start, earlier), @codes.lists_changed(before.codes, changed, earlier)
  claim @lists_changes(start, changed)

  paths.more_links_keep_ancestors(@rows, before.rows)
  paths.more_links_keep_ancestors(before.rows, start.rows)
  prove every heir in 0..@rows.size {
    @codes.has_same_code(before.codes, heir)
      == every a in 0..@rows.size { not (@is_placed(a) and @is_new(before, heir, a)) }
  } by {
    @when_code_changes(before, layout, heir)
  }

  unfold are_changes(changed, @rows, @tests, start)
}

// Whether `listed` has what `earlier` has, and otherwise just descendants of `top`, with all those
// that are among the first `count` categories.
pub spec fn adds_family(
  listed: [Category],
  earlier: [Category],
  rows: [List<Category>],
  top: Int,
  count: Int,
) -> Bool {
  (every heir in listed { earlier.has(heir) or descends(rows, heir, top) })
    and (every heir in earlier { listed.has(heir) })
    and every heir in 0..count { not descends(rows, heir, top) or listed.has(heir) }
}

pub proof fn State.lists_after_placing(
  self,
  before: State,
  start: State,
  top: Category,
  changed: [Category],
  earlier: [Category],
) {
  require before.lists_changes(start, earlier), @rows == before.rows, 0 <= top < before.tests.size
  require @tests.size == before.tests.size, start.tests.get(top) != @tests[top]
  require every a in 0..@tests.size { a == top or @tests[a] == before.tests[a] }
  require adds_family(changed, earlier, @rows, top, start.rows.size)
  claim @lists_changes(start, changed)
}

// Once every remaining category has a field, the list is exact.
pub proof fn State.lists_exactly(self, start: State, layout: Layout, changed: [Category]) {
  require @agrees(layout), start.agrees(layout), paths.extends(@rows, start.rows)
  require @lists_changes(start, changed)
  require every a in 0..@tests.size {
    @is_placed(a)
      or (start.tests.get(a) == @tests[a] and every other in 0..@rows.size {
        other == a or not (descends(@rows, other, a) or descends(@rows, a, other))
      })
  }

  claim every heir in changed { @is_placed(heir) }
  claim every heir in 0..start.rows.size {
    changed.has(heir) != @codes.has_same_code(start.codes, heir)
  } by {
    paths.more_links_keep_ancestors(@rows, start.rows)
    @when_code_changes(start, layout, heir)
  }
}

// Only categories are listed, and one that didn't exist at the start needn't be.
pub proof fn State.lists_existing(self, start: State, changed: [Category], added: Category) {
  require @lists_changes(start, changed), added >= start.rows.size
  claim every heir in changed { heir < @rows.size }
  claim @lists_changes(start, changed.filter(heir => heir != added))

  unfold are_changes(changed, @rows, @tests, start)
}
