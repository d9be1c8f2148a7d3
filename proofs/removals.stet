// What happens to the codes when categories lose ancestors. In these lemmas, self is the state
// after the step.

part of agreement

// Whether one code has every bit that another has.
spec fn has_bits_of(whole: Codes, a: Category, part: Codes, b: Category) -> Bool {
  every word: Size {
    every bit in 0..64 {
      has_bit(whole.stored(a, word), bit) or not has_bit(part.stored(b, word), bit)
    }
  }
}

proof fn counts_more_bits(codes: Codes, heir: Category, ancestor: Category, words: Size) {
  require has_bits_of(codes, heir, codes, ancestor)
  decreases words
  claim codes.bits_before(ancestor, words) <= codes.bits_before(heir, words)
  claim codes.bits_before(ancestor, words) < codes.bits_before(heir, words)
    or every word in 0..words { codes.stored(ancestor, word) == codes.stored(heir, word) }

  if words > 0 {
    counts_more_bits(codes, heir, ancestor, words - 1)
    bits.part_has_fewer_bits(codes.stored(ancestor, words - 1), codes.stored(heir, words - 1))
  }
}

// A code has all the bits of an ancestor's code, and its own value too.
pub proof fn State.ancestor_has_fewer_bits(
  self,
  layout: Layout,
  heir: Category,
  ancestor: Category,
) {
  require @agrees(layout), @is_placed(heir), @codes.stride >= layout.word_count()
  require descends(@rows, heir, ancestor), not descends(@rows, ancestor, heir)
  claim @codes.bits_before(ancestor, @codes.stride) < @codes.bits_before(heir, @codes.stride)

  prove has_bits_of(@codes, heir, @codes, ancestor) by {
    paths.is_transitive(@rows)
    prove is_encoded(@rows, @tests, @codes, heir) and is_encoded(@rows, @tests, @codes, ancestor)
  }

  @passes_ancestors_tests(layout, heir, @tests[heir])
  @passes_ancestors_tests(layout, ancestor, @tests[heir])
  counts_more_bits(@codes, heir, ancestor, @codes.stride)
}

// When `top` moves up, the codes of its new parents are still right.
pub proof fn State.ancestors_stay_encoded(self, before: State, top: Category) {
  require are_encoded(before.rows, @tests, @codes),
    @tests.size == @rows.size,
    paths.is_acyclic(@rows)
  require paths.differs_in_parents(@rows, before.rows, top),
    paths.has_no_new_ancestors(@rows, before.rows)
  claim every parent in 0..@rows.size {
    if paths.is_link(@rows, top, parent) {
      parent != top and is_encoded(@rows, @tests, @codes, parent)
    }
  } by {
    paths.other_paths_stay(@rows, before.rows, top)
    prove is_encoded(before.rows, @tests, @codes, parent)
  }
}

// Once `top` has moved up and been written again, the other codes are still right if they aren't
// below it, or if its code hasn't changed.
pub proof fn State.others_stay_encoded(self, before: State, top: Category) {
  require are_encoded(before.rows, @tests, before.codes), @tests.size == @rows.size
  require paths.differs_in_parents(@rows, before.rows, top),
    paths.has_no_new_ancestors(@rows, before.rows)
  require is_encoded(@rows, @tests, @codes, top)
  require every a in 0..@rows.size { a == top or @codes.has_same_code(before.codes, a) }
  claim every heir in 0..@rows.size {
    if @codes.has_same_code(before.codes, top) or not descends(@rows, heir, top) {
      is_encoded(@rows, @tests, @codes, heir)
    }
  } by {
    paths.other_paths_stay(@rows, before.rows, top)
    paths.is_transitive(@rows)
    prove is_encoded(before.rows, @tests, before.codes, heir)
    prove is_encoded(before.rows, @tests, before.codes, top)
    prove @codes.has_same_code(before.codes, heir)
  }
}

pub proof fn State.stays_apart(self, before: State) {
  require are_apart(before.rows, @tests), paths.has_no_new_ancestors(@rows, before.rows)
  claim are_apart(@rows, @tests)
}

// A code with no new ancestor or test gains no bit, and loses none unless it has lost an ancestor.
pub proof fn State.gains_no_bits(self, before: State, heir: Category) {
  require are_encoded(@rows, @tests, @codes), are_encoded(before.rows, before.tests, before.codes)
  require 0 <= heir < @rows.size, @rows.size == @tests.size == before.rows.size == before.tests.size
  require every a in 0..@rows.size { not @is_new(before, heir, a) }
  claim every word: Size {
    if before.codes.stored(heir, word) == 0
        or every a in 0..@rows.size { descends(@rows, heir, a) == descends(before.rows, heir, a) } {
      @codes.stored(heir, word) == before.codes.stored(heir, word)
    }
  } by {
    prove is_encoded(@rows, @tests, @codes, heir)
      and is_encoded(before.rows, before.tests, before.codes, heir)
  }
}

// Taking a category out of its field changes every code in its family.
pub proof fn State.changes_whole_family(self, before: State, layout: Layout, top: Category) {
  require @agrees(layout), before.agrees(layout), before.is_placed(top)
  require @rows == before.rows, @tests == before.tests.with_item_at(top, unplaced)
  claim every heir in 0..@rows.size {
    if descends(@rows, heir, top) { not @codes.has_same_code(before.codes, heir) }
  } by {
    before.passes_ancestors_tests(layout, heir, before.tests[top])
    @passes_ancestors_tests(layout, heir, before.tests[top])
  }
}

// Taking away the links and the code of a category that has no field.
pub proof fn State.agrees_after_bypassing(self, before: State, layout: Layout, gone: Category) {
  require before.agrees(layout),
    paths.is_acyclic(before.rows),
    paths.bypasses(@rows, before.rows, gone)
  require @tests == before.tests, @tests.get(gone) == unplaced, @codes.count == before.codes.count
  require every word: Size { @codes.stored(gone, word) == 0 }
  require every a in 0..@rows.size { a == gone or @codes.has_same_code(before.codes, a) }
  claim @agrees(layout)

  paths.bypass_keeps_ancestors(@rows, before.rows, gone)
  @stays_apart(before)
  prove every heir in 0..@rows.size { is_encoded(@rows, @tests, @codes, heir) } by {
    prove is_encoded(before.rows, @tests, before.codes, heir)
  }
}
