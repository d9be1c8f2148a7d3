// What holds while a call makes its links.

part of encoding

// What holds between any two steps of a call. The layout still has every test from the start.
spec fn Encoding.is_midway(self, start: State) -> Bool {
  @is_consistent()
    and start.agrees(@layout)
    and are_placed(start.tests, @removed)
    and are_known(@removed, start.rows.size)
    and start.rows.size <= @size()
    and paths.extends(@rows(), start.rows)
    and are_displaced(@scratch.displaced, @tests, start.tests)
    and are_recorded(@scratch.displaced, @scratch.heirs, @rows(), start.rows)
}

// While links are being made, no category is given a field.
spec fn Encoding.is_linking(self, start: State) -> Bool {
  @is_midway(start)
    and every a in 0..@size() { @tests[a].mask == 0 or start.tests.get(a) == @tests[a] }
}

// These are just the categories whose tests have changed, once each.
spec fn are_displaced(displaced: [Displaced], tests: [Test], at_start: [Test]) -> Bool {
  opaque
  at_start.size <= tests.size
    and displaced.all_distinct(each => each.category)
    and (every each in displaced {
      at_start.get(each.category) == each.former and tests[each.category] != each.former
    })
    and every a in 0..at_start.size {
      tests[a] == at_start[a] or any each in displaced { each.category == a }
    }
}

// Each one's heirs are descendants, and include all those that it had at the start.
spec fn are_recorded(
  displaced: [Displaced],
  heirs: [Id],
  rows: [List<Category>],
  at_start: [List<Category>],
) -> Bool {
  opaque
  every each in displaced {
    each.start <= each.end <= heirs.size
      and has_former_family(heirs[each.start..each.end], rows, at_start, each.category)
  }
}

spec fn has_former_family(
  heirs: [Id],
  rows: [List<Category>],
  at_start: [List<Category>],
  top: Int,
) -> Bool {
  (every heir in heirs { descends(rows, heir, top) }) and every other in 0..at_start.size {
    if descends(at_start, other, top) { layout.is_among(heirs, other) }
  }
}

// Whether all that has happened is that some ancestors of these categories have lost their fields.
spec fn Encoding.only_displaces(self, before: Encoding, heirs: [Id], parent: Category) -> Bool {
  @rows() == before.rows() and @size() == before.size() and every a in 0..@size() {
    @tests[a] == before.tests[a]
      or (@tests[a] == unplaced
        and (descends(@rows(), parent, a) or any heir in heirs { descends(@rows(), heir, a) }))
  }
}

// Whether all that has happened is that some categories have lost their fields.
spec fn Encoding.has_cleared_fields(self, before: Encoding, start: State) -> Bool {
  @is_linking(start)
    and @rows() == before.rows()
    and @size() == before.size()
    and before.scratch.displaced.is_prefix_of(@scratch.displaced)
    and every a in 0..@size() {
      @tests[a] == before.tests[a] or (@tests[a] == unplaced and start.is_placed(a))
    }
}

spec fn Encoding.clash_in(self, a: Category, b: Category, word: Int) -> Bool {
  clash_in_word(@rows(), @tests, a, b, word)
}

spec fn clash_in_word(rows: [List<Category>], tests: [Test], a: Int, b: Int, word: Int) -> Bool {
  opaque
  any top in 0..64 { agreement.clash(rows, tests, a, b, word, top) }
}

spec fn Encoding.are_separate(self, heirs: [Id], parent: Category, word: Int) -> Bool {
  every heir in heirs { not @clash_in(heir, parent, word) }
}

proof fn Encoding.reads_clash_in(
  self,
  a: Category,
  b: Category,
  word: Size,
  word_a: u64,
  word_b: u64,
) {
  require @is_consistent()
  require @state().is_word(@layout, a, word, word_a), @state().is_word(@layout, b, word, word_b)
  claim (bits.clashing(word_a, word_b, @layout.tops[word]) != 0) == @clash_in(a, b, word)

  @state().reads_clashes(@layout, a, b, word, word_a, word_b)
}

proof fn Encoding.clashes_no_more(self, before: Encoding) {
  require @rows() == before.rows(), @size() == before.size()
  require every a in 0..@size() { @tests[a] == before.tests[a] or @tests[a] == unplaced }
  claim every a in 0..@size() {
    every b in 0..@size() {
      every word: Size { not @clash_in(a, b, word) or before.clash_in(a, b, word) }
    }
  }
}

proof fn Encoding.separate_is_compatible(self, heirs: [Id], parent: Category) {
  require @is_consistent(), every word in 0..@word_count() { @are_separate(heirs, parent, word) }
  claim every heir in heirs { agreement.are_compatible(@rows(), @tests, heir, parent) } by {
    @state().has_fields(@layout)
  }
}

proof fn Encoding.goes_on_after_linking(
  self,
  before: Encoding,
  start: State,
  child: Category,
  parent: Category,
  heirs: [Id],
) {
  require before.is_linking(start), before.is_numbered(child), before.is_numbered(parent)
  require not @removed.has(child), not @removed.has(parent)
  require search.is_family(heirs, before.rows(), child), not descends(before.rows(), parent, child)
  require every heir in heirs {
    agreement.are_compatible(before.rows(), before.tests, heir, parent)
  }

  require identical(self, Encoding { ..before, links: @links, codes: @codes })
  require paths.adds_link(@rows(), before.rows(), child, parent)
  require @codes.have_inherited(before.codes, heirs, parent)
  claim @is_linking(start) and paths.extends(@rows(), before.rows())

  paths.link_joins(@rows(), before.rows(), child, parent)
  @state().agrees_after_linking(before.state(), @layout, child, parent, heirs)
  @scratch.search.suits_more_links(@rows(), before.rows())
  prove paths.extends(@rows(), start.rows)
  prove are_unlinked(@removed, @rows())
  prove are_recorded(@scratch.displaced, @scratch.heirs, @rows(), start.rows)
}
