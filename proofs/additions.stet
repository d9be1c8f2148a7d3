// What holds while an addition places categories, and what it reports.

part of encoding

// Whether `changes` lists just the remaining codes and tests that aren't as they were at the start.
spec fn Encoding.reports(self, changes: Changes, start: State) -> Bool {
  lists_differences(changes, @state(), start, start.rows.size)
}

spec fn lists_differences(changes: Changes, after: State, before: State, count: Int) -> Bool {
  links.is_ascending(changes.codes)
    and links.is_ascending(changes.tests)
    and are_known(changes.codes, count)
    and are_known(changes.tests, count)
    and every a in 0..count {
      changes.codes.has(a)
          == (after.is_placed(a) and not after.codes.has_same_code(before.codes, a))
        and changes.tests.has(a)
          == (after.is_placed(a) and after.tests.get(a) != before.tests.get(a))
    }
}

// The last category is new and has no children, and any that has lost its field is above it.
spec fn Encoding.is_adding_leaf(self, start: State) -> Bool {
  leaf = start.rows.size
  @is_linking(start)
    and @size() == leaf + 1
    and (every a in 0..leaf {
      @tests[a].mask != 0 or @removed.has(a) or descends(@rows(), leaf, a)
    })
    and every heir in 0..leaf {
      every a in 0..@size() { descends(@rows(), heir, a) == descends(start.rows, heir, a) }
    }
}

// Of the categories that existed at the start, just the displaced ones from `done` on have no
// field.
spec fn Encoding.is_placing(self, start: State, done: Int) -> Bool {
  displaced = @scratch.displaced
  @is_midway(start)
    and displaced.all_distinct(each => each.category)
    and (every each in displaced { is_category(each.category, start.rows, @removed) })
    and every a in 0..start.rows.size {
      (@tests[a].mask == 0)
        == (@removed.has(a)
          or any k in 0..displaced.size { k >= done and displaced[k].category == a })
    }
}

// Whether a family's leaf exists, and its part of `Scratch.heirs` does.
spec fn Encoding.can_read(self, family: Family) -> Bool {
  if family is :with_leaf(leaf, from, to) {
    @is_numbered(leaf) and leaf <= Id.max_value() and from <= to <= @scratch.heirs.size
  } else {
    true
  }
}

spec fn Encoding.members(self, family: Family) -> List<Id> {
  require @can_read(family)

  match family {
    :searched => @scratch.search.result()
    :with_leaf(leaf, from, to) => @scratch.heirs[from..to] + [Id(leaf)]
  }
}

spec fn Encoding.has_placed(self, before: Encoding, start: State, category: Category) -> Bool {
  @is_midway(start)
    and @rows() == before.rows()
    and @size() == before.size()
    and @state().is_placed(category)
    and start.tests.get(category) != @tests[category]
    and every a in 0..@size() { a == category or @tests[a] == before.tests[a] }
}

spec fn adds_children(
  after: [List<Int>],
  before: [List<Int>],
  parent: Int,
  children: [Int],
) -> Bool {
  after.size == before.size and every a in 0..after.size {
    every b in 0..after.size {
      is_link(after, a, b) == (is_link(before, a, b) or (b == parent and children.has(a)))
    }
  }
}

// Whether `listed` has what `earlier` has, and otherwise just heirs, with all those that are among
// the first `count` categories.
spec fn adds_heirs(listed: [Category], earlier: [Category], heirs: [Id], count: Int) -> Bool {
  (every each in listed { earlier.has(each) or layout.is_among(heirs, each) })
    and (every each in earlier { listed.has(each) })
    and every heir in heirs { heir >= count or listed.has(heir) }
}

proof fn Encoding.knows_who_is_unplaced(self, start: State) {
  require @is_linking(start)
  claim @is_placing(start, 0)
}

proof fn Encoding.lists_exactly(self, start: State, changed: [Category]) {
  require @is_midway(start), are_placed(@tests, @removed), @state().lists_changes(start, changed)
  claim every heir in changed { heir >= 0 }
  claim every gone in @removed { @tests[gone] == start.tests[gone] and not changed.has(gone) }
  claim every heir in 0..start.rows.size {
    changed.has(heir) != @codes.has_same_code(start.codes, heir)
  }

  @state().lists_exactly(start, @layout, changed)
}

// The shortcut for a new leaf: a displaced category's family is its recorded heirs and the leaf.
proof fn Encoding.knows_family(self, linked: Encoding, start: State, at: Int) {
  require linked.is_adding_leaf(start), 0 <= at < linked.scratch.displaced.size
  require @has_cleared_fields(linked, start)

  spec moved = @scratch.displaced[at]
  claim moved.start <= moved.end <= @scratch.heirs.size
  claim search.is_family(
    @scratch.heirs[moved.start..moved.end] + [Id(start.rows.size)],
    @rows(),
    moved.category,
  )

  linked.knows_who_is_unplaced(start)
}

proof fn Encoding.goes_on_after_placing(
  self,
  before: Encoding,
  start: State,
  top: Category,
  wanted: Test,
  heirs: [Id],
) {
  require before.is_midway(start), is_category(top, before.rows(), before.removed)
  require not before.state().is_placed(top)
  require search.is_family(heirs, before.rows(), top), before.layout.owner(wanted) == top
  require agreement.is_free_under(before.rows(), before.tests, top, wanted)
  require start.tests.get(top) != wanted
  require identical(self, Encoding { ..before, tests: @tests, codes: @codes })
  require @tests == before.tests.with_item_at(top, wanted),
    @codes.has_set(before.codes, heirs, wanted)
  claim @has_placed(before, start, top)

  @state().agrees_after_placing(before.state(), @layout, top, wanted, heirs)
}

// A link to a category that's already an ancestor changes no code.
proof fn Encoding.settles_after_shortcut(
  self,
  before: Encoding,
  child: Category,
  parent: Category,
) {
  require before.is_settled(), identical(self, Encoding { ..before, links: @links })
  require paths.adds_link(@rows(), before.rows(), child, parent)
  require descends(before.rows(), child, parent), not descends(before.rows(), parent, child)
  claim @is_settled()

  paths.link_joins(@rows(), before.rows(), child, parent)
  paths.is_transitive(before.rows())
  prove are_unlinked(@removed, @rows())
  @state().agrees_after_nothing_new(before.state(), @layout)
  @scratch.search.suits_more_links(@rows(), before.rows())
}

pub proof fn Encoding.compares_codes(self, before: Encoding) {
  require @is_settled(), before.is_settled(), before.size() <= @size()
  claim every category in 0..before.size() {
    if @has(category) and before.has(category) {
      (@code(category) == before.code(category)) == @codes.has_same_code(before.codes, category)
    }
  }
}
