// What holds while a call places categories.

part of encoding

// Of the categories that existed at the start, just the displaced ones from `done` on have no
// field.
spec fn Encoding.is_placing(self, start: State, done: Int) -> Bool {
  displaced = @scratch.displaced
  @is_midway(start)
    and displaced.all_distinct(each => each.category)
    and (every each in displaced { is_category(each.category, start.rows, @removed) })
    and every a in 0..start.rows.size {
      (@tests[a].mask == 0)
        == (@removed.has(a)
          or any k in 0..displaced.size { k >= done and displaced[k].category == a })
    }
}

// Whether a family's leaf exists, and its part of `Scratch.heirs` does.
spec fn Encoding.can_read(self, family: Family) -> Bool {
  if family is :with_leaf(leaf, from, to) {
    @is_numbered(leaf) and leaf <= Id.max_value() and from <= to <= @scratch.heirs.size
  } else {
    true
  }
}

spec fn Encoding.members(self, family: Family) -> List<Id> {
  require @can_read(family)

  match family {
    :searched => @scratch.search.result()
    :with_leaf(leaf, from, to) => @scratch.heirs[from..to] + [Id(leaf)]
  }
}

spec fn Encoding.has_placed(self, before: Encoding, start: State, category: Category) -> Bool {
  @is_midway(start)
    and @rows() == before.rows()
    and @size() == before.size()
    and @state().is_placed(category)
    and start.tests.get(category) != @tests[category]
    and every a in 0..@size() { a == category or @tests[a] == before.tests[a] }
}

// Whether `listed` has what `earlier` has, and otherwise just heirs, with all those that are among
// the first `count` categories.
spec fn adds_heirs(listed: [Category], earlier: [Category], heirs: [Id], count: Int) -> Bool {
  (every each in listed { earlier.has(each) or layout.is_among(heirs, each) })
    and (every each in earlier { listed.has(each) })
    and every heir in heirs { heir >= count or listed.has(heir) }
}

proof fn Encoding.knows_who_is_unplaced(self, start: State) {
  require @is_linking(start)
  claim @is_placing(start, 0)
}

proof fn Encoding.goes_on_after_placing(
  self,
  before: Encoding,
  start: State,
  top: Category,
  wanted: Test,
  heirs: [Id],
) {
  require before.is_midway(start), is_category(top, before.rows(), before.removed)
  require not before.state().is_placed(top)
  require search.is_family(heirs, before.rows(), top), before.layout.owner(wanted) == top
  require agreement.is_free_under(before.rows(), before.tests, top, wanted)
  require start.tests.get(top) != wanted
  require identical(self, Encoding { ..before, tests: @tests, codes: @codes })
  require @tests == before.tests.with_item_at(top, wanted),
    @codes.has_set(before.codes, heirs, wanted)
  claim @has_placed(before, start, top)

  @state().agrees_after_placing(before.state(), @layout, top, wanted, heirs)
}
