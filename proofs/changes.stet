// What it means for a report to be exact.

part of encoding

// Whether `changes` lists just the remaining codes and tests that aren't as they were at the start.
spec fn Encoding.reports(self, changes: Changes, start: State) -> Bool {
  lists_differences(changes, @state(), start, start.rows.size)
}

spec fn lists_differences(changes: Changes, after: State, before: State, count: Int) -> Bool {
  sorting.is_ascending(changes.codes)
    and sorting.is_ascending(changes.tests)
    and are_known(changes.codes, count)
    and are_known(changes.tests, count)
    and every a in 0..count {
      changes.codes.has(a)
          == (after.is_placed(a) and not after.codes.has_same_code(before.codes, a))
        and changes.tests.has(a)
          == (after.is_placed(a) and after.tests.get(a) != before.tests.get(a))
    }
}

proof fn Encoding.lists_exactly(self, start: State, changed: [Category]) {
  require @is_midway(start), are_placed(@tests, @removed), @state().lists_changes(start, changed)
  claim every heir in changed { heir >= 0 }
  claim every gone in @removed { @tests[gone] == start.tests[gone] and not changed.has(gone) }
  claim every heir in 0..start.rows.size {
    changed.has(heir) != @codes.has_same_code(start.codes, heir)
  }

  @state().lists_exactly(start, @layout, changed)
}

pub proof fn Encoding.compares_codes(self, before: Encoding) {
  require @is_settled(), before.is_settled(), before.size() <= @size()
  claim every category in 0..before.size() {
    if @has(category) and before.has(category) {
      (@code(category) == before.code(category)) == @codes.has_same_code(before.codes, category)
    }
  }
}
