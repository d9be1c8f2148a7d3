// What a call reports about the codes and tests that it has changed.

part of encoding

// The categories that were there before a call and remain, and whose codes or tests are different,
// in ascending order. A copy of any other remaining category's code or test is still right.
pub data Changes { codes: List<Category> = [], tests: List<Category> = [] }

internal spec fn Changes.is_none(self) -> Bool { @codes.size == 0 and @tests.size == 0 }

// Ends a call once every category has a field again, given those whose codes it changed, in any
// order and with repeats.
fn Encoding.report(edit self, take codes: List<Category>, start: ProofOnly<State>) -> Changes {
  proved require @is_midway(start)
    and are_placed(@tests, @removed)
    and @state().lists_changes(start, codes)
  proved require every changed in codes { changed < start.rows.size }
  claim never panics
  claim @is_settled() and @reports(result, start)
  claim every changed in result.codes { (old codes).has(changed) }

  proof @lists_exactly(start, codes)

  // The old values are released last. Otherwise a category could get its own back, and be reported
  // though it hadn't changed.
  for at, displaced in @scratch.displaced {
    invariant are_seated(@tests, @layout) and @layout.tops == old @layout.tops
    invariant every k in at..@scratch.displaced.size {
      @layout.owner(@scratch.displaced[k].former) == @scratch.displaced[k].category
    }

    @layout.release(displaced.former)
  }

  var tests = @scratch.displaced.map(displaced => Int(displaced.category))
  prove tests.all_distinct(category => category)
  prove every a in 0..start.tests.size { tests.has(a) == (@tests[a] != start.tests[a]) }
  @scratch.displaced.clear()

  // Joining two deep hierarchies lists each heir many times, and that memory isn't worth keeping.
  if @scratch.heirs.size > @size() { @scratch.heirs = [] } else { @scratch.heirs.clear() }

  tests.sort()
  sorting.sort_distinct(edit codes)
  Changes { codes, tests }
}
