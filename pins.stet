// Keeping a category's test as it is.
//
// Two categories that share a field may be given a common descendant, and then one has to move. So
// a pinned category gets a field of one bit, which has no room for another. The codes can't be
// packed into fewer words than reach that bit, so it's in the earliest word that can spare one.

part of encoding

pub fn Encoding.is_pinned(self, category: Category) -> Bool { @pins.has(category) }

pub fn Encoding.pin(edit self, category: Category) -> Changes fails Refusal {
  proved require @is_settled()
  claim never panics except [outgrown]
  claim succeeds == is_category(category, (old self).rows(), @removed)
  claim if fails refusal { identical(self, old self) and refusal == :unknown(category) }
  claim if succeeds {
    @is_settled()
      and @rows() == (old self).rows()
      and @reports(result, (old self).state())
      and every a: Category {
        @pins.get(a) == if a == category { @tests.get(a) } else { (old @pins).get(a) }
      }
  }

  claim if succeeds and (old @pins).has(category) { result.is_none() }

  @check_known([category])
  proof @has_promised_tests()
  changes = if @is_pinned(category) { Changes {} } else { @give_bit(category) }
  @pins[category] = @tests[category]
  changes
}

pub fn Encoding.unpin(edit self, category: Category) fails Refusal {
  proved require @is_settled()
  claim never panics
  claim succeeds == is_category(category, @rows(), @removed)
  claim if fails refusal { identical(self, old self) and refusal == :unknown(category) }
  claim if succeeds { @is_settled() and @has_unpinned(old self, category) }

  @check_known([category])
  if @pins.swap_remove(category) is some(held) { @layout.note_unpinned(held) }
}

// Gives a category a bit of its own. Within a word, the best is the one that it has, then a vacant
// one, then that of an ended pin, and then a new one.
fn Encoding.give_bit(edit self, category: Category) -> Changes {
  proved require @is_settled() and @has(category) and not @pins.has(category)
  claim never panics except [outgrown]
  claim @is_settled() and @rows() == (old self).rows() and @reports(result, (old self).state())
  claim @tests[category].is_flag()

  held = @tests[category]
  proof bits.one_bit_is_flag(@layout.tops[held.word], held)

  vacant = @layout.vacant_bit()
  spare = vacant?.word else @layout.first_unfilled_word()
  can_stay = held.is_one_bit() and held.word <= spare
  end = if can_stay { held.word } else if vacant is none { spare + 1 } else { spare }
  former = @next_to_vacate(end) else {
    return if can_stay { Changes {} } else { @change_field(category, :own_bit) }
  }

  vacated = @change_field(former, :shareable)
  moved = @change_field(category, :own_bit)

  // The second change can't undo the first, since these codes no longer pass the former test.
  prove every heir in moved.codes { not @codes.has_same_code(old @codes, heir) } by {
    (old self).tests_agree(heir, category)
  }

  var codes = vacated.codes + moved.codes
  sorting.sort_distinct(edit codes)
  Changes { codes, tests: [min(former, category), max(former, category)] }
}

// Returns a category that has an ended pin's bit in a word before `end`, and could share a field.
// Left there, all the categories that had ever been pinned would add up to a bit each.
fn Encoding.next_to_vacate(edit self, end: Int) -> Category? {
  proved require @is_settled()
  claim never panics
  claim @is_settled()
  claim if result is some(found) {
    @has(found) and not @pins.has(found) and @tests[found].is_one_bit() and @tests[found].word < end
  }

  for word in 0..min(end, @word_count()) {
    loop {
      decreases @layout.unpinned_in(word)
      invariant @is_settled()

      place = @layout.pop_unpinned(word) else break
      former = @layout.sole_member(place) else continue

      // The layout doesn't claim that a bit's member has it as its test, so that's checked here.
      if not @has(former) or @tests[former].word != word { continue }
      if not @tests[former].is_one_bit() or @is_pinned(former) { continue }

      @scratch.search.find_descendants(@links, former)
      @find_taken(:searched)
      if @layout.can_share(@scratch.taken) { return former }
    }
  }

  none
}

// Moves a category to another field.
fn Encoding.change_field(edit self, category: Category, kind: FieldKind) -> Changes {
  proved require @is_settled() and @has(category) and not @pins.has(category)
  claim never panics except [outgrown]
  claim @has_reseated(old self, category) and @reports(result, (old self).state())
  claim if kind is :own_bit { @tests[category].is_flag() }
  claim every heir in result.codes {
    descends(@rows(), heir, category) and not @state().passes(heir, (old @tests)[category])
  }

  start: ProofOnly<State> = proof_only(@state())
  @scratch.search.find_descendants(@links, category)
  @displace(category, start)

  var codes = List<Category>()
  @place(category, :searched, kind, edit codes, start)
  prove every heir in 0..@size() { not @state().passes(heir, start.tests[category]) } by {
    start.has_fields(@layout)
    @state().passes_ancestors_tests(@layout, heir, start.tests[category])
  }

  @report(codes, start)
}
