// Keeping a category's test as it is.
//
// Two categories that share a field may be given a common descendant, and then one has to move. So
// a pinned category gets a field of one bit, which has no room for another.

part of encoding

pub fn Encoding.is_pinned(self, category: Category) -> Bool { @pins.has(category) }

pub fn Encoding.pin(edit self, category: Category) -> Changes fails Refusal {
  @check_known([category])
  changes = if @tests[category].is_one_bit() { Changes {} } else { @move_to_bit(category) }
  @pins[category] = @tests[category]
  changes
}

pub fn Encoding.unpin(edit self, category: Category) fails Refusal {
  @check_known([category])
  @pins.swap_remove(category)
}

// Moves a category to a field of one bit.
fn Encoding.move_to_bit(edit self, category: Category) -> Changes {
  start: ProofOnly<State> = proof_only(@state())
  @scratch.search.find_descendants(@links, category)
  @displace(category, start)

  field = @layout.vacant_bit() else @layout.add_field(1)
  @codes.widen(@word_count())
  wanted = @layout.assign(field, category)
  @tests[category] = wanted
  @codes.set_all(@scratch.search.result(), wanted)

  var codes = List<Category>()
  list_existing(@scratch.search.result(), @size(), edit codes)
  @report(codes, start)
}
