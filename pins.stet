// Keeping a category's test as it is.
//
// Two categories that share a field may be given a common descendant, and then one has to move. So
// a pinned category gets a field of one bit, which has no room for another.

part of encoding

pub fn Encoding.is_pinned(self, category: Category) -> Bool { @pins.has(category) }

pub fn Encoding.pin(edit self, category: Category) -> Changes fails Refusal {
  @check_known([category])
  changes = if @tests[category].is_one_bit() { Changes {} } else { @give_bit(category) }
  @pins[category] = @tests[category]
  changes
}

pub fn Encoding.unpin(edit self, category: Category) fails Refusal {
  @check_known([category])
  if @pins.swap_remove(category) is not none { @unpinned.push_unique(category) }
}

// Gives a category a bit of its own, which an unpinned one may first have to vacate.
fn Encoding.give_bit(edit self, category: Category) -> Changes {
  former = @next_to_vacate() else return @move_to_bit(category)
  vacated = @vacate(former)
  moved = @move_to_bit(category)

  var codes = vacated.codes + moved.codes
  links.sort_distinct(edit codes)
  Changes { codes, tests: [min(former, category), max(former, category)] }
}

// If no bit is vacant, returns an unpinned category that still has one and could share a field.
// Left there, all the categories that had ever been pinned would add up to a bit each.
fn Encoding.next_to_vacate(edit self) -> Category? {
  if @layout.vacant_bit() is not none { return none }

  while @unpinned.pop() is some(former) {
    if not @has(former) or @is_pinned(former) or not @tests[former].is_one_bit() { continue }

    @scratch.search.find_descendants(@links, former)
    @find_taken()
    if @layout.can_share(@scratch.taken) { return former }
  }

  none
}

// Moves a category to the field that an addition would choose for it.
fn Encoding.vacate(edit self, category: Category) -> Changes {
  start: ProofOnly<State> = proof_only(@state())
  @scratch.search.find_descendants(@links, category)
  @displace(category, start)

  var codes = List<Category>()
  @place(category, edit codes, start)
  @report(codes, start)
}

// Moves a category to a field of one bit.
fn Encoding.move_to_bit(edit self, category: Category) -> Changes {
  start: ProofOnly<State> = proof_only(@state())
  @scratch.search.find_descendants(@links, category)
  @displace(category, start)

  field = @layout.vacant_bit() else @layout.add_field(1)
  @codes.widen(@word_count())
  wanted = @layout.assign(field, category)
  @tests[category] = wanted
  @codes.set_all(@scratch.search.result(), wanted)

  var codes = List<Category>()
  list_existing(@scratch.search.result(), @size(), edit codes)
  @report(codes, start)
}
