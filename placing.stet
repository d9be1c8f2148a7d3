// Taking categories out of their fields, and giving them new ones. Additions, moves and pins all
// do both. Throughout, `start` is the state from before the call.

part of encoding

// Takes a category out of every code. The last search has to have found its family.
inline fn Encoding.displace(edit self, category: Category, start: ProofOnly<State>) {
  spec rows = (old self).rows()
  proved require @is_linking(start) and @state().is_placed(category) and not @pins.has(category)
  proved require search.is_family(@scratch.search.result(), rows, category)
  claim never panics
  claim @is_linking(start) and @rows() == rows
  claim @tests == (old @tests).with_item_at(category, unplaced)

  former = replace(edit @tests[category], unplaced)
  @codes.clear_all(@scratch.search.result(), former)
  proof @state()
    .agrees_after_displacing((old self).state(), @layout, category, @scratch.search.result())

  first = @scratch.heirs.size
  @scratch.heirs.extend(@scratch.search.result())
  @scratch.displaced.push(Displaced {
    category: Id(category),
    former,
    start: first,
    end: @scratch.heirs.size,
  })

  proof paths.more_links_keep_ancestors(rows, start.rows)
  prove are_displaced(@scratch.displaced, @tests, start.tests)
  prove are_recorded(@scratch.displaced, @scratch.heirs, rows, start.rows)
}

fn Encoding.place_displaced(edit self, edit changed: List<Category>, start: ProofOnly<State>) {
  proved require @is_placing(start, 0) and @state().lists_changes(start, changed)
  proved require every a in start.rows.size..@size() { @state().is_placed(a) }
  claim never panics except [outgrown]
  claim @is_midway(start)
    and are_placed(@tests, @removed)
    and @state().lists_changes(start, changed)
  claim @rows() == (old self).rows()

  for at in 0..@scratch.displaced.size {
    invariant @is_placing(start, at) and @state().lists_changes(start, changed)
    invariant every a in start.rows.size..@size() { @state().is_placed(a) }

    @place(@scratch.displaced[at].category, edit changed, start)
  }
}

// Puts a category that's in no code into those of all its descendants, and lists them.
fn Encoding.place(
  edit self,
  category: Category,
  edit changed: List<Category>,
  start: ProofOnly<State>,
) {
  proved require @is_midway(start) and is_category(category, @rows(), @removed)
  proved require not @state().is_placed(category)
  proved require @state().lists_changes(start, changed)
  claim never panics except [outgrown]
  claim @has_placed(old self, start, category) and @state().lists_changes(start, changed)

  @scratch.search.find_descendants(@links, category)
  @scratch.taken.clear()
  @scratch.taken.extend(@codes.row(category))
  @codes.add_to_union(@scratch.search.result(), edit @scratch.taken)
  wanted = @find_seat(category, start)

  spec before = self
  @tests[category] = wanted
  @codes.set_all(@scratch.search.result(), wanted)
  proof @goes_on_after_placing(before, start, category, wanted, @scratch.search.result())
  list_existing(@scratch.search.result(), @size(), edit changed)
  proof @state().lists_after_placing((old self).state(), start, category, changed, old changed)
}

// Places a category whose family is the new leaf and `Scratch.heirs[from..to]`.
inline fn Encoding.place_with_leaf(
  edit self,
  category: Category,
  leaf: Category,
  from: Size,
  to: Size,
  start: ProofOnly<State>,
) {
  proved require @is_midway(start) and is_category(category, @rows(), @removed)
  proved require not @state().is_placed(category)
  proved require @is_numbered(leaf) and from <= to <= @scratch.heirs.size
  proved require search.is_family(@scratch.heirs[from..to] + [Id(leaf)], @rows(), category)
  claim never panics except [outgrown]
  claim @has_placed(old self, start, category)

  spec family = @scratch.heirs[from..to] + [Id(leaf)]
  @scratch.taken.clear()
  @scratch.taken.extend(@codes.row(leaf))
  if from < to {
    @codes.add_to_union(@scratch.heirs[from..to], edit @scratch.taken)
  }

  wanted = @find_seat(category, start)

  spec before = self
  @tests[category] = wanted
  @codes.set(leaf, wanted)
  if from < to { @codes.set_all(@scratch.heirs[from..to], wanted) }

  spec word = before.codes.stored(leaf, wanted.word)
  prove ((word | wanted.value) | wanted.value) == (word | wanted.value) by bits
  proof @goes_on_after_placing(before, start, category, wanted, family)
}

// Takes a value for a category, in a field that's 0 in `Scratch.taken`. That has the bits of all
// its descendants, so no other member of the field has a descendant in common with it.
fn Encoding.find_seat(edit self, category: Category, start: ProofOnly<State>) -> Test {
  proved require @is_midway(start) and @is_numbered(category)
  proved require @scratch.taken.size == @codes.stride
    and @state().is_covered(category, @scratch.taken)
  claim never panics except [outgrown]
  claim @is_midway(start)
    and @layout.owner(result) == category
    and start.tests.get(category) != result
  claim agreement.is_free_under(@rows(), @tests, category, result)

  proof @state().covers_values(@layout, category, @scratch.taken)
  field = @layout.find_room(@scratch.taken)
  @codes.widen(@word_count())
  wanted = @layout.assign(field, category)
  prove are_seated(@tests, @layout) and are_seated(start.tests, @layout)
  proof @state().agrees_after_nothing_new((old self).state(), @layout)
  wanted
}

// Takes a field of one bit for a category, adding one if none is vacant.
fn Encoding.find_bit(edit self, category: Category, start: ProofOnly<State>) -> Test {
  proved require @is_midway(start) and @is_numbered(category) and not @state().is_placed(category)
  claim never panics except [outgrown]
  claim @is_midway(start) and @layout.owner(result) == category
  claim result.is_flag() and start.tests.get(category) != result
  claim agreement.is_free_under(@rows(), @tests, category, result)

  field = @layout.vacant_bit() else @layout.add_field(1)
  @codes.widen(@word_count())
  wanted = @layout.assign(field, category)
  prove are_seated(@tests, @layout) and are_seated(start.tests, @layout)
  proof @state().agrees_after_nothing_new((old self).state(), @layout)
  proof @flag_is_alone(wanted)
  wanted
}

// Sets `Scratch.taken` to the bits of the family that was just found.
fn Encoding.find_taken(edit self) {
  proved require every heir in @scratch.search.result() { heir < @codes.count }
  claim never panics
  claim @scratch.taken.size == @codes.stride

  @scratch.taken.clear()
  @scratch.taken.grow_to(@codes.stride, 0)
  @codes.add_to_union(@scratch.search.result(), edit @scratch.taken)
}
