// Taking categories out of their fields, and giving them new ones. Additions, moves and pins all
// do both.

part of encoding

// Says where a category's family is listed. Usually the last search has found it. The shortcut for
// a new leaf saves that search, since each family is then the leaf and a part of `Scratch.heirs`.
// The list itself can't be passed, since it's part of the Encoding that's being changed.
type Family = searched | with_leaf(leaf: Category, from: Size, to: Size)

// A category can go in any field that none of its family uses, unless it's being pinned.
type FieldKind = shareable | own_bit

// Takes a category out of every code. The last search has to have found its family.
inline fn Encoding.displace(edit self, category: Category, start: ProofOnly<State>) {
  spec rows = (old self).rows()
  proved require @is_linking(start) and @state().is_placed(category) and not @pins.has(category)
  proved require search.is_family(@scratch.search.result(), rows, category)
  claim never panics
  claim @is_linking(start) and @rows() == rows
  claim @tests == (old @tests).with_item_at(category, unplaced)
  claim (old @scratch.displaced).is_prefix_of(@scratch.displaced)

  former = replace(edit @tests[category], unplaced)
  @codes.clear_all(@scratch.search.result(), former)
  proof @state()
    .agrees_after_displacing((old self).state(), @layout, category, @scratch.search.result())

  first = @scratch.heirs.size
  @scratch.heirs.extend(@scratch.search.result())
  @scratch.displaced.push(Displaced {
    category: Id(category),
    former,
    start: first,
    end: @scratch.heirs.size,
  })

  proof paths.more_links_keep_ancestors(rows, start.rows)
  prove are_displaced(@scratch.displaced, @tests, start.tests)
  prove are_recorded(@scratch.displaced, @scratch.heirs, rows, start.rows)
}

// Places the displaced categories from `first` on, in the order that they lost their fields.
fn Encoding.place_displaced(
  edit self,
  first: Size,
  edit changed: List<Category>,
  start: ProofOnly<State>,
) {
  proved require @is_placing(start, first) and @state().lists_changes(start, changed)
  proved require every a in start.rows.size..@size() { @state().is_placed(a) }
  claim never panics except [outgrown]
  claim @is_midway(start)
    and are_placed(@tests, @removed)
    and @state().lists_changes(start, changed)
  claim @rows() == (old self).rows()

  for at in first..@scratch.displaced.size {
    invariant @is_placing(start, at) and @state().lists_changes(start, changed)
    invariant every a in start.rows.size..@size() { @state().is_placed(a) }

    category = @scratch.displaced[at].category
    @scratch.search.find_descendants(@links, category)
    @place(category, :searched, :shareable, edit changed, start)
  }
}

// Gives a field to a category that has none, writes its value into its family's codes, and lists
// those. It's inline so that each caller pays only for its own kind of family and of field.
inline fn Encoding.place(
  edit self,
  category: Category,
  family: Family,
  kind: FieldKind,
  edit changed: List<Category>,
  start: ProofOnly<State>,
) {
  proved require @is_midway(start) and is_category(category, @rows(), @removed)
  proved require not @state().is_placed(category) and @state().lists_changes(start, changed)
  proved require @can_read(family) and search.is_family(@members(family), @rows(), category)
  proved require if family is :with_leaf(leaf, _, _) { leaf == start.rows.size }
  claim never panics except [outgrown]
  claim @has_placed(old self, start, category) and @state().lists_changes(start, changed)
  claim if kind is :own_bit { @tests[category].is_flag() }
  claim every heir in changed { (old changed).has(heir) or descends(@rows(), heir, category) }

  if kind is :shareable { @find_taken(family) }
  wanted = @take_value(category, kind, start)

  spec before = self
  @tests[category] = wanted
  @write_value(family, wanted, edit changed)
  proof @goes_on_after_placing(before, start, category, wanted, @members(family))
  proof @state().lists_after_placing((old self).state(), start, category, changed, old changed)
}

// Sets `Scratch.taken` to the bits that any of a family's codes has.
inline fn Encoding.find_taken(edit self, family: Family) {
  proved require @can_read(family) and every heir in @members(family) { heir < @codes.count }
  claim never panics
  claim @scratch.taken.size == @codes.stride
  claim every word in 0..@codes.stride {
    @codes.is_union(@members(family), word, 0, @scratch.taken[word])
  }

  @scratch.taken.clear()
  match family {
    :searched => {
      @scratch.taken.grow_to(@codes.stride, 0)
      @codes.add_to_union(@scratch.search.result(), edit @scratch.taken)
    }
    :with_leaf(leaf, from, to) => {
      @scratch.taken.extend(@codes.row(leaf))
      if from < to {
        @codes.add_to_union(@scratch.heirs[from..to], edit @scratch.taken)
      }
    }
  }
}

// Takes a value for a category, in a field where no other member has a descendant in common with
// it. A shareable field is one that's 0 in `Scratch.taken`, which has to have its family's bits.
fn Encoding.take_value(
  edit self,
  category: Category,
  kind: FieldKind,
  start: ProofOnly<State>,
) -> Test {
  proved require @is_midway(start) and @is_numbered(category) and not @state().is_placed(category)
  proved require if kind is :shareable {
    @scratch.taken.size == @codes.stride and @state().is_covered(category, @scratch.taken)
  }

  claim never panics except [outgrown]
  claim @is_midway(start)
    and @layout.owner(result) == category
    and start.tests.get(category) != result
  claim agreement.is_free_under(@rows(), @tests, category, result)
  claim if kind is :own_bit { result.is_flag() }

  proof if kind is :shareable { @state().covers_values(@layout, category, @scratch.taken) }
  field = match kind {
    :shareable => @layout.find_room(@scratch.taken)
    :own_bit => @layout.vacant_bit() else @layout.add_field(1)
  }

  @codes.widen(@word_count())
  wanted = @layout.assign(field, category)
  prove are_seated(@tests, @layout) and are_seated(start.tests, @layout)
  proof @state().agrees_after_nothing_new((old self).state(), @layout)
  proof @flag_is_alone(wanted)
  wanted
}

// Makes a family's codes pass a test, and lists them. It may leave out a new leaf's.
inline fn Encoding.write_value(
  edit self,
  family: Family,
  wanted: Test,
  edit changed: List<Category>,
) {
  spec count = if family is :with_leaf(leaf, _, _) { leaf } else { old @size() }
  proved require @can_read(family) and every heir in @members(family) { heir < @codes.count }
  proved require wanted.word < @codes.stride
  claim never panics
  claim @codes.has_set(old @codes, @members(family), wanted)
  claim adds_heirs(changed, old changed, @members(family), count)

  match family {
    :searched => {
      @codes.set_all(@scratch.search.result(), wanted)
      for heir in @scratch.search.result() { changed.push(heir) }
    }
    :with_leaf(leaf, from, to) => {
      spec word = @codes.stored(leaf, wanted.word)
      prove ((word | wanted.value) | wanted.value) == (word | wanted.value) by bits
      @codes.set(leaf, wanted)
      if from < to {
        @codes.set_all(@scratch.heirs[from..to], wanted)
        for heir in @scratch.heirs[from..to] { changed.push(heir) }
      }
    }
  }
}
