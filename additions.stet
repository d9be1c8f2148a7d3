// Adding to a hierarchy that's already encoded. separation.stet makes the links, and this places
// the categories that are left without a field, and reports what has changed.

part of encoding

// The existing categories whose codes or tests are different after a call, in ascending order. A
// copy of any other code or test is still right.
pub data Changes { codes: List<Category> = [], tests: List<Category> = [] }

pub data Added { category: Category, changes: Changes }

pub fn Encoding.add(edit self, parents: [Category], children: [Category]) -> Added fails Refusal {
  claim fails
    == (old (parents.any(parent => not @has(parent))
      or children.any(child => not @has(child))
      or children.any(child => parents.any(parent => @passes_test(parent, child)))))
  claim if fails { identical(self, old self) }

  links.check_known(parents, @size())
  links.check_known(children, @size())
  category = @size()
  for child in children {
    for parent in parents {
      if @is_a(parent, child) { fail :cycle(@path_up(parent, child) + [category]) }
    }
  }

  for parent in parents {
    @codes.prefetch(parent)
    @links.prefetch_children(parent)
  }

  start: ProofOnly<State> = proof_only(@state())
  @links.push()
  @codes.push()
  @tests.push(unplaced)

  links.copy_distinct(parents, edit @scratch.parents)
  for at in 0..@scratch.parents.size {
    // A code that's still empty clashes with nothing.
    if at > 0 { @separate([Id(category)], @scratch.parents[at], start) }
    @links.connect(category, @scratch.parents[at])
    _ = @codes.inherit(category, @scratch.parents[at])
  }

  changes = if children.is_empty() {
    @finish_leaf(category)
  } else {
    @finish_above(category, children, start)
  }

  Added { category, changes }
}

// Places a new category that has no children, and those that it displaced.
fn Encoding.finish_leaf(edit self, leaf: Category) -> Changes {
  @assign(leaf, @layout.find_room(@codes.row(leaf)))
  @codes.set(leaf, @tests[leaf])
  if @scratch.displaced.is_empty() { return Changes {} }

  // Each of them has gained only the leaf since its descendants were found, so there's no need to
  // search again.
  var codes = List<Category>()
  codes.reserve(@scratch.heirs.size)
  for at in 0..@scratch.displaced.size {
    Displaced { category, start, end, .. } = @scratch.displaced[at]
    @scratch.taken.clear()
    @scratch.taken.extend(@codes.row(leaf))
    @codes.add_to_union(@scratch.heirs[start..end], edit @scratch.taken)
    @assign(category, @layout.find_room(@scratch.taken))
    @codes.set(leaf, @tests[category])
    for heir in @scratch.heirs[start..end] {
      @codes.set(heir, @tests[category])
      if heir != leaf { codes.push(heir) }
    }
  }

  @report(codes)
}

// Links a new category to its children, and places it and all that were displaced.
fn Encoding.finish_above(
  edit self,
  category: Category,
  children: [Category],
  start: ProofOnly<State>,
) -> Changes {
  var codes = List<Category>(), distinct = List<Category>()
  links.copy_distinct(children, edit distinct)
  for child in distinct { @link(child, category, edit codes, start) }

  @place(category, edit codes)
  @place_displaced(edit codes)
  codes.retain(changed => changed != category)
  @report(codes)
}

pub fn Encoding.add_parent(edit self, child: Category, parent: Category) -> Changes fails Refusal {
  claim fails == (old (not @has(child) or not @has(parent) or @passes_test(parent, child)))
  claim if fails { identical(self, old self) }

  links.check_known([child, parent], @size())
  if @is_a(parent, child) { fail :cycle(@path_up(parent, child)) }

  if @is_a(child, parent) {
    if not @parents(child).has(parent) { @links.connect(child, parent) }
    return Changes {}
  }

  var codes = List<Category>()
  @link(child, parent, edit codes, proof_only(@state()))
  @place_displaced(edit codes)
  @report(codes)
}

pub fn Encoding.repack(edit self) -> Changes {
  order = @links.parents_first() catch _ { panic("no addition makes a cycle") }
  before = replace(edit self, encode(@links, order))

  var changes = Changes {}
  for category in 0..@size() {
    if @code(category) != before.code(category) { changes.codes.push(category) }
    if @tests[category] != before.tests[category] { changes.tests.push(category) }
  }

  changes
}

// Returns a path of parent links from a category to one of its ancestors, with both ends.
fn Encoding.path_up(self, category: Category, ancestor: Category) -> List<Category> {
  var path: List<Category> = [category], at = category
  while at != ancestor {
    at = @parents(at).first_where(parent => @is_a(parent, ancestor))
      else panic("a category inherits each ancestor from a parent")
    path.push(at)
  }

  path
}

fn Encoding.place_displaced(edit self, edit changed: List<Category>) {
  for at in 0..@scratch.displaced.size { @place(@scratch.displaced[at].category, edit changed) }
}

// Puts a category that's in no code into those of all its descendants, and lists them. Its field
// is 0 in all of those, so no other member of the field has a descendant in common with it.
fn Encoding.place(edit self, category: Category, edit changed: List<Category>) {
  @scratch.search.find_descendants(@links, category)
  @scratch.taken.clear()
  @scratch.taken.extend(@codes.row(category))
  @codes.add_to_union(@scratch.search.result(), edit @scratch.taken)
  @assign(category, @layout.find_room(@scratch.taken))
  @codes.set_all(@scratch.search.result(), @tests[category])
  for heir in @scratch.search.result() { changed.push(heir) }
}

fn Encoding.assign(edit self, category: Category, field: Place) {
  @codes.widen(@word_count())
  @tests[category] = @layout.assign(field, category)
}

// Ends an addition, given the categories whose codes it changed, in any order and with repeats.
fn Encoding.report(edit self, take codes: List<Category>) -> Changes {
  // The old values are released last. Otherwise a category could get its own back, and be reported
  // though it hadn't changed.
  for displaced in @scratch.displaced { @layout.release(displaced.former) }

  var tests = @scratch.displaced.map(displaced => Int(displaced.category))
  @scratch.displaced.clear()

  // Joining two deep hierarchies lists each heir many times, and that memory isn't worth keeping.
  if @scratch.heirs.size > @size() { @scratch.heirs = [] } else { @scratch.heirs.clear() }

  tests.sort()
  links.sort_distinct(edit codes)
  Changes { codes, tests }
}
