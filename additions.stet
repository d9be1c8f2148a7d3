// Adding a category or a link to a hierarchy that's already encoded.

part of encoding

pub data Added { category: Category, changes: Changes }

// Whether all of these categories exist, and none of the children is already at or above a parent.
pub spec fn can_add(
  rows: [List<Category>],
  removed: [Category],
  parents: [Category],
  children: [Category],
) -> Bool {
  are_categories(parents, rows, removed)
    and are_categories(children, rows, removed)
    and every child in children {
      every parent in parents { not descends(rows, parent, child) }
    }
}

// A cycle runs up from one of the parents to one of the children, and then to the new category.
pub spec fn is_reason_not_to_add(
  refusal: Refusal,
  rows: [List<Category>],
  removed: [Category],
  parents: [Category],
  children: [Category],
) -> Bool {
  match refusal {
    :unknown(named) =>
      (parents.has(named) or children.has(named)) and not is_category(named, rows, removed)
    :cycle(cycle) => cycle.size >= 2
      and paths.is_path(rows, cycle[..cycle.size - 1])
      and parents.has(cycle[0])
      and children.has(cycle[cycle.size - 2])
      and cycle[cycle.size - 1] == rows.size
  }
}

pub spec fn is_reason_not_to_link(
  refusal: Refusal,
  rows: [List<Category>],
  removed: [Category],
  child: Category,
  parent: Category,
) -> Bool {
  match refusal {
    :unknown(named) => (named == child or named == parent) and not is_category(named, rows, removed)
    :cycle(cycle) => paths.leads(rows, cycle, parent, child)
  }
}

pub fn Encoding.add(edit self, parents: [Category], children: [Category]) -> Added fails Refusal {
  spec rows = (old self).rows()
  proved require @is_settled()
  claim never panics except [outgrown]
  claim succeeds == can_add(rows, @removed, parents, children)
  claim if fails refusal {
    identical(self, old self) and is_reason_not_to_add(refusal, rows, @removed, parents, children)
  }

  claim if succeeds {
    @is_settled()
      and result.category == rows.size
      and paths.adds_category(@rows(), rows, parents, children)
      and @reports(result.changes, (old self).state())
  }

  claim if succeeds and parents.size <= 1 and children.size == 0 { result.changes.is_none() }

  @check_addition(parents, children)
  for parent in parents {
    @codes.prefetch(parent)
    @links.prefetch_children(parent)
  }

  start: ProofOnly<State> = proof_only(@state())
  category = @size()
  @push_leaf()
  @link_leaf(category, parents, start)

  changes = if children.is_empty() {
    @finish_leaf(category, start)
  } else {
    @finish_above(category, children, start)
  }

  Added { category, changes }
}

inline fn Encoding.check_addition(self, parents: [Category], children: [Category]) fails Refusal {
  proved require @is_settled()
  claim never panics
  claim succeeds == can_add(@rows(), @removed, parents, children)
  claim if fails refusal {
    is_reason_not_to_add(refusal, @rows(), @removed, parents, children)
  }

  @check_known(parents)
  @check_known(children)
  for child in children {
    for parent in parents {
      if @is_a(parent, child) { fail :cycle(@path_up(parent, child) + [@size()]) }
    }
  }
}

// Adds a category with no links and no field.
inline fn Encoding.push_leaf(edit self) {
  spec start = (old self).state()
  proved require @is_settled()
  claim never panics except [outgrown]
  claim @is_adding_leaf(start) and @scratch.displaced.size == 0
  claim paths.has_same_links(@rows(), start.rows)

  @links.push()
  @codes.push()
  @tests.push(unplaced)
  proof paths.same_links_same_ancestors(@rows(), start.rows)
  proof @state().agrees_after_nothing_new(start, @layout)
  proof @scratch.search.suits_more_links(@rows(), start.rows)
}

// Links the new category to its parents.
inline fn Encoding.link_leaf(
  edit self,
  leaf: Category,
  parents: [Category],
  start: ProofOnly<State>,
) {
  proved require @is_adding_leaf(start) and @scratch.displaced.size == 0 and leaf == start.rows.size
  proved require paths.has_same_links(@rows(), start.rows)
    and are_categories(parents, start.rows, @removed)
  claim never panics except [outgrown]
  claim @is_adding_leaf(start) and paths.adds_category(@rows(), start.rows, parents, [])
  claim every a in 0..leaf {
    descends(@rows(), leaf, a) == any parent in parents { descends(start.rows, parent, a) }
  }

  claim parents.size > 1 or @scratch.displaced.size == 0

  sorting.copy_distinct(parents, edit @scratch.parents)
  spec distinct = @scratch.parents

  for at in 0..@scratch.parents.size {
    invariant @is_adding_leaf(start) and (at > 1 or @scratch.displaced.size == 0)
    invariant paths.adds_category(@rows(), start.rows, distinct[..at], [])
    invariant every a in 0..leaf {
      descends(@rows(), leaf, a) == any k in 0..at { descends(start.rows, distinct[k], a) }
    }

    parent = @scratch.parents[at]

    // A code that's still empty clashes with nothing.
    if at > 0 { @separate([Id(leaf)], parent, start) }

    spec before = self
    @links.connect(leaf, parent)
    _ = @codes.inherit(leaf, parent)
    proof @goes_on_after_linking(before, start, leaf, parent, [Id(leaf)])
    proof paths.link_joins(@rows(), before.rows(), leaf, parent)
  }
}

// Places a new category that has no children, and all that were displaced.
fn Encoding.finish_leaf(edit self, leaf: Category, start: ProofOnly<State>) -> Changes {
  proved require @is_adding_leaf(start) and leaf == start.rows.size
  claim never panics except [outgrown]
  claim @is_settled() and @rows() == (old self).rows() and @reports(result, start)
  claim if old @scratch.displaced.size == 0 { result.is_none() }

  // Its links have displaced only its own ancestors. Clearing fields may then displace any others.
  spec linked = self
  ancestor_count = @scratch.displaced.size
  @relieve_crowding(none, start)

  proof @state().lists_nothing(start)
  proof @knows_who_is_unplaced(start)
  spec cleared = self
  var codes = List<Category>()
  @place(leaf, :with_leaf(leaf, 0, 0), :shareable, edit codes, start)
  if @scratch.displaced.is_empty() {
    proof @lists_exactly(start, [])
    return Changes {}
  }

  // Each ancestor has gained only the leaf since its descendants were found, so there's no need to
  // search again.
  codes.reserve(@scratch.heirs.size)
  for at in 0..ancestor_count {
    invariant @is_placing(start, at) and @rows() == (old self).rows() and @state().is_placed(leaf)
    invariant @state().lists_changes(start, codes)

    moved = @scratch.displaced[at]
    proof cleared.knows_family(linked, start, at)
    @place(moved.category, :with_leaf(leaf, moved.start, moved.end), :shareable, edit codes, start)
  }

  @finish_addition(leaf, ancestor_count, codes, start)
}

// Links a new category to its children, and places it and all that were displaced.
fn Encoding.finish_above(
  edit self,
  category: Category,
  children: [Category],
  start: ProofOnly<State>,
) -> Changes {
  spec rows = (old self).rows()
  proved require @is_adding_leaf(start) and category == start.rows.size
  proved require are_categories(children, start.rows, @removed)
  proved require every child in children { not descends(@rows(), category, child) }
  claim never panics except [outgrown]
  claim @is_settled()
    and @reports(result, start)
    and adds_children(@rows(), rows, category, children)

  var codes = List<Category>(), distinct = List<Category>()
  sorting.copy_distinct(children, edit distinct)
  proof paths.links_descend(rows)
  for at, child in distinct {
    invariant @is_linking(start) and @state().lists_changes(start, codes)
    invariant adds_children(@rows(), rows, category, distinct[..at])
    invariant every other in distinct { not descends(@rows(), category, other) }

    spec before = @rows()
    @link(child, category, edit codes, start)
    proof paths.link_joins(@rows(), before, child, category)
  }

  spec linked = @state()
  @relieve_crowding(category, start)
  proof @state().lists_after_displacing(linked, start, codes)
  proof @knows_who_is_unplaced(start)
  @scratch.search.find_descendants(@links, category)
  @place(category, :searched, :shareable, edit codes, start)
  @finish_addition(category, 0, codes, start)
}

// Places the displaced categories from `first` on, and reports all the changes but the new one's.
inline fn Encoding.finish_addition(
  edit self,
  added: Category,
  first: Size,
  take codes: List<Category>,
  start: ProofOnly<State>,
) -> Changes {
  proved require @is_placing(start, first) and @state().lists_changes(start, codes)
  proved require added == start.rows.size == @size() - 1 and @state().is_placed(added)
  claim never panics except [outgrown]
  claim @is_settled() and @rows() == (old self).rows() and @reports(result, start)

  @place_displaced(first, edit codes, start)
  proof @state().lists_existing(start, codes, added)
  codes.retain(changed => changed != added)
  @report(codes, start)
}

pub fn Encoding.add_parent(edit self, child: Category, parent: Category) -> Changes fails Refusal {
  spec rows = (old self).rows()
  proved require @is_settled()
  claim never panics except [outgrown]
  claim succeeds == can_link(rows, @removed, child, parent)
  claim if fails refusal {
    identical(self, old self) and is_reason_not_to_link(refusal, rows, @removed, child, parent)
  }

  claim if succeeds {
    @is_settled()
      and paths.adds_link(@rows(), rows, child, parent)
      and @reports(result, (old self).state())
  }

  claim if succeeds and descends(rows, child, parent) { result.is_none() }

  @check_known([child, parent])
  if @is_a(parent, child) { fail :cycle(@path_up(parent, child)) }

  if @is_a(child, parent) {
    if not @parents(child).has(parent) {
      @links.connect(child, parent)
      proof @settles_after_shortcut(old self, child, parent)
    }

    return Changes {}
  }

  start: ProofOnly<State> = proof_only(@state())
  var codes = List<Category>()
  @link(child, parent, edit codes, start)
  @finish_links(codes, start)
}
