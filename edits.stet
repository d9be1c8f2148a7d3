// Taking links and categories out of a hierarchy that's already encoded.

part of encoding

pub fn Encoding.remove_parent(edit self, child: Category, parent: Category) -> Changes
    fails Refusal | NoLink {
  spec rows = (old self).rows()
  proved require @is_settled()
  claim never panics
  claim succeeds == is_link(rows, child, parent)
  claim if fails { identical(self, old self) }
  claim if fails Refusal(refusal) { names_unknown(refusal, [child, parent], rows, @removed) }

  claim if fails NoLink(named) {
    named == NoLink { child, parent } and are_categories([child, parent], rows, @removed)
  }

  claim if succeeds {
    @is_settled()
      and paths.removes_link(@rows(), rows, child, parent)
      and paths.has_no_new_ancestors(@rows(), rows)
      and @reports(result, (old self).state())
      and @tests == old @tests
  }

  claim if succeeds and paths.has_same_ancestors(@rows(), rows) { result.is_none() }

  @check_known([child, parent])
  if not @parents(child).has(parent) { fail NoLink { child, parent } }

  before: ProofOnly<Encoding> = proof_only(self)
  proof paths.links_descend(rows)
  @links.disconnect(child, parent)
  @drop_lost_ancestors(child, before)
}

pub spec fn can_move(
  rows: [List<Category>],
  removed: [Category],
  category: Category,
  parents: [Category],
) -> Bool {
  is_category(category, rows, removed)
    and every parent in parents { can_link(rows, removed, category, parent) }
}

// An unknown category comes ahead of a cycle.
pub spec fn is_reason_not_to_move(
  refusal: Refusal,
  rows: [List<Category>],
  removed: [Category],
  category: Category,
  parents: [Category],
) -> Bool {
  match refusal {
    :unknown(named) =>
      (named == category or parents.has(named)) and not is_category(named, rows, removed)
    :cycle(cycle) => is_category(category, rows, removed)
      and are_categories(parents, rows, removed)
      and any parent in parents { paths.leads(rows, cycle, parent, category) }
  }
}

pub fn Encoding.move(edit self, category: Category, parents: [Category]) -> Changes fails Refusal {
  spec rows = (old self).rows()
  proved require @is_settled()
  claim never panics except [outgrown]
  claim succeeds == can_move(rows, @removed, category, parents)
  claim if fails refusal {
    identical(self, old self) and is_reason_not_to_move(refusal, rows, @removed, category, parents)
  }

  claim if succeeds {
    @is_settled()
      and paths.sets_parents(@rows(), rows, category, parents)
      and @reports(result, (old self).state())
  }

  claim if succeeds and paths.has_same_ancestors(@rows(), rows) { result.is_none() }

  @check_move(category, parents)
  (inherited, gained) = @split_parents(category, parents)
  if gained.is_empty() { return @move_up(category, inherited) }

  changes = @move_across(category, inherited, gained)
  proof paths.links_descend(@rows())
  prove descends(@rows(), category, gained[0]) and not descends(rows, category, gained[0])
  changes
}

fn Encoding.check_move(self, category: Category, parents: [Category]) fails Refusal {
  proved require @is_settled()
  claim never panics
  claim succeeds == can_move(@rows(), @removed, category, parents)
  claim if fails refusal {
    is_reason_not_to_move(refusal, @rows(), @removed, category, parents)
  }

  @check_known([category])
  @check_known(parents)
  for parent in parents {
    if @is_a(parent, category) { fail :cycle(@path_up(parent, category)) }
  }
}

// Returns the parents that are already a category's ancestors, and then the others, once each.
fn Encoding.split_parents(
  self,
  category: Category,
  parents: [Category],
) -> (List<Category>, List<Category>) {
  proved require @is_settled() and can_move(@rows(), @removed, category, parents)
  claim never panics
  claim are_inherited(result.0, @rows(), category)
    and are_gained(result.1, @rows(), @removed, category)
  claim every a in 0..@size() { parents.has(a) == (result.0.has(a) or result.1.has(a)) }

  var inherited = List<Category>(), gained = List<Category>()
  for at, parent in parents {
    invariant every a: Category {
      inherited.has(a) == (parents[..at].has(a) and descends(@rows(), category, a))
    }

    invariant every a: Category {
      gained.has(a) == (parents[..at].has(a) and not descends(@rows(), category, a))
    }

    if @is_a(category, parent) { inherited.push(parent) } else { gained.push(parent) }
  }

  sorting.sort_distinct(edit inherited)
  sorting.sort_distinct(edit gained)
  (inherited, gained)
}

// Replaces a category's parents by some of its ancestors.
fn Encoding.move_up(edit self, category: Category, ancestors: [Category]) -> Changes {
  spec rows = (old self).rows()
  proved require @is_settled() and is_category(category, rows, @removed)
  proved require are_inherited(ancestors, rows, category)
  claim never panics except [outgrown]
  claim @is_settled() and paths.sets_parents(@rows(), rows, category, ancestors)
  claim @reports(result, (old self).state())
  claim @tests == old @tests and paths.has_no_new_ancestors(@rows(), rows)
  claim if paths.has_same_ancestors(@rows(), rows) { result.is_none() }

  before: ProofOnly<Encoding> = proof_only(self)
  @links.set_parents(category, ancestors)
  @drop_lost_ancestors(category, before)
}

// The old ancestors go first, or they would clash with new ones that they'll never meet. So a code
// may lose an ancestor and get it back, and only a copy can show whether it has changed.
fn Encoding.move_across(
  edit self,
  category: Category,
  inherited: [Category],
  gained: [Category],
) -> Changes {
  spec rows = (old self).rows()
  proved require @is_settled() and is_category(category, rows, @removed)
  proved require are_inherited(inherited, rows, category)
    and are_gained(gained, rows, @removed, category)
  claim never panics except [outgrown]
  claim @is_settled() and paths.sets_parents(@rows(), rows, category, inherited + gained)
  claim @reports(result, (old self).state())

  family = @find_heirs(category) + [category]
  proof @relatives_remain(category)
  former_codes = @copy_codes(family)
  spec before = self

  _ = @move_up(category, inherited)
  spec moved_up = self
  proof @others_keep_codes(before, category)

  linked = @add_parents(category, gained)
  proof paths.family_moves_along(@rows(), rows, category)
  codes = @changed_by_move(category, linked.codes, family, former_codes)

  proof @compares_codes(before)
  prove every a in 0..@size() {
    codes.has(a) == (@state().is_placed(a) and not @codes.has_same_code(before.codes, a))
  } by {
    if descends(rows, a, category) {
      prove family.has(a) and @has(a) and before.has(a)
    } else {
      prove not family.has(a) and moved_up.codes.has_same_code(before.codes, a)
    }
  }

  Changes { codes, tests: linked.tests }
}

fn Encoding.copy_codes(self, categories: [Category]) -> List<List<u64>> {
  proved require @is_settled() and are_categories(categories, @rows(), @removed)
  claim never panics
  claim result.size == categories.size
  claim every at in 0..categories.size { result[at] == @code(categories[at]) }

  categories.map(category => copy @code(category))
}

// Makes all the links before it places any category, so that none changes its field twice.
fn Encoding.add_parents(edit self, child: Category, parents: [Category]) -> Changes {
  spec rows = (old self).rows()
  proved require @is_settled() and is_category(child, rows, @removed)
  proved require are_gained(parents, rows, @removed, child)
  claim never panics except [outgrown]
  claim @is_settled() and paths.adds_parents(@rows(), rows, child, parents)
  claim @reports(result, (old self).state())

  start: ProofOnly<State> = proof_only(@state())
  var codes = List<Category>()
  for at, parent in parents {
    invariant paths.adds_parents(@rows(), rows, child, parents[..at])

    proof paths.family_moves_along(@rows(), rows, child)
    @link(child, parent, edit codes, start)
  }

  @finish_links(codes, start)
}

// Returns the codes in a moved family that differ from their copies, and those outside it that its
// new links changed.
fn Encoding.changed_by_move(
  self,
  top: Category,
  linked: [Category],
  family: [Category],
  former_codes: [List<u64>],
) -> List<Category> {
  proved require @is_settled() and @has(top) and former_codes.size == family.size
  proved require are_categories(linked, @rows(), @removed)
    and are_categories(family, @rows(), @removed)
  claim never panics
  claim sorting.is_ascending(result) and are_known(result, @size())
  claim every a in 0..@size() {
    result.has(a)
      == ((linked.has(a) and not descends(@rows(), a, top))
        or any at in 0..family.size { family[at] == a and @code(family[at]) != former_codes[at] })
  }

  var changed = linked.filter(other => not @is_a(other, top))
  for done, heir in family {
    invariant every a in 0..@size() {
      changed.has(a)
        == ((linked.has(a) and not descends(@rows(), a, top))
          or any at in 0..done { family[at] == a and @code(family[at]) != former_codes[at] })
    }

    if @code(heir) != former_codes[done] { changed.push(heir) }
  }

  sorting.sort_distinct(edit changed)
  changed
}

pub fn Encoding.remove(edit self, category: Category) -> Changes fails Refusal {
  spec rows = (old self).rows()
  proved require @is_settled()
  claim never panics except [outgrown]
  claim succeeds == is_category(category, rows, old @removed)
  claim if fails refusal { identical(self, old self) and refusal == :unknown(category) }
  claim if succeeds {
    @is_settled()
      and paths.bypasses(@rows(), rows, category)
      and @removed == old @removed + [category]
      and @has_unpinned(old self, category)
      and @tests == (old @tests).with_item_at(category, unplaced)
      and @reports(result, (old self).state())
      and are_heirs(result.codes, rows, category)
  }

  @check_known([category])
  spec before = self
  var heirs = @find_heirs(category)
  former = replace(edit @tests[category], unplaced)
  @codes.clear_all(@scratch.search.result(), former)
  proof @state()
    .agrees_after_displacing(before.state(), @layout, category, @scratch.search.result())

  spec displaced = @state()
  proof displaced.changes_whole_family(before.state(), @layout, category)
  @links.bypass(category)
  @codes.erase(category)
  proof paths.bypass_keeps_ancestors(@rows(), rows, category)
  proof @state().agrees_after_bypassing(displaced, @layout, category)

  @layout.release(former)
  prove are_seated(@tests, @layout)
  @removed.push(category)
  @pins.swap_remove(category)
  prove are_unlinked(@removed, @rows())
  @is_edited = true
  @scratch.search.forget()

  sorting.sort_distinct(edit heirs)
  prove every a in 0..@size() {
    heirs.has(a) == (@state().is_placed(a) and not @codes.has_same_code(before.codes, a))
  }

  Changes { codes: heirs }
}

// Brings the codes up to date once a category's parents have been replaced by some of its
// ancestors.
fn Encoding.drop_lost_ancestors(
  edit self,
  category: Category,
  before: ProofOnly<Encoding>,
) -> Changes {
  proved require @has_moved_up(before, category)
  claim never panics
  claim @is_settled() and @rows() == (old self).rows() and @tests == before.tests
  claim @reports(result, before.state()) and paths.has_no_new_ancestors(@rows(), before.rows())
  claim if paths.has_same_ancestors(@rows(), before.rows()) { result.is_none() }

  proof paths.moving_up_adds_no_ancestor(@rows(), before.rows(), category)
  proof before.state().has_fields(@layout)
  proof before.relatives_remain(category)
  proof @state().ancestors_stay_encoded(before.state(), category)
  @scratch.search.forget()
  has_lost_any = @rewrite_code(category)
  proof @state().others_stay_encoded(before.state(), category)

  // If it has lost no ancestor, then nor have its descendants.
  if not has_lost_any {
    proof @settles_after_moving_up(before, category)
    return Changes {}
  }

  @is_edited = true
  heirs = @find_heirs(category)
  order = @fewest_bits_first(heirs)
  prove every heir in order {
    @codes.bits_before(heir, @codes.stride) == before.codes.bits_before(heir, @codes.stride)
  } by {
    same_code_same_count(@codes, before.codes, heir, @codes.stride)
  }

  proof before.fewest_bits_is_top_down(@rows(), order)
  var codes = @rewrite_codes(order)
  prove not @codes.has_same_code(before.codes, category)
  codes.push(category)
  prove every a in 0..@size() { codes.has(a) != @codes.has_same_code(before.codes, a) }
  prove every a in codes { @state().is_placed(a) }
  sorting.sort_distinct(edit codes)
  proof @settles_after_moving_up(before, category)
  Changes { codes }
}

// Returns a category's descendants, other than itself. The search's result has them all.
fn Encoding.find_heirs(edit self, category: Category) -> List<Category> {
  proved require 0 <= category < @rows().size
    and is_acyclic(@rows())
    and @scratch.search.suits(@rows())
  claim never panics
  claim are_heirs(result, @rows(), category) and @scratch.search.suits(@rows())
  claim search.is_family(@scratch.search.result(), @rows(), category)

  @scratch.search.find_descendants(@links, category)
  var heirs = @scratch.search.result().map(heir => Int(heir))
  heirs.retain(heir => heir != category)
  heirs
}

// A code has more bits than any of its parents' codes, so this puts parents before their children.
fn Encoding.fewest_bits_first(self, categories: [Category]) -> List<Category> {
  proved require are_known(categories, @codes.count) and categories.all_distinct(each => each)
  claim never panics
  claim is_fewest_bits_first(result, @codes)
  claim sorting.has_same_members(result, categories) and result.all_distinct(each => each)

  var counted = categories.map(category => (category, @codes.bit_count(category)))
  prove counted.all_distinct(each => each.0)
  counted.sort_by_int(each => each.1)
  counted.map(each => each.0)
}

// Writes these codes again in this order, and returns those that change.
fn Encoding.rewrite_codes(edit self, order: [Category]) -> List<Category> {
  proved require @rows().size == @size() == @codes.count and @has_rewritten(@codes, order, 0)
  proved require is_top_down(order, @rows()) and order.all_distinct(each => each)
  proved require every each in order { @is_numbered(each) and @tests[each].word < @codes.stride }
  claim never panics
  claim are_encoded(@rows(), @tests, @codes) and @codes.lists_changed(old @codes, result, [])
  claim every each in result { order.has(each) }
  claim @codes.count == old @codes.count and @codes.stride == old @codes.stride

  var changed = List<Category>()
  for done, category in order {
    // The codes so far are right, and just those that differ are listed.
    invariant @has_rewritten(old @codes, order, done)
      and @codes.lists_changed(old @codes, changed, [])

    if @rewrite_code(category) { changed.push(category) }
  }

  changed
}

// Writes a code again from those of its parents, and returns whether that changed it.
fn Encoding.rewrite_code(edit self, category: Category) -> Bool {
  proved require @rows().size == @size() == @codes.count
  proved require @is_numbered(category) and @tests[category].word < @codes.stride
  proved require every parent in 0..@size() {
    if is_link(@rows(), category, parent) {
      parent != category and is_encoded(@rows(), @tests, @codes, parent)
    }
  }

  claim never panics
  claim @codes.count == old @codes.count and @codes.stride == old @codes.stride
  claim is_encoded(@rows(), @tests, @codes, category)
  claim every other in 0..@size() { other == category or @codes.has_same_code(old @codes, other) }
  claim result != @codes.has_same_code(old @codes, category)

  @scratch.former_code.clear()
  @scratch.former_code.extend(@codes.row(category))
  @codes.erase(category)
  write_code(edit @codes, @links, @tests, category)
  @codes.row(category) != @scratch.former_code
}
