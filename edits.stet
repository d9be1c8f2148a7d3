// Taking links and categories out of a hierarchy that's already encoded.

part of encoding

pub fn Encoding.remove_parent(edit self, child: Category, parent: Category) -> Changes
    fails Refusal | NoLink {
  spec rows = (old self).rows()
  proved require @is_settled()
  claim never panics
  claim succeeds == is_link(rows, child, parent)
  claim if fails { identical(self, old self) }
  claim if fails Refusal(refusal) { names_unknown(refusal, [child, parent], rows, @removed) }
  claim if fails NoLink(named) {
    named == NoLink { child, parent } and are_categories([child, parent], rows, @removed)
  }

  claim if succeeds {
    @is_settled()
      and paths.removes_link(@rows(), rows, child, parent)
      and paths.has_no_new_ancestors(@rows(), rows)
      and @reports(result, (old self).state())
      and @tests == old @tests
  }

  claim if succeeds and paths.has_same_ancestors(@rows(), rows) { result.is_none() }

  @check_known([child, parent])
  if not @parents(child).has(parent) { fail NoLink { child, parent } }

  before: ProofOnly<Encoding> = proof_only(self)
  proof paths.links_descend(rows)
  @links.disconnect(child, parent)
  @drop_lost_ancestors(child, before)
}

pub fn Encoding.move(edit self, category: Category, parents: [Category]) -> Changes fails Refusal {
  @check_move(category, parents)
  (inherited, gained) = @split_parents(category, parents)
  if gained.is_empty() { return @move_up(category, inherited) }

  // The old ancestors go first, or they would clash with new ones that they'll never meet. So a
  // code may lose an ancestor and get it back, and only a copy can show whether it has changed.
  family = @find_heirs(category) + [category]
  former_codes = family.map(heir => copy @code(heir))
  _ = @move_up(category, inherited)
  linked = @add_parents(category, gained)
  Changes {
    codes: @changed_by_move(category, linked.codes, family, former_codes),
    tests: linked.tests,
  }
}

fn Encoding.check_move(self, category: Category, parents: [Category]) fails Refusal {
  @check_known([category])
  @check_known(parents)
  for parent in parents {
    if @is_a(parent, category) { fail :cycle(@path_up(parent, category)) }
  }
}

// Returns the parents that are already a category's ancestors, and then the others, once each.
fn Encoding.split_parents(
  self,
  category: Category,
  parents: [Category],
) -> (List<Category>, List<Category>) {
  var inherited = parents.filter(parent => @is_a(category, parent))
  var gained = parents.filter(parent => not @is_a(category, parent))
  links.sort_distinct(edit inherited)
  links.sort_distinct(edit gained)
  (inherited, gained)
}

// Replaces a category's parents by some of its ancestors.
fn Encoding.move_up(edit self, category: Category, ancestors: [Category]) -> Changes {
  before: ProofOnly<Encoding> = proof_only(self)
  @links.set_parents(category, ancestors)
  @drop_lost_ancestors(category, before)
}

// Makes several links as one addition, so that no category changes its field twice.
fn Encoding.add_parents(edit self, child: Category, parents: [Category]) -> Changes {
  start: ProofOnly<State> = proof_only(@state())
  var codes = List<Category>()
  for parent in parents { @link(child, parent, edit codes, start) }
  @make_room(start)
  @place_displaced(edit codes, start)
  @report(codes, start)
}

// Returns the codes in a moved family that differ from their copies, and those outside it that its
// new links changed.
fn Encoding.changed_by_move(
  self,
  top: Category,
  linked: [Category],
  family: [Category],
  former_codes: [List<u64>],
) -> List<Category> {
  var changed = linked.filter(other => not @is_a(other, top))
  for at, heir in family {
    if @code(heir) != former_codes[at] { changed.push(heir) }
  }

  links.sort_distinct(edit changed)
  changed
}

pub fn Encoding.remove(edit self, category: Category) -> Changes fails Refusal {
  @check_known([category])

  var heirs = @find_heirs(category)
  former = replace(edit @tests[category], unplaced)
  @codes.clear_all(@scratch.search.result(), former)
  @layout.release(former)

  @links.bypass(category)
  @codes.erase(category)
  @removed.push(category)
  @note_edit()

  links.sort_distinct(edit heirs)
  Changes { codes: heirs }
}

inline fn Encoding.note_edit(edit self) {
  @is_edited = true
  @scratch.search.forget()
}

// Brings the codes up to date once a category's parents have been replaced by some of its
// ancestors.
fn Encoding.drop_lost_ancestors(
  edit self,
  category: Category,
  before: ProofOnly<Encoding>,
) -> Changes {
  proved require @has_moved_up(before, category)
  claim never panics
  claim @is_settled() and @rows() == (old self).rows() and @tests == before.tests
  claim @reports(result, before.state()) and paths.has_no_new_ancestors(@rows(), before.rows())
  claim if paths.has_same_ancestors(@rows(), before.rows()) { result.is_none() }

  proof paths.moving_up_adds_no_ancestor(@rows(), before.rows(), category)
  proof before.state().has_fields(@layout)
  proof before.relatives_remain(category)
  proof @state().ancestors_stay_encoded(before.state(), category)
  @note_edit()
  has_lost_any = @rewrite_code(category)
  proof @state().others_stay_encoded(before.state(), category)

  // If it has lost no ancestor, then nor have its descendants.
  if not has_lost_any {
    proof @settles_after_moving_up(before, category)
    return Changes {}
  }

  heirs = @find_heirs(category)
  order = @fewest_bits_first(heirs)
  prove every heir in order {
    @codes.bits_before(heir, @codes.stride) == before.codes.bits_before(heir, @codes.stride)
  } by {
    same_code_same_count(@codes, before.codes, heir, @codes.stride)
  }

  proof before.fewest_bits_is_top_down(@rows(), order)
  var codes = @rewrite_codes(order)
  prove not @codes.has_same_code(before.codes, category)
  codes.push(category)
  prove every a in 0..@size() { codes.has(a) != @codes.has_same_code(before.codes, a) }
  prove every a in codes { @state().is_placed(a) }
  links.sort_distinct(edit codes)
  proof @settles_after_moving_up(before, category)
  Changes { codes }
}

// Returns a category's descendants, other than itself. The search's result has them all.
fn Encoding.find_heirs(edit self, category: Category) -> List<Category> {
  proved require 0 <= category < @rows().size
    and is_acyclic(@rows())
    and @scratch.search.suits(@rows())
  claim never panics
  claim are_heirs(result, @rows(), category) and @scratch.search.suits(@rows())
  claim search.is_family(@scratch.search.result(), @rows(), category)

  @scratch.search.find_descendants(@links, category)
  var heirs = @scratch.search.result().map(heir => Int(heir))
  heirs.retain(heir => heir != category)
  heirs
}

// A code has more bits than any of its parents' codes, so this puts parents before their children.
fn Encoding.fewest_bits_first(self, categories: [Category]) -> List<Category> {
  proved require are_known(categories, @codes.count) and categories.all_distinct(each => each)
  claim never panics
  claim is_fewest_bits_first(result, @codes)
  claim links.has_same_members(result, categories) and result.all_distinct(each => each)

  var counted = categories.map(category => (category, @codes.bit_count(category)))
  prove counted.all_distinct(each => each.0)
  counted.sort_by_int(each => each.1)
  counted.map(each => each.0)
}

// Writes these codes again in this order, and returns those that change.
fn Encoding.rewrite_codes(edit self, order: [Category]) -> List<Category> {
  proved require @rows().size == @size() == @codes.count and @has_rewritten(@codes, order, 0)
  proved require is_top_down(order, @rows()) and order.all_distinct(each => each)
  proved require every each in order { @is_numbered(each) and @tests[each].word < @codes.stride }
  claim never panics
  claim are_encoded(@rows(), @tests, @codes) and @codes.lists_changed(old @codes, result, [])
  claim every each in result { order.has(each) }
  claim @codes.count == old @codes.count and @codes.stride == old @codes.stride

  var changed = List<Category>()
  for done, category in order {
    invariant @codes.count == old @codes.count and @codes.stride == old @codes.stride
    invariant @has_rewritten(old @codes, order, done)
    invariant @codes.lists_changed(old @codes, changed, [])
    invariant every each in changed { order.has(each) }

    if @rewrite_code(category) { changed.push(category) }
  }

  changed
}

// Writes a code again from those of its parents, and returns whether that changed it.
fn Encoding.rewrite_code(edit self, category: Category) -> Bool {
  proved require @rows().size == @size() == @codes.count
  proved require @is_numbered(category) and @tests[category].word < @codes.stride
  proved require every parent in 0..@size() {
    if is_link(@rows(), category, parent) {
      parent != category and is_encoded(@rows(), @tests, @codes, parent)
    }
  }

  claim never panics
  claim @codes.count == old @codes.count and @codes.stride == old @codes.stride
  claim is_encoded(@rows(), @tests, @codes, category)
  claim every other in 0..@size() { other == category or @codes.has_same_code(old @codes, other) }
  claim result != @codes.has_same_code(old @codes, category)

  @scratch.former_code.clear()
  @scratch.former_code.extend(@codes.row(category))
  @codes.erase(category)
  write_code(edit @codes, @links, @tests, category)
  @codes.row(category) != @scratch.former_code
}
