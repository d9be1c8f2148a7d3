// Taking links and categories out of a hierarchy that's already encoded.

part of encoding

pub fn Encoding.remove_parent(edit self, child: Category, parent: Category) -> Changes
    fails Refusal | NoLink {
  @check_known([child, parent])
  if not @parents(child).has(parent) { fail NoLink { child, parent } }

  @links.disconnect(child, parent)
  Changes { codes: @drop_lost_ancestors(child) }
}

pub fn Encoding.move(edit self, category: Category, parents: [Category]) -> Changes fails Refusal {
  @check_move(category, parents)
  (inherited, gained) = @split_parents(category, parents)
  if gained.is_empty() { return @move_up(category, inherited) }

  // The old ancestors go first, or they would clash with new ones that they'll never meet. So a
  // code may lose an ancestor and get it back, and only a copy can show whether it has changed.
  family = @find_heirs(category) + [category]
  former_codes = family.map(heir => copy @code(heir))
  _ = @move_up(category, inherited)
  linked = @add_parents(category, gained)
  Changes {
    codes: @changed_by_move(category, linked.codes, family, former_codes),
    tests: linked.tests,
  }
}

fn Encoding.check_move(self, category: Category, parents: [Category]) fails Refusal {
  @check_known([category])
  @check_known(parents)
  for parent in parents {
    if @is_a(parent, category) { fail :cycle(@path_up(parent, category)) }
  }
}

// Returns the parents that are already a category's ancestors, and then the others, once each.
fn Encoding.split_parents(
  self,
  category: Category,
  parents: [Category],
) -> (List<Category>, List<Category>) {
  var inherited = parents.filter(parent => @is_a(category, parent))
  var gained = parents.filter(parent => not @is_a(category, parent))
  links.sort_distinct(edit inherited)
  links.sort_distinct(edit gained)
  (inherited, gained)
}

// Replaces a category's parents by some of its ancestors.
fn Encoding.move_up(edit self, category: Category, ancestors: [Category]) -> Changes {
  @links.set_parents(category, ancestors)
  Changes { codes: @drop_lost_ancestors(category) }
}

// Makes several links as one addition, so that no category changes its field twice.
fn Encoding.add_parents(edit self, child: Category, parents: [Category]) -> Changes {
  start: ProofOnly<State> = proof_only(@state())
  var codes = List<Category>()
  for parent in parents { @link(child, parent, edit codes, start) }
  @make_room(start)
  @place_displaced(edit codes, start)
  @report(codes, start)
}

// Returns the codes in a moved family that differ from their copies, and those outside it that its
// new links changed.
fn Encoding.changed_by_move(
  self,
  top: Category,
  linked: [Category],
  family: [Category],
  former_codes: [List<u64>],
) -> List<Category> {
  var changed = linked.filter(other => not @is_a(other, top))
  for at, heir in family {
    if @code(heir) != former_codes[at] { changed.push(heir) }
  }

  links.sort_distinct(edit changed)
  changed
}

pub fn Encoding.remove(edit self, category: Category) -> Changes fails Refusal {
  @check_known([category])

  var heirs = @find_heirs(category)
  former = replace(edit @tests[category], unplaced)
  @codes.clear_all(@scratch.search.result(), former)
  @layout.release(former)

  @links.bypass(category)
  @codes.erase(category)
  @removed.push(category)
  @note_edit()

  links.sort_distinct(edit heirs)
  Changes { codes: heirs }
}

inline fn Encoding.note_edit(edit self) {
  @is_edited = true
  @scratch.search.forget()
}

// Brings the codes up to date once a category's parents have been replaced by some of its
// ancestors, and returns those that change.
fn Encoding.drop_lost_ancestors(edit self, category: Category) -> List<Category> {
  @note_edit()

  // If it has lost no ancestor, then nor have its descendants.
  if not @rewrite_code(category) { return [] }

  var changed: List<Category> = [category]
  heirs = @find_heirs(category)
  for heir in @fewest_bits_first(heirs) {
    if @rewrite_code(heir) { changed.push(heir) }
  }

  links.sort_distinct(edit changed)
  changed
}

// Returns a category's descendants, other than itself. The search's result has them all.
fn Encoding.find_heirs(edit self, category: Category) -> List<Category> {
  @scratch.search.find_descendants(@links, category)
  var heirs = @scratch.search.result().map(heir => Int(heir))
  heirs.retain(heir => heir != category)
  heirs
}

// A code has more bits than any of its parents' codes, so this puts parents before their children.
fn Encoding.fewest_bits_first(self, categories: [Category]) -> List<Category> {
  var counted = categories.map(category => (category, @codes.bit_count(category)))
  counted.sort_by_int(each => each.1)
  counted.map(each => each.0)
}

// Writes a code again from those of its parents, and returns whether that changed it.
fn Encoding.rewrite_code(edit self, category: Category) -> Bool {
  @scratch.former_code.clear()
  @scratch.former_code.extend(@codes.row(category))
  @codes.erase(category)
  write_code(edit @codes, @links, @tests, category)
  @codes.row(category) != @scratch.former_code
}
