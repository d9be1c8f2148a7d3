// Taking links and categories out of a hierarchy that's already encoded.

part of encoding

pub fn Encoding.remove_parent(edit self, child: Category, parent: Category) -> Changes
    fails Refusal | NoLink {
  links.check_known([child, parent], @size())
  if not @parents(child).has(parent) { fail NoLink { child, parent } }

  @links.disconnect(child, parent)
  Changes { codes: @drop_lost_ancestors(child) }
}

// Brings the codes up to date once a category's parents have been replaced by some of its
// ancestors, and returns those that change.
fn Encoding.drop_lost_ancestors(edit self, category: Category) -> List<Category> {
  @scratch.search.forget()

  // If it has lost no ancestor, then nor have its descendants.
  if not @rewrite_code(category) { return [] }

  var changed: List<Category> = [category]
  heirs = @find_heirs(category)
  for heir in @fewest_bits_first(heirs) {
    if @rewrite_code(heir) { changed.push(heir) }
  }

  links.sort_distinct(edit changed)
  changed
}

// Returns a category's descendants, other than itself.
fn Encoding.find_heirs(edit self, category: Category) -> List<Category> {
  @scratch.search.find_descendants(@links, category)
  var heirs = @scratch.search.result().map(heir => Int(heir))
  heirs.retain(heir => heir != category)
  heirs
}

// A code has more bits than any of its parents' codes, so this puts parents before their children.
fn Encoding.fewest_bits_first(self, categories: [Category]) -> List<Category> {
  var counted = categories.map(category => (category, @codes.bit_count(category)))
  counted.sort_by_int(each => each.1)
  counted.map(each => each.0)
}

// Writes a code again from those of its parents, and returns whether that changed it.
fn Encoding.rewrite_code(edit self, category: Category) -> Bool {
  @scratch.former_code.clear()
  @scratch.former_code.extend(@codes.row(category))
  @codes.erase(category)
  write_code(edit @codes, @links, @tests, category)
  @codes.row(category) != @scratch.former_code
}
