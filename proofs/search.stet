// Why a search finds a whole family, and what it remembers stays true.

part of search

// New links only make families larger, so what's remembered stays true.
pub proof fn Search.suits_more_links(self, after: [List<Category>], before: [List<Category>]) {
  require @suits(before), paths.extends(after, before)
  claim @suits(after)

  prove every top in 0..before.size { family_size(before, top) <= family_size(after, top) } by {
    paths.families_only_grow(after, before, top)
  }
}

proof fn family_has_children(parents: [List<Category>], top: Int, parent: Id, children: [Id]) {
  require is_acyclic(parents), descends(parents, parent, top), children.all_distinct(child => child)
  require every child in children {
    is_link(parents, child, parent) and descends(parents, child, top)
  }

  claim children.size + 1 <= family_size(parents, top)

  paths.part_of_family(parents, top, children + [parent])
}

proof fn Walk.has_whole_family(self, parents: [List<Category>], top: Category) {
  require @is_under(parents, top), @next == @count
  claim is_family(@found[..@count], parents, top) and family_size(parents, top) <= @count

  prove every other in 0..parents.size {
    if descends(parents, other, top) { @is_found[other] }
  } by {
    paths.passes_upward(parents, each => not (@is_found.get(each) else false), other, top)
  }

  paths.all_of_family(parents, top, @found[..@count])
}
