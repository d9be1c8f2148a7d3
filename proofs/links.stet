// Why links that have an order have no cycle.

part of links

// Links that can be put in such an order have no cycle.
pub proof fn ordered_links_are_acyclic(parents: [List<Category>], order: [Id]) {
  require is_parents_first(parents, order)
  claim is_acyclic(parents)

  prove every at in 0..order.size { no_parent_descends(parents, order[at]) } by {
    prove every parent in 0..parents.size {
      if is_link(parents, order[at], parent) { not descends(parents, parent, order[at]) }
    } by {
      ancestors_come_first(parents, order, at, parent, order[at])
    }
  }
}

pub proof fn ancestors_come_first(
  parents: [List<Category>],
  order: [Id],
  count: Int,
  category: Int,
  ancestor: Int,
) {
  require is_parents_first(parents, order)
  claim if is_listed(order, count, category) and descends(parents, category, ancestor) {
    is_listed(order, count, ancestor)
  }

  paths.passes_upward(parents, each => is_listed(order, count, each), category, ancestor)
}

spec fn no_parent_descends(parents: [List<Category>], child: Int) -> Bool {
  every parent in 0..parents.size {
    if is_link(parents, child, parent) { not descends(parents, parent, child) }
  }
}
