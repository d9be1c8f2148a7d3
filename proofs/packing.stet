// Why a category may join the group that it does.

part of packing

proof fn leaves_are_group(parents: [List<Int>], all_leaves: [Id]) {
  require all_leaves.size > 0,
    every leaf in all_leaves { leaf < parents.size and is_leaf(parents, leaf) }
  claim is_group(parents, all_leaves)

  prove every leaf in all_leaves {
    every heir in 0..parents.size {
      if descends(parents, heir, leaf) { heir == leaf }
    }
  } by {
    paths.by_last_link(parents, heir, leaf)
  }
}

proof fn has_leaf_below(parents: [List<Int>], order: [Id], at: Int) {
  require is_lowest_first(parents, order), 0 <= at < order.size
  decreases at
  claim any k in 0..order.size {
    is_leaf(parents, order[k]) and descends(parents, order[k], order[at])
  }

  if range_list(0, at).first_where(k => is_link(parents, order[k], order[at])) is some(child) {
    has_leaf_below(parents, order, child)
    paths.links_descend(parents)
    paths.is_transitive(parents)
  } else {
    prove is_leaf(parents, order[at]) and descends(parents, order[at], order[at])
  }
}

// A category may join a group in which none of its leaves has an ancestor.
proof fn joins_group(
  groups_above: Codes,
  found: [List<Id>],
  parents: [List<Int>],
  order: [Id],
  leaf_count: Int,
  under: [u32],
  category: Id,
  group: Size,
) {
  require is_lowest_first(parents, order), 0 <= leaf_count <= order.size, category < parents.size
  require every at in 0..order.size { is_leaf(parents, order[at]) == (at < leaf_count) }
  require are_marked(groups_above, found, parents, order[..leaf_count])
  require leaves.covers(under, parents, order[..leaf_count], category)
  require group > 0, every leaf in under { not is_marked(groups_above, leaf, group) }
  require every members in found { is_group(parents, members) }
  claim is_group(parents, (found.get(group) else []) + [category])

  members = found.get(group) else []
  prove every member in members {
    every at in 0..order.size {
      not (descends(parents, order[at], member) and descends(parents, order[at], category))
    }
  } by {
    has_leaf_below(parents, order, at)
    paths.is_transitive(parents)
  }
}
