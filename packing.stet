// Decides which categories share a field, when the whole hierarchy is known.
//
// A field for n categories takes about log2(n) bits, so a few crowded fields and many nearly empty
// ones are smaller than an even spread. Working up from the leaves gives that: all the leaves share
// the first field, all that are just above them can often share the second, and so on.
import ./bits { Test }
import ./codes { Codes }
import ./layout { Id }
import ./links { Links }

// Splits the categories into groups, largest first, so that no two in a group have a common
// descendant.
pub simd fn groups(links: Links, parents_first: [Id]) -> List<List<Id>> {
  if parents_first.is_empty() { return [] }

  order = lowest_first(links, parents_first)
  leaf_count = order.partition_point(category => links.children(category).is_empty())
  var found: List<List<Id>> = [order[..leaf_count]]

  // Two categories have a common descendant exactly when they have a common leaf, so only a leaf
  // has to remember which groups its ancestors are in. Each has a row, with a bit for each group.
  var finder = LeafFinder.new(links, order[..leaf_count])
  var groups_above = Codes.new(leaf_count, 1), taken: List<u64> = [0]
  for category in order[leaf_count..] {
    finder.visit(links, category)
    leaves = finder.leaves[category]
    taken.fill(0)
    taken[0] = 1  // The first group is the leaves themselves.
    groups_above.add_to_union(leaves, edit taken)

    group = first_absent(taken)
    if group == found.size {
      found.push([])
      groups_above.widen(found.size.ceil_div(64))
      taken.grow_to(groups_above.stride, 0)
    }

    found[group].push(category)
    bit = u64(1) << (group % 64)
    for leaf in leaves {
      groups_above.set(leaf, Test { word: group / 64, mask: bit, value: bit })
    }
  }

  found.sort_by(members => -members.size)
  found
}

// Orders the categories by the longest path from each one down to a leaf.
fn lowest_first(links: Links, parents_first: [Id]) -> List<Id> {
  var heights = List.filled(links.size(), u32(0))
  for child in reverse parents_first {
    for parent in links.parents(child) {
      heights[parent] = max(heights[parent], heights[child] + 1)
    }
  }

  var order = copy parents_first
  order.sort_by_int(category => heights[category])
  order
}

fn first_absent(words: [u64]) -> Size {
  for index, word in words {
    if word != u64.max_value() { return index * 64 + (~word).trailing_zeros() }
  }

  words.size * 64
}

// Finds the leaves under each category, from those under its children. It numbers them from 0.
type LeafFinder {
  leaves: List<List<u32>>,
  number_of_leaf: List<u32>,
  last_found_under: List<Id>,
  unvisited_parents: List<u32>,
  found: List<u32>,
}

fn LeafFinder.new(links: Links, all_leaves: [Id]) -> LeafFinder {
  var number_of_leaf = List.filled(links.size(), u32(0))
  for number, leaf in all_leaves { number_of_leaf[leaf] = u32(number) }
  LeafFinder {
    leaves: List.filled(links.size(), List<u32>()),
    number_of_leaf,
    last_found_under: all_leaves,
    unvisited_parents: List.filled_by(links.size(), category => u32(links.parents(category).size)),
    found: List.filled(all_leaves.size + 1, u32(0)),
  }
}

// Fills in `leaves[category]`. It has to have children, and those that aren't leaves must have
// been visited first.
fn LeafFinder.visit(edit self, links: Links, category: Id) {
  var count = 0
  for child in links.children(category) {
    own = [@number_of_leaf[child]]
    for leaf in if @leaves[child].is_empty() { own[..] } else { @leaves[child][..] } {
      @found[count] = leaf
      count += Int(replace(edit @last_found_under[leaf], category) != category)
    }

    // In a deep hierarchy, keeping every list would take far more memory than the codes do.
    @unvisited_parents[child] -= 1
    if @unvisited_parents[child] == 0 { @leaves[child] = [] }
  }

  @leaves[category] = @found[..count]
}
