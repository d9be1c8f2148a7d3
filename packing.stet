// Decides which categories share a field, when the whole hierarchy is known.
//
// A field for n categories takes about log2(n) bits, so a few crowded fields and many nearly empty
// ones are smaller than an even spread. Working up from the leaves gives that: all the leaves share
// the first field, all that are just above them can often share the second, and so on.
import bitset { BitSet }
import ./layout { Category }
import ./links { Links }

// Splits the categories into groups, largest first, so that no two in a group have a common
// descendant.
pub fn groups(links: Links, parents_first: [Category]) -> List<List<Category>> {
  var found = List<List<Category>>(), finder = LeafFinder.new(links)

  // Two categories have a common descendant exactly when they have a common leaf, so only a leaf
  // has to remember which groups its ancestors are in.
  var groups_above = List.filled(links.size(), BitSet.new()), taken = BitSet.new()
  for category in lowest_first(links, parents_first) {
    finder.visit(links, category)
    taken.clear()
    for leaf in finder.leaves[category] { taken.add_all(groups_above[leaf]) }

    group = first_absent(taken)
    if group == found.size { found.push([]) }
    found[group].push(category)
    for leaf in finder.leaves[category] { groups_above[leaf].add(group) }
  }

  found.sort_by(members => -members.size)
  found
}

// Orders the categories by the longest path from each one down to a leaf.
fn lowest_first(links: Links, parents_first: [Category]) -> List<Category> {
  var heights = List.filled(links.size(), 0)
  for child in reverse parents_first {
    for parent in links.parents(child) {
      heights[parent] = max(heights[parent], heights[child] + 1)
    }
  }

  var order = copy parents_first
  order.sort_by_int(category => heights[category])
  order
}

fn first_absent(numbers: BitSet) -> Size {
  words = numbers.key()
  for index, word in words {
    if word != u64.max_value() { return index * 64 + (~word).trailing_zeros() }
  }

  words.size * 64
}

// Finds the leaves under each category, from those under its children.
type LeafFinder {
  leaves: List<List<Category>>,
  last_found_under: List<Category?>,
  unvisited_parents: List<Int>,
}

fn LeafFinder.new(links: Links) -> LeafFinder {
  LeafFinder {
    leaves: List.filled(links.size(), List<Category>()),
    last_found_under: List.filled_by(links.size(), _ => none),
    unvisited_parents: List.filled_by(links.size(), category => Int(links.parents(category).size)),
  }
}

// Fills in `leaves[category]`. Its children must have been visited first.
fn LeafFinder.visit(edit self, links: Links, category: Category) {
  var found = List<Category>()
  if links.children(category).is_empty() { found.push(category) }
  for child in links.children(category) {
    for leaf in @leaves[child] {
      if @last_found_under[leaf] != category { found.push(leaf) }
      @last_found_under[leaf] = category
    }

    // In a deep hierarchy, keeping every list would take far more memory than the codes do.
    @unvisited_parents[child] -= 1
    if @unvisited_parents[child] == 0 { @leaves[child] = [] }
  }

  @leaves[category] = found
}
