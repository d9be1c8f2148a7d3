// Finds the leaves under each category, from those under its children.
import ./layout { Id, is_among }
import ./links { Links }
import ./paths { descends, is_link }

pub spec fn is_leaf(parents: [List<Int>], category: Int) -> Bool {
  opaque
  every child in 0..parents.size { not is_link(parents, child, category) }
}

// It numbers the leaves from 0, in the order of `all_leaves`.
pub type LeafFinder {
  pub readonly leaves: List<List<u32>>,
  number_of_leaf: List<u32>,
  last_found_under: List<Id>,
  unvisited_parents: List<u32>,
  found: List<u32>,
  pub readonly all_leaves: ProofOnly<List<Id>>,
  visited: ProofOnly<List<Id>>,
}

// The leaves count as visited from the start.
pub spec fn LeafFinder.is_visited(self, category: Int) -> Bool { is_among(@visited, category) }

// Whether these numbers include that of every leaf under `top`.
pub spec fn covers(numbers: [u32], parents: [List<Int>], all_leaves: [Id], top: Int) -> Bool {
  (every number in numbers { number < all_leaves.size }) and every leaf in 0..all_leaves.size {
    if descends(parents, all_leaves[leaf], top) {
      any number in numbers { number == leaf }
    }
  }
}

spec fn count_unvisited(categories: [Int], visited: [Id]) -> Int {
  opaque

  claim result >= 0

  categories.count(category => not is_among(visited, category))
}

// A visited category's leaves are known until all of its parents have been visited.
pub spec fn LeafFinder.is_sound(self, parents: [List<Int>]) -> Bool {
  opaque
  @has_sizes(parents.size)
    and (every leaf in @all_leaves { @is_visited(leaf) })
    and (every category in @last_found_under { @is_visited(category) })
    and every category in 0..parents.size {
      @unvisited_parents[category] == count_unvisited(parents[category], @visited)
        and @remembers(parents, category)
    }
}

spec fn LeafFinder.has_sizes(self, count: Int) -> Bool {
  @leaves.size == @number_of_leaf.size == @unvisited_parents.size == count
    and @last_found_under.size == @all_leaves.size == @found.size - 1
    and every number in @number_of_leaf { number < @all_leaves.size }
}

spec fn LeafFinder.remembers(self, parents: [List<Int>], category: Int) -> Bool {
  require 0 <= category < min(@leaves.size, min(@number_of_leaf.size, @unvisited_parents.size))

  if @is_visited(category) and @unvisited_parents[category] > 0 {
    is_list_of(@leaves[category], @number_of_leaf[category], parents, @all_leaves, category)
  } else {
    true
  }
}

// A leaf has no list, and stands for itself.
spec fn is_list_of(
  list: [u32],
  own: u32,
  parents: [List<Int>],
  all_leaves: [Id],
  top: Int,
) -> Bool {
  opaque
  covers(if list.size == 0 { [own] } else { list }, parents, all_leaves, top)
}

pub fn LeafFinder.new(links: Links, all_leaves: [Id]) -> LeafFinder {
  spec rows = links.rows()
  proved require 0 < all_leaves.size <= rows.size and all_leaves.all_distinct(leaf => leaf)
  proved require every leaf in all_leaves { leaf < rows.size and is_leaf(rows, leaf) }
  claim never panics
  claim result.is_sound(rows) and result.all_leaves == all_leaves
  claim every category in 0..rows.size {
    result.is_visited(category) == any leaf in all_leaves { leaf == category }
  }

  var number_of_leaf = List.filled(links.size(), u32(0))
  for number, leaf in all_leaves {
    invariant every each in number_of_leaf { each < all_leaves.size }
    invariant every k in 0..number { number_of_leaf[all_leaves[k]] == k }

    number_of_leaf[leaf] = u32(number)
  }

  prove every k in 0..all_leaves.size {
    is_list_of([], u32(k), rows, all_leaves, all_leaves[k])
  } by {
    prove every heir in 0..rows.size {
      if descends(rows, heir, all_leaves[k]) { heir == all_leaves[k] }
    } by {
      paths.by_last_link(rows, heir, all_leaves[k])
    }
  }

  LeafFinder {
    leaves: List.filled(links.size(), List<u32>()),
    number_of_leaf,
    last_found_under: all_leaves,
    unvisited_parents: count_parents(links, proof_only(all_leaves)),
    found: List.filled(all_leaves.size + 1, u32(0)),
    all_leaves: proof_only(all_leaves),
    visited: proof_only(all_leaves),
  }
}

fn count_parents(links: Links, all_leaves: ProofOnly<List<Id>>) -> List<u32> {
  spec rows = links.rows()
  proved require every leaf in all_leaves { is_leaf(rows, leaf) }
  claim never panics
  claim result.size == rows.size
  claim every each in 0..rows.size { result[each] == count_unvisited(rows[each], all_leaves) }

  var counts = List.filled(links.size(), u32(0))
  for category in 0..links.size() {
    above = links.parents(category)
    prove every parent in above { not is_among(all_leaves, parent) }
    counts[category] = u32(above.size)
  }

  counts
}

// Fills in `leaves[category]`. Its children must have been visited first.
pub fn LeafFinder.visit(edit self, links: Links, category: Id) {
  spec rows = links.rows()
  proved require @is_sound(rows) and category < rows.size and not @is_visited(category)
  proved require every child in 0..rows.size {
    if is_link(rows, child, category) { @is_visited(child) }
  }

  claim never panics
  claim @is_sound(rows) and @all_leaves == old @all_leaves
  claim every other in 0..rows.size {
    @is_visited(other) == ((old self).is_visited(other) or other == category)
  }

  claim category < @leaves.size and covers(@leaves[category], rows, @all_leaves, category)

  prove every each in 0..rows.size {
    count_unvisited(rows[each], @visited + [category])
      == count_unvisited(rows[each], @visited) - Int(is_link(rows, each, category))
  }

  var count = 0
  children = links.children(category)
  for done, child in children {
    invariant @has_sizes(rows.size)
    invariant every each in @last_found_under { each == category or @is_visited(each) }
    invariant every each in 0..rows.size {
      @unvisited_parents[each]
          == (old @unvisited_parents)[each] - Int(is_among(children[..done], each))
        and (@unvisited_parents[each] == 0 or @leaves[each] == (old @leaves)[each])
    }

    invariant every at in 0..done {
      every leaf in 0..@all_leaves.size {
        if descends(rows, @all_leaves[leaf], children[at]) { @last_found_under[leaf] == category }
      }
    }

    prove not is_among(children[..done], child) and @unvisited_parents[child] > 0
    prove is_list_of(@leaves[child], @number_of_leaf[child], rows, @all_leaves, child)
    own = [@number_of_leaf[child]]
    under = if @leaves[child].is_empty() { own[..] } else { @leaves[child][..] }
    count = gather(under, category, count, edit @found, edit @last_found_under)

    // In a deep hierarchy, keeping every list would take far more memory than the codes do.
    @unvisited_parents[child] -= 1
    if @unvisited_parents[child] == 0 { @leaves[child] = [] }
  }

  prove every leaf in 0..@all_leaves.size {
    if descends(rows, @all_leaves[leaf], category) { @last_found_under[leaf] == category }
  } by {
    paths.by_last_link(rows, @all_leaves[leaf], category)
  }

  @leaves[category] = @found[..count]
  @visited = proof_only(@visited + [category])
  prove covers(@leaves[category], rows, @all_leaves, category)
}

// Adds the leaves that haven't been found under `top` yet to `found[..start]`, and returns the
// count.
inline fn gather(
  under: [u32],
  top: Id,
  start: Int,
  edit found: [u32],
  edit last_found_under: [Id],
) -> Int {
  proved require are_gathered(found, start, last_found_under, top)
  proved require every leaf in under { leaf < last_found_under.size }
  claim never panics
  claim are_gathered(found, result, last_found_under, top)
  claim every leaf in 0..last_found_under.size {
    last_found_under[leaf] == if is_among(under, leaf) { top } else { (old last_found_under)[leaf] }
  }

  var count = start
  for leaf in under {
    invariant are_gathered(found, count, last_found_under, top)

    found[count] = leaf
    count += Int(replace(edit last_found_under[leaf], top) != top)
  }

  count
}

// Whether `found[..count]` has the leaves that were last found under `top`.
spec fn are_gathered(found: [u32], count: Int, last_found_under: [Id], top: Id) -> Bool {
  count == last_found_under.count(each => each == top)
    and 0 <= count <= last_found_under.size
    and found.size == last_found_under.size + 1
    and (every at in 0..count { found[at] < last_found_under.size })
    and every leaf in 0..last_found_under.size {
      if last_found_under[leaf] == top {
        any at in 0..count { found[at] == leaf }
      }
    }
}
