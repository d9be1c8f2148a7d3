// Decides which categories share a field, when the whole hierarchy is known.
//
// A field for n categories takes about log2(n) bits, so a few crowded fields and many nearly empty
// ones are smaller than an even spread. Working up from the leaves gives that: all the leaves share
// the first field, all that are just above them can often share the second, and so on.

part proofs/packing

import ./bits { Test }
import ./codes { Codes }
import ./layout { Category, Id }
import ./leaves { LeafFinder, is_leaf }
import ./limits { outgrown }
import ./links { Links, are_known, is_listed, is_ordering, is_parents_first }
import ./paths { descends, is_link }

// Whether these can share a field, since no two of them have a common descendant.
pub spec fn is_group(parents: [List<Int>], members: [Id]) -> Bool {
  opaque

  claim if result {
    members.size > 0 and every member in members { member < parents.size }
  }

  members.size > 0 and every a in members {
    a < parents.size and every b in members {
      every heir in 0..parents.size {
        if descends(parents, heir, a) and descends(parents, heir, b) { a == b }
      }
    }
  }
}

pub spec fn is_grouped(groups: [List<Id>], category: Int) -> Bool {
  any members in groups {
    any member in members { member == category }
  }
}

// Splits the categories into groups, largest first, so that no two in a group have a common
// descendant.
pub simd fn groups(links: Links, parents_first: [Id]) -> List<List<Id>> {
  spec rows = links.rows()
  proved require is_parents_first(rows, parents_first)
  claim never panics except [outgrown]
  claim every members in result { is_group(rows, members) }
  claim every category in 0..rows.size { is_grouped(result, category) }

  if parents_first.is_empty() { return [] }

  order = lowest_first(links, parents_first)
  leaf_count = count_leaves(links, order)
  var found: List<List<Id>> = [order[..leaf_count]]
  proof leaves_are_group(rows, order[..leaf_count])

  // Two categories have a common descendant exactly when they have a common leaf, so only a leaf
  // has to remember which groups its ancestors are in. Each has a row, with a bit for each group.
  var finder = LeafFinder.new(links, order[..leaf_count])
  var groups_above = Codes.new(leaf_count, 1), taken: List<u64> = [0]
  for at in leaf_count..order.size {
    invariant every k in 0..order.size { finder.is_visited(order[k]) == (k < at) }
    invariant 1 <= found.size <= 64 * taken.size

    // This is the point of the loop.
    invariant every members in found { is_group(rows, members) }
    invariant every k in 0..at { is_grouped(found, order[k]) }
    invariant are_marked(groups_above, found, rows, order[..leaf_count])

    category = order[at]
    finder.visit(links, category)
    under = finder.leaves[category]
    group = first_free_group(groups_above, under, edit taken)

    prove group <= found.size
    proof joins_group(groups_above, found, rows, order, leaf_count, under, category, group)
    if group == found.size {
      found.push([])
      groups_above.widen(found.size.ceil_div(64))
      taken.grow_to(groups_above.stride, 0)
    }

    found[group].push(category)
    mark(edit groups_above, under, group)
  }

  found.sort_by(members => -members.size)
  found
}

// Returns those groups without some categories that need no value in a shared field.
pub fn groups_without(links: Links, parents_first: [Id], omitted: [Category]) -> List<List<Id>> {
  spec rows = links.rows()
  proved require is_parents_first(rows, parents_first) and are_known(omitted, rows.size)
  claim never panics except [outgrown]
  claim every members in result { is_group(rows, members) }
  claim every category in 0..rows.size { is_grouped(result, category) != omitted.has(category) }

  all = groups(links, parents_first)
  if omitted.is_empty() { return all }

  var is_omitted = List.filled(links.size(), false)
  for at, category in omitted {
    invariant every each in 0..rows.size { is_omitted[each] == omitted[..at].has(each) }

    is_omitted[category] = true
  }

  var found = List<List<Id>>()
  for at, members in all {
    invariant every kept in found { is_group(rows, kept) }
    invariant every category in 0..rows.size {
      is_grouped(found, category) == (is_grouped(all[..at], category) and not is_omitted[category])
    }

    remaining = members.filter(member => not is_omitted[member])
    if not remaining.is_empty() { found.push(remaining) }
  }

  found
}

// Whether a leaf is known to have an ancestor in a group.
spec fn is_marked(groups_above: Codes, leaf: Int, group: Size) -> Bool {
  has_bit(groups_above.stored(leaf, group / 64), group % 64)
}

// Each leaf is marked with the groups of all its ancestors so far, and with no group that's to
// come.
spec fn are_marked(
  groups_above: Codes,
  found: [List<Id>],
  parents: [List<Int>],
  all_leaves: [Id],
) -> Bool {
  every leaf in 0..all_leaves.size {
    every group: Size {
      if group >= found.size {
        not is_marked(groups_above, leaf, group)
      } else {
        group == 0 or every member in found[group] {
          if descends(parents, all_leaves[leaf], member) { is_marked(groups_above, leaf, group) }
        }
      }
    }
  }
}

// Returns the first group that none of these leaves has an ancestor in.
inline fn first_free_group(groups_above: Codes, under: [u32], edit taken: [u64]) -> Size {
  proved require taken.size == groups_above.stride > 0
  proved require every leaf in under { leaf < groups_above.count }
  claim never panics
  claim result > 0 and every leaf in under { not is_marked(groups_above, leaf, result) }
  claim every group in 1..result {
    any leaf in under { is_marked(groups_above, leaf, group) }
  }

  taken.fill(0)
  taken[0] = 1  // The first group is the leaves themselves.
  groups_above.add_to_union(under, edit taken)
  first_absent(taken)
}

inline fn mark(edit groups_above: Codes, under: [u32], group: Size) {
  proved require group < 64 * groups_above.stride
  proved require every leaf in under { leaf < groups_above.count }
  claim never panics
  claim has_marked(groups_above, old groups_above, under, group)

  bit = u64(1) << (group % 64)
  for at, leaf in under {
    invariant has_marked(groups_above, old groups_above, under[..at], group)

    proof set_bit_if(groups_above.stored(leaf, group / 64), group % 64, true)
    groups_above.set(leaf, Test { word: group / 64, mask: bit, value: bit })
  }
}

spec fn has_marked(after: Codes, before: Codes, under: [u32], group: Int) -> Bool {
  after.count == before.count and after.stride == before.stride and every leaf in 0..after.count {
    every other: Size {
      is_marked(after, leaf, other)
        == (is_marked(before, leaf, other)
          or (other == group and any each in under { each == leaf }))
    }
  }
}

// Whether every category comes after its children, and the leaves come before all others.
spec fn is_lowest_first(parents: [List<Int>], order: [Id]) -> Bool {
  is_ordering(order, parents.size) and every a in 0..order.size {
    every b in 0..order.size {
      if is_link(parents, order[a], order[b])
          or (is_leaf(parents, order[a]) and not is_leaf(parents, order[b])) {
        a < b
      }
    }
  }
}

// Orders the categories by the longest path from each one down to a leaf.
fn lowest_first(links: Links, parents_first: [Id]) -> List<Id> {
  spec rows = links.rows()
  proved require is_parents_first(rows, parents_first)
  claim never panics
  claim is_lowest_first(rows, result)

  heights = find_heights(links, parents_first)
  var order = copy parents_first
  order.sort_by_int(category => heights[category])
  order
}

fn find_heights(links: Links, parents_first: [Id]) -> List<u32> {
  spec rows = links.rows()
  proved require is_parents_first(rows, parents_first)
  claim never panics
  claim result.size == rows.size
  claim every child in 0..rows.size { is_below_parents(result, rows, child) }
  claim every category in 0..rows.size { (result[category] == 0) == is_leaf(rows, category) }

  var heights = List.filled(links.size(), u32(0))
  for at, child in reverse parents_first {
    invariant every k in at..rows.size { is_below_parents(heights, rows, parents_first[k]) }
    invariant every each in 0..rows.size {
      heights[each] <= rows.size - at and (heights[each] == 0 or not is_leaf(rows, each))
    }

    spec before = heights
    above = links.parents(child)
    prove every k in at..rows.size { not is_link(rows, child, parents_first[k]) }
    for done, parent in above {
      invariant heights.size == rows.size and heights[child] == before[child]
      invariant every each in 0..rows.size {
        heights[each]
          == if above[..done].has(each) {
            max(before[each], before[child] + 1)
          } else {
            before[each]
          }
      }

      heights[parent] = max(heights[parent], heights[child] + 1)
    }
  }

  heights
}

spec fn is_below_parents(heights: [u32], parents: [List<Int>], child: Int) -> Bool {
  heights.size == parents.size and every parent in 0..parents.size {
    if is_link(parents, child, parent) { heights[child] < heights[parent] }
  }
}

fn count_leaves(links: Links, order: [Id]) -> Size {
  spec rows = links.rows()
  proved require is_lowest_first(rows, order) and order.size > 0
  claim never panics
  claim 0 < result <= order.size
  claim every at in 0..order.size { is_leaf(rows, order[at]) == (at < result) }

  // The search has looked on both sides of its answer, and the order does the rest.
  count = order.partition_point(category => has_no_children(links, category))
  prove count == 0 or is_leaf(rows, order[count - 1])
  prove count == order.size or not is_leaf(rows, order[count])
  count
}

inline fn has_no_children(links: Links, category: Id) -> Bool {
  require category < links.size()
  claim never panics
  claim result == is_leaf(links.rows(), category)

  links.children(category).is_empty()
}

fn first_absent(words: [u64]) -> Size {
  proved require words.size < 1 << 30
  claim never panics
  claim result <= 64 * words.size and not has_bit(words.get(result / 64) else 0, result % 64)
  claim every bit in 0..result { has_bit(words[bit / 64], bit % 64) }

  for index, word in words {
    if word != u64.max_value() { return index * 64 + (~word).trailing_zeros() }
  }

  words.size * 64
}
