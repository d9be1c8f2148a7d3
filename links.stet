// The parent links, kept in both directions.

part proofs/links

import graph
import ./layout { Category, Id }
import ./limits { outgrown, position }
import ./lists { Lists }
import ./paths { descends, is_acyclic, is_link }
import ./refusals { Refusal }
import ./sorting

// Parents are stored as full numbers, since callers borrow them.
pub type Links { upward: Lists<Category>, downward: Lists<Id> }
  claim @upward.contents.size == @downward.contents.size <= Id.max_value()
  claim are_mirrored(@upward.contents, @downward.contents)

// The two directions have the same links, once each.
spec fn are_mirrored(parents: [List<Category>], children: [List<Id>]) -> Bool {
  opaque
  parents.size == children.size and every a in 0..parents.size {
    parents[a].all_distinct(parent => parent)
      and children[a].all_distinct(child => child)
      and (every parent in parents[a] { 0 <= parent < parents.size })
      and (every child in children[a] { child < parents.size })
      and every b in 0..parents.size {
        parents[b].has(a) == any child in children[a] { child == b }
      }
  }
}

// Each category's parents.
pub spec fn Links.rows(self) -> [List<Category>] { @upward.contents }

pub fn Links.new() -> Links {
  claim result.rows().size == 0

  Links { upward: Lists.new(), downward: Lists.new() }
}

// Takes each category's parents. It doesn't look for cycles, which `parents_first` does.
pub fn Links.of(parents: [List<Category>]) -> Links fails Refusal {
  claim never panics except [outgrown]
  claim fails == any row in parents { not are_known(row, parents.size) }
  claim if fails refusal {
    refusal is :unknown(named)
      and not 0 <= named < parents.size
      and any row in parents { row.has(named) }
  }

  claim if succeeds {
    result.rows().size == parents.size and paths.has_same_links(result.rows(), parents)
  }

  var parent_counts = List.filled(position(parents.size), u32(0)), child_counts = copy parent_counts
  for child, row in parents {
    invariant every earlier in 0..child { are_known(parents[earlier], parents.size) }

    check_known(row, parents.size)
    parent_counts[child] = position(row.size)
    for parent in row {
      child_counts[parent] = position(Int(child_counts[parent]) + 1)
    }
  }

  var links = Links {
    upward: Lists.with_room(parent_counts, 0),
    downward: Lists.with_room(child_counts, Id(0)),
  }

  var distinct = List<Category>()
  for child, row in parents {
    invariant every a in 0..parents.size {
      every b in 0..parents.size {
        is_link(links.rows(), a, b) == (a < child and is_link(parents, a, b))
      }
    }

    sorting.copy_distinct(row, edit distinct)
    for at, parent in distinct {
      invariant every a in 0..parents.size {
        every b in 0..parents.size {
          is_link(links.rows(), a, b)
            == if a == child { distinct[..at].has(b) } else { a < child and is_link(parents, a, b) }
        }
      }

      links.connect(child, parent)
    }
  }

  links
}

pub inline fn Links.size(self) -> Size {
  claim result == @rows().size <= Id.max_value()

  @upward.count()
}

pub inline fn Links.parents(self, category: Category) -> [Category] {
  proved require 0 <= category < @rows().size
  claim never panics
  claim result == @rows()[category] and result.all_distinct(parent => parent)
  claim every parent in result { is_link(@rows(), category, parent) }

  @upward.get(category)
}

pub inline fn Links.children(self, category: Category) -> [Id] {
  proved require 0 <= category < @rows().size
  claim never panics
  claim result.all_distinct(child => child)
  claim every child in result { is_link(@rows(), child, category) }
  claim every other in 0..@rows().size {
    if is_link(@rows(), other, category) {
      any child in result { child == other }
    }
  }

  @downward.get(category)
}

pub inline fn Links.prefetch_children(self, category: Category) { @downward.prefetch(category) }

pub spec fn are_known(categories: [Category], count: Int) -> Bool {
  every category in categories { 0 <= category < count }
}

fn check_known(categories: [Category], count: Size) fails Refusal {
  claim succeeds == are_known(categories, count)
  claim if fails refusal {
    refusal is :unknown(category) and categories.has(category) and not 0 <= category < count
  }

  for category in categories {
    if not 0 <= category < count { fail :unknown(category) }
  }
}

// Adds a category with no links.
pub fn Links.push(edit self) {
  claim never panics except [outgrown]
  claim @rows().size == (old self).rows().size + 1
  claim paths.has_same_links(@rows(), (old self).rows())

  _ = position(@size() + 1)
  @upward.add_lists(1)
  @downward.add_lists(1)
}

pub fn Links.connect(edit self, child: Category, parent: Category) {
  proved require 0 <= child < @rows().size and 0 <= parent < @rows().size
  proved require not is_link(@rows(), child, parent)
  claim never panics except [outgrown]
  claim paths.adds_link(@rows(), (old self).rows(), child, parent)

  @upward.push(child, parent)
  @downward.push(parent, Id(child))
}

pub fn Links.disconnect(edit self, child: Category, parent: Category) {
  proved require is_link(@rows(), child, parent)
  claim never panics
  claim paths.removes_link(@rows(), (old self).rows(), child, parent)

  // Searching from the end passes just the items that have to move up.
  up = @parents(child).find_last_where(each => each == parent) else panic("they're linked")
  down = @children(parent).find_last_where(each => each == child) else panic("they're linked")
  @upward.remove(child, up)
  @downward.remove(parent, down)
}

// Replaces all of a category's parents.
pub fn Links.set_parents(edit self, child: Category, parents: [Category]) {
  spec rows = (old self).rows()
  proved require 0 <= child < rows.size
    and are_known(parents, rows.size)
    and sorting.is_ascending(parents)
  claim never panics except [outgrown]
  claim paths.sets_parents(@rows(), rows, child, parents)

  former = copy @parents(child)
  for at, parent in reverse former {
    invariant paths.sets_parents(@rows(), rows, child, former[..at])

    @disconnect(child, parent)
  }

  for at, parent in parents {
    invariant paths.sets_parents(@rows(), rows, child, parents[..at])

    @connect(child, parent)
  }
}

// Gives a category's parents to each of its children, and leaves it with no links.
pub fn Links.bypass(edit self, category: Category) {
  spec rows = (old self).rows()
  proved require 0 <= category < rows.size and not is_link(rows, category, category)
  claim never panics except [outgrown]
  claim paths.bypasses(@rows(), rows, category)

  (parents, children) = (copy @parents(category), copy @children(category))
  @set_parents(category, [])

  // The last child is the cheapest to take out of its list.
  for at, child in reverse children {
    invariant @rows().size == rows.size and every a in 0..rows.size {
      every b in 0..rows.size {
        is_link(@rows(), a, b)
          == if is_link(rows, a, category) and not is_listed(children, at, a) {
            b != category and (is_link(rows, a, b) or is_link(rows, category, b))
          } else {
            a != category and is_link(rows, a, b)
          }
      }
    }

    @disconnect(child, category)
    @connect_missing(child, parents)
  }
}

fn Links.connect_missing(edit self, child: Category, parents: [Category]) {
  spec rows = (old self).rows()
  proved require 0 <= child < rows.size and are_known(parents, rows.size)
  claim never panics except [outgrown]
  claim paths.adds_parents(@rows(), rows, child, parents)

  for parent in parents {
    if not @parents(child).has(parent) { @connect(child, parent) }
  }
}

// Whether `order` has each of `count` categories once.
pub spec fn is_ordering(order: [Id], count: Int) -> Bool {
  order.size == count
    and order.all_distinct(category => category)
    and (every category in order { category < count })
    and every category in 0..count {
      any listed in order { listed == category }
    }
}

pub spec fn is_parents_first(parents: [List<Category>], order: [Id]) -> Bool {
  is_ordering(order, parents.size) and every child in 0..order.size {
    every parent in 0..order.size {
      if is_link(parents, order[child], order[parent]) { parent < child }
    }
  }
}

// Returns all the categories, with each one after its parents.
pub fn Links.parents_first(self) -> List<Id> fails Refusal {
  claim never panics except [
    named_cycle,
    graph.Graph.add,
    graph.Graph.end_node,
    graph.Graph.checked,
  ]
  claim if succeeds { is_parents_first(@rows(), result) }
  claim if fails refusal { refusal is :cycle(cycle) and paths.is_cycle(@rows(), cycle) }

  upward = @upward_graph()
  order = upward.reverse_toposort() catch found { fail :cycle(named_cycle(self, found)) }

  proof pigeonhole(range_list(0, order.size), category => category, order.map(node => Int(node)))
  order
}

fn Links.upward_graph(self) -> graph.Graph {
  claim result.node_count == @rows().size
  claim has_edges(result, @rows())

  var upward = graph.Graph.new()
  for child in 0..@size() {
    upward.add_all(@parents(child))
    upward.end_node()
  }

  upward
}

spec fn has_edges(upward: graph.Graph, parents: [List<Category>]) -> Bool {
  every child in 0..upward.node_count {
    every parent in 0..parents.size {
      if is_link(parents, child, parent) {
        parent <= u32.max_value() and upward.has_edge(child, u32(parent))
      }
    }
  }
}

// The library doesn't prove that its cycle is real, so that's checked here.
pub fn named_cycle(links: Links, found: graph.Cycle) -> List<Category> {
  claim paths.is_cycle(links.rows(), result)

  cycle = found.nodes.map(node => Int(node))
  if not links.is_cycle(cycle) { panic("the graph library names a real cycle") }
  cycle
}

fn Links.is_cycle(self, cycle: [Category]) -> Bool {
  claim if result { paths.is_cycle(@rows(), cycle) }

  var child = cycle.last() else return false
  for at, parent in cycle {
    invariant child == cycle[if at == 0 { cycle.size - 1 } else { at - 1 }]
    invariant at == 0 or is_link(@rows(), cycle[cycle.size - 1], cycle[0])
    invariant every k in 1..at { is_link(@rows(), cycle[k - 1], cycle[k]) }

    if not (0 <= child < @size() and @parents(child).has(parent)) { return false }
    child = parent
  }

  true
}

// Whether a category is among the first `count` in `order`.
pub spec fn is_listed(order: [Id], count: Int, category: Int) -> Bool {
  any at in 0..order.size { at < count and order[at] == category }
}
