// The parent links, kept in both directions.
import graph
import sorted/numbers
import ./layout { Category, Id }
import ./lists { Lists }

// Why a hierarchy or an addition was refused. In a cycle, each category would be a child of the
// next, and the last a child of the first.
pub type Refusal = unknown(Category) | cycle(List<Category>)

pub Refusal is Shown {
  fn text(self) -> Text {
    match self {
      :unknown(category) => "there is no category {category}"
      :cycle(categories) => "the categories {categories} would form a cycle"
    }
  }
}

// Parents are stored as full numbers, since callers borrow them.
pub type Links { upward: Lists<Category>, downward: Lists<Id> }

pub fn Links.new() -> Links { Links { upward: Lists.new(), downward: Lists.new() } }

// Takes each category's parents. It doesn't look for cycles, which `parents_first` does.
pub fn Links.of(parents: [List<Category>]) -> Links fails Refusal {
  var parent_counts = List.filled(parents.size, u32(0)), child_counts = copy parent_counts
  var distinct = List<Category>(), all = List<Category>()
  for child, row in parents {
    check_known(row, parents.size)
    copy_distinct(row, edit distinct)
    parent_counts[child] = u32(distinct.size)
    for parent in distinct {
      child_counts[parent] += 1
      all.push(parent)
    }
  }

  var links = Links {
    upward: Lists.with_room(parent_counts, 0),
    downward: Lists.with_room(child_counts, Id(0)),
  }

  var start = 0
  for child, count in parent_counts {
    for parent in all[start..start + count] { links.connect(child, parent) }
    start += count
  }

  links
}

pub inline fn Links.size(self) -> Size { @upward.count() }

pub inline fn Links.parents(self, category: Category) -> [Category] { @upward.get(category) }

pub inline fn Links.children(self, category: Category) -> [Id] { @downward.get(category) }

pub inline fn Links.prefetch_children(self, category: Category) { @downward.prefetch(category) }

pub fn check_known(categories: [Category], count: Size) fails Refusal {
  for category in categories {
    if not 0 <= category < count { fail :unknown(category) }
  }
}

// Adds a category with no links.
pub fn Links.push(edit self) {
  @upward.add_lists(1)
  @downward.add_lists(1)
}

// The two mustn't be linked already.
pub fn Links.connect(edit self, child: Category, parent: Category) {
  @upward.push(child, parent)
  @downward.push(parent, Id(child))
}

// Returns all the categories, with each one after its parents.
pub fn Links.parents_first(self) -> List<Id> fails Refusal {
  upward = graph.Graph.filled_by(@size(), (edit edges, child) => edges.add_all(@parents(child)))
  upward.reverse_toposort() catch cycle { fail :cycle(cycle.nodes.map(node => Int(node))) }
}

// Replaces `distinct` with these categories, in ascending order and once each.
pub fn copy_distinct(categories: [Category], edit distinct: List<Category>) {
  distinct.clear()
  distinct.extend(categories)
  sort_distinct(edit distinct)
}

pub fn sort_distinct(edit categories: List<Category>) {
  if categories.size < 2 { return }

  numbers.sort_ints(edit categories)
  categories.dedup()
}
