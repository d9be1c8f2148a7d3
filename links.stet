// The parent links, kept in both directions.
import graph
import ./layout { Category }

// Why a hierarchy or an addition was refused. In a cycle, each category would be a child of the
// next, and the last a child of the first.
pub type Refusal = unknown(Category) | cycle(List<Category>)

pub Refusal is Shown {
  fn text(self) -> Text {
    match self {
      :unknown(category) => "there is no category {category}"
      :cycle(categories) => "the categories {categories} would form a cycle"
    }
  }
}

pub type Links {
  pub readonly parents: List<List<Category>>,
  pub readonly children: List<List<Category>>,
}

pub fn Links.new() -> Links { Links { parents: [], children: [] } }

// Takes each category's parents. It doesn't look for cycles, which `parents_first` does.
pub fn Links.of(parents: [List<Category>]) -> Links fails Refusal {
  var links = Links {
    parents: List.filled(parents.size, List<Category>()),
    children: List.filled(parents.size, List<Category>()),
  }

  for child, row in parents {
    check_known(row, parents.size)
    for parent in without_repeats(row) { links.connect(child, parent) }
  }

  links
}

pub fn Links.size(self) -> Size { @parents.size }

pub fn check_known(categories: [Category], count: Size) fails Refusal {
  for category in categories {
    if not 0 <= category < count { fail :unknown(category) }
  }
}

// Adds a category with no links.
pub fn Links.push(edit self) {
  @parents.push([])
  @children.push([])
}

// The two mustn't be linked already.
pub fn Links.connect(edit self, child: Category, parent: Category) {
  @parents[child].push(parent)
  @children[parent].push(child)
}

// Returns all the categories, with each one after its parents.
pub fn Links.parents_first(self) -> List<Category> fails Refusal {
  order = graph.Graph.of_lists(@parents).reverse_toposort() catch cycle {
    fail :cycle(cycle.nodes.map(node => Int(node)))
  }

  order.map(node => Int(node))
}

// Returns a category and all that descend from it, once each, or the first `limit` of them.
pub fn Links.descendants(self, top: Category, limit: Int = Int.max_value()) -> List<Category> {
  var found: List<Category> = [top], seen = Set<Category>(), next = 0
  while next < found.size {
    for child in @children[found[next]] {
      if found.size >= limit { return found }

      // A category with one parent can't be reached twice.
      if @parents[child].size == 1 or seen.add(child) { found.push(child) }
    }

    next += 1
  }

  found
}

// Returns whichever has fewer descendants, or `a` in a tie, without counting all of the other's.
pub fn Links.smaller(self, a: Category, b: Category) -> Category {
  var limit = 8
  loop {
    under_a = @descendants(a, limit).size
    under_b = @descendants(b, limit).size
    if min(under_a, under_b) < limit {
      return if under_a <= under_b { a } else { b }
    }

    limit *= 4
  }
}

pub fn without_repeats(categories: [Category]) -> List<Category> {
  var distinct = categories.sorted()
  distinct.dedup()
  distinct
}
