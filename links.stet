// The parent links, kept in both directions.
import graph
import ./layout { Category }

// Why a hierarchy or an addition was refused. In a cycle, each category would be a child of the
// next, and the last a child of the first.
pub type Refusal = unknown(Category) | cycle(List<Category>)

pub Refusal is Shown {
  fn text(self) -> Text {
    match self {
      :unknown(category) => "there is no category {category}"
      :cycle(categories) => "the categories {categories} would form a cycle"
    }
  }
}

pub type Links {
  pub readonly parents: List<List<Category>>,
  pub readonly children: List<List<Category>>,
}

// Takes each category's parents. It doesn't look for cycles, which `parents_first` does.
pub fn Links.of(parents: [List<Category>]) -> Links fails Refusal {
  var links = Links {
    parents: List.filled(parents.size, List<Category>()),
    children: List.filled(parents.size, List<Category>()),
  }

  for child, row in parents {
    links.check_known(row)
    for parent in without_repeats(row) { links.connect(child, parent) }
  }

  links
}

pub fn Links.size(self) -> Size { @parents.size }

pub fn Links.check_known(self, categories: [Category]) fails Refusal {
  for category in categories {
    if not 0 <= category < @size() { fail :unknown(category) }
  }
}

// The two mustn't be linked already.
pub fn Links.connect(edit self, child: Category, parent: Category) {
  @parents[child].push(parent)
  @children[parent].push(child)
}

// Returns all the categories, with each one after its parents.
pub fn Links.parents_first(self) -> List<Category> fails Refusal {
  order = graph.Graph.of_lists(@parents).reverse_toposort() catch cycle {
    fail :cycle(cycle.nodes.map(node => Int(node)))
  }

  order.map(node => Int(node))
}

pub fn without_repeats(categories: [Category]) -> List<Category> {
  var distinct = categories.sorted()
  distinct.dedup()
  distinct
}
