// What additions, edits and pins check before they change anything.

part of encoding

pub spec fn names_unknown(
  refusal: Refusal,
  numbers: [Int],
  rows: [List<Category>],
  removed: [Category],
) -> Bool {
  refusal is :unknown(named) and numbers.has(named) and not is_category(named, rows, removed)
}

pub spec fn can_link(
  rows: [List<Category>],
  removed: [Category],
  child: Category,
  parent: Category,
) -> Bool {
  is_category(child, rows, removed)
    and is_category(parent, rows, removed)
    and not descends(rows, parent, child)
}

fn Encoding.check_known(self, categories: [Category]) fails Refusal {
  proved require @is_settled()
  claim succeeds == are_categories(categories, @rows(), @removed)
  claim if fails refusal { names_unknown(refusal, categories, @rows(), @removed) }

  for category in categories {
    if not @has(category) { fail :unknown(category) }
  }
}

// Returns a path of parent links from a category to one of its ancestors, with both ends. A new
// link from that ancestor to the category would close it into a cycle.
fn Encoding.path_up(self, category: Category, ancestor: Category) -> List<Category> {
  proved require @is_settled() and descends(@rows(), category, ancestor)
  claim never panics
  claim paths.leads(@rows(), result, category, ancestor)

  var path: List<Category> = [category], at = category
  while at != ancestor {
    decreases @size() - paths.family_size(@rows(), at)
    invariant paths.leads(@rows(), path, category, at) and descends(@rows(), at, ancestor)

    spec child = at
    at = @parent_toward(at, ancestor)
    proof paths.parents_have_larger_families(@rows(), child, at)
    path.push(at)
  }

  path
}

fn Encoding.parent_toward(self, category: Category, ancestor: Category) -> Category {
  proved require @is_settled() and descends(@rows(), category, ancestor) and category != ancestor
  claim never panics
  claim is_link(@rows(), category, result) and descends(@rows(), result, ancestor)

  proof paths.by_first_link(@rows(), category, ancestor)
  for parent in @parents(category) {
    if @is_a(parent, ancestor) { return parent }
  }

  panic("a category inherits each ancestor from a parent")
}
