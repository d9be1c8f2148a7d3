// The model, which follows parent links by hand. It shares no code with the package.
import ancestry { Changes, Hierarchy }

pub data Model { parents: List<List<Int>>, removed: Set<Int> = Set(), pinned: Set<Int> = Set() }

pub fn Model.has(self, category: Int) -> Bool {
  0 <= category < @parents.size and not @removed.has(category)
}

pub fn Model.categories(self) -> List<Int> {
  List.filled_by(@parents.size, category => category).filter(category => @has(category))
}

pub fn Model.add(edit self, parents: [Int], children: [Int]) {
  for child in children { @parents[child].push(@parents.size) }
  @parents.push(parents)
}

pub fn Model.remove_parent(edit self, child: Int, parent: Int) {
  @parents[child].retain(other => other != parent)
}

pub fn Model.remove(edit self, category: Int) {
  parents = replace(edit @parents[category], [])
  for child in @children(category) {
    @remove_parent(child, category)
    @parents[child].extend(parents)
  }

  @removed.add(category)
  @pinned.swap_remove(category)
}

// Returns a category and all that it descends from.
pub fn Model.ancestors(self, category: Int) -> Set<Int> {
  var found = Set<Int>(), waiting: List<Int> = [category]
  while waiting.pop() is some(next) {
    if found.has(next) { continue }
    found.add(next)
    waiting.extend(@parents[next])
  }

  found
}

pub fn Model.children(self, category: Int) -> List<Int> {
  @categories().filter(other => @parents[other].has(category))
}

pub fn Model.nearest_common_ancestors(self, a: Int, b: Int) -> List<Int> {
  common = @ancestors(a).intersection(@ancestors(b))

  // A path between two common ancestors has only common ones on it, so one step up is enough.
  farther = Set.of(common.keys().flat_map(ancestor => @parents[ancestor]))
  common.difference(farther).keys().sorted()
}

pub fn Model.is_on_cycle(self, category: Int) -> Bool {
  @parents[category].any(parent => @ancestors(parent).has(category))
}

pub fn Model.has_cycle(self) -> Bool {
  List.filled_by(@parents.size, category => @is_on_cycle(category)).has(true)
}

// Whether each of these is a child of the next, and the last is a child of the first.
pub fn Model.is_cycle(self, cycle: [Int]) -> Bool {
  for at, category in cycle {
    if not @parents[category].has(cycle[(at + 1) % cycle.size]) { return false }
  }

  not cycle.is_empty()
}

// Checks every test on every code, and that no two ancestors of a category have a bit in common.
pub fn expect_agreement(hierarchy: Hierarchy, model: Model) {
  expect hierarchy.size() == model.parents.size
  expect hierarchy.remaining_count() == model.categories().size
  for number in -1..=model.parents.size { expect hierarchy.has(number) == model.has(number) }
  for category in model.categories() { expect_agreement_on(hierarchy, model, category) }
}

// Checks the same for one category's code.
pub fn expect_agreement_on(hierarchy: Hierarchy, model: Model, category: Int) {
  expect hierarchy.parents(category).sorted() == Set.of(model.parents[category]).keys().sorted()
  expect hierarchy.children(category) == model.children(category)
  expect hierarchy.is_pinned(category) == model.pinned.has(category)

  ancestors = model.ancestors(category)
  code = hierarchy.code(category)
  for other in model.categories() {
    expect hierarchy.is_a(category, other) == ancestors.has(other)
    expect hierarchy.test_for(other).passes(code) == ancestors.has(other)
  }

  var used = List.filled(hierarchy.word_count(), u64(0))
  for ancestor in ancestors {
    field = hierarchy.test_for(ancestor)
    expect (used[field.word] & field.mask) == 0
    used[field.word] |= field.mask
  }
}

// Finds what changed by comparing every remaining category's code and test.
pub fn differences(before: Hierarchy, after: Hierarchy) -> Changes {
  existing =
    List.filled_by(before.size(), category => category).filter(category => after.has(category))
  Changes {
    codes: existing.filter(category => before.code(category) != after.code(category)),
    tests: existing.filter(category => before.test_for(category) != after.test_for(category)),
  }
}
