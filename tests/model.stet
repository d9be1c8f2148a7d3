// The model, which follows parent links by hand. It shares no code with the package.

pub data Model { parents: List<List<Int>>, removed: Set<Int> = Set(), pinned: Set<Int> = Set() }

pub fn Model.has(self, category: Int) -> Bool {
  0 <= category < @parents.size and not @removed.has(category)
}

pub fn Model.categories(self) -> List<Int> {
  List.filled_by(@parents.size, category => category).filter(category => @has(category))
}

pub fn Model.add(edit self, parents: [Int], children: [Int]) {
  for child in children { @parents[child].push(@parents.size) }
  @parents.push(parents)
}

pub fn Model.remove_parent(edit self, child: Int, parent: Int) {
  @parents[child].retain(other => other != parent)
}

pub fn Model.remove(edit self, category: Int) {
  parents = replace(edit @parents[category], [])
  for child in @children(category) {
    @remove_parent(child, category)
    @parents[child].extend(parents)
  }

  @removed.add(category)
  @pinned.swap_remove(category)
}

// Returns a category and all that it descends from.
pub fn Model.ancestors(self, category: Int) -> Set<Int> {
  var found = Set<Int>(), waiting: List<Int> = [category]
  while waiting.pop() is some(next) {
    if found.add(next) { waiting.extend(@parents[next]) }
  }

  found
}

pub fn Model.children(self, category: Int) -> List<Int> {
  @categories().filter(other => @parents[other].has(category))
}

pub fn Model.nearest_common_ancestors(self, a: Int, b: Int) -> List<Int> {
  common = @ancestors(a).intersection(@ancestors(b))

  // A path between two common ancestors has only common ones on it, so one step up is enough.
  farther = Set.of(common.keys().flat_map(ancestor => @parents[ancestor]))
  common.difference(farther).keys().sorted()
}

pub fn Model.is_on_cycle(self, category: Int) -> Bool {
  @parents[category].any(parent => @ancestors(parent).has(category))
}

pub fn Model.has_cycle(self) -> Bool {
  List.filled_by(@parents.size, category => @is_on_cycle(category)).has(true)
}

// Whether each of these is a child of the next, and the last is a child of the first.
pub fn Model.is_cycle(self, cycle: [Int]) -> Bool {
  for at, category in cycle {
    if not @parents[category].has(cycle[(at + 1) % cycle.size]) { return false }
  }

  not cycle.is_empty()
}
