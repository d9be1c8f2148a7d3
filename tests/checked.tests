// A hierarchy that checks each call against the plain version, and keeps copies of the codes and
// tests as a caller would, refreshing them only where a report says.
import ancestry { Changes, Hierarchy, NoLink, Refusal, Test }
import ./model { Model, differences, expect_agreement }

pub data Checked { hierarchy: Hierarchy, model: Model, codes: List<List<u64>>, tests: List<Test> }

pub fn Checked.of(parents: [List<Int>]) -> Checked {
  var checked = Checked {
    hierarchy: Hierarchy.of(parents),
    model: Model { parents },
    codes: [],
    tests: [],
  }

  checked.refresh(Changes {})
  checked
}

pub fn Checked.add(edit self, parents: [Int], children: [Int] = []) -> Int {
  category = @model.parents.size
  _ = @call(parents + children, (edit hierarchy) => {
    added = hierarchy.add(parents, children)
    expect added.category == category
    added.changes
  })

  @model.parents.push(parents)
  for child in children { @model.parents[child].push(category) }
  category
}

pub fn Checked.add_parent(edit self, child: Int, parent: Int) -> Changes {
  changes = @call([child, parent], (edit hierarchy) => hierarchy.add_parent(child, parent))
  @model.parents[child].push(parent)
  changes
}

pub fn Checked.repack(edit self) -> Changes { @call([], (edit hierarchy) => hierarchy.repack()) }

pub fn Checked.remove_parent(edit self, child: Int, parent: Int) -> Changes {
  before = copy @hierarchy
  changes = @call([child, parent], (edit hierarchy) => hierarchy.remove_parent(child, parent))
  ancestors = @model.ancestors(child)
  expect @model.parents[child].has(parent)
  @model.remove_parent(child, parent)
  if @model.ancestors(child) == ancestors { expect changes == Changes {} }
  @expect_nothing_gained(before, changes)
  changes
}

pub fn Checked.move(edit self, category: Int, parents: [Int]) -> Changes {
  changes = @call([category] + parents, (edit hierarchy) => hierarchy.move(category, parents))
  ancestors = @model.ancestors(category)
  @model.parents[category] = parents
  if @model.ancestors(category) == ancestors { expect changes == Changes {} }
  changes
}

pub fn Checked.remove(edit self, category: Int) -> Changes {
  before = copy @hierarchy
  changes = @call([category], (edit hierarchy) => hierarchy.remove(category))
  @model.remove(category)
  others = @model.categories()
  for heir in changes.codes {
    expect @kinds(heir) == others.filter(other => before.is_a(heir, other))
  }

  @expect_nothing_gained(before, changes)
  changes
}

pub fn Checked.pin(edit self, category: Int) -> Changes {
  changes = @call([category], (edit hierarchy) => hierarchy.pin(category))
  if not @model.pinned.add(category) { expect changes == Changes {} }
  changes
}

pub fn Checked.unpin(edit self, category: Int) {
  _ = @call([category], (edit hierarchy) => {
    hierarchy.unpin(category)
    Changes {}
  })

  @model.pinned.swap_remove(category)
}

// Returns what a category is a kind of, going by the kept codes and tests.
pub fn Checked.kinds(self, category: Int) -> List<Int> {
  @model.categories().filter(other => @tests[other].passes(@codes[category]))
}

pub fn Checked.expect_agreement(self) {
  expect not @model.has_cycle()
  expect_agreement(@hierarchy, @model)
  for category in @model.categories() {
    expect @kinds(category) == @model.ancestors(category).keys().sorted()
  }
}

// Makes a call that names these categories. Its report has to be exact and list no pinned test, and
// a refusal has to change nothing.
fn Checked.call(
  edit self,
  named: [Int],
  change: fn(edit Hierarchy) -> Changes fails Refusal | NoLink,
) -> Changes {
  before = copy @hierarchy
  unknown = named.filter(category => not @model.has(category))
  changes = change(edit @hierarchy) catch refusal {
    if refusal is Refusal(:unknown(category)) {
      expect unknown.first() == category
    } else {
      expect unknown.is_empty()
    }

    expect differences(before, @hierarchy) == Changes {} and @hierarchy.size() == before.size()
    for category in @model.categories() {
      expect @hierarchy.parents(category) == before.parents(category)
    }

    fail refusal
  }

  expect unknown.is_empty() and changes == differences(before, @hierarchy)
  expect not changes.tests.any(category => @model.pinned.has(category))
  @refresh(changes)
  changes
}

fn Checked.refresh(edit self, changes: Changes) {
  for category in changes.codes { @codes[category] = @hierarchy.code(category) }
  for category in changes.tests { @tests[category] = @hierarchy.test_for(category) }
  for category in @codes.size..@hierarchy.size() {
    @codes.push(@hierarchy.code(category))
    @tests.push(@hierarchy.test_for(category))
  }
}

fn Checked.expect_nothing_gained(self, before: Hierarchy, changes: Changes) {
  expect changes.tests.is_empty() and @hierarchy.word_count() == before.word_count()
  for category in changes.codes { expect @codes[category].size <= before.code(category).size }
}
