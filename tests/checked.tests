// A hierarchy that checks each call against the model, and keeps copies of the codes and tests
// as a caller would, refreshing them only where a report says.
import ancestry { Changes, Hierarchy, NoLink, Refusal, Test }
import ./calls { Call }
import ./comparisons { differences, expect_agreement }
import ./model { Model }

pub data Checked { hierarchy: Hierarchy, model: Model, codes: List<List<u64>>, tests: List<Test> }

pub fn Checked.of(parents: [List<Int>]) -> Checked {
  var checked = Checked {
    hierarchy: Hierarchy.of(parents),
    model: Model { parents },
    codes: [],
    tests: [],
  }

  checked.refresh(Changes {})
  checked
}

pub fn Checked.add(edit self, parents: [Int], children: [Int] = []) -> Int {
  category = @model.parents.size
  changes = @call(
    parents + children,
    (edit model) => model.add(parents, children),
    (edit hierarchy) => {
      added = hierarchy.add(parents, children)
      expect added.category == category
      added.changes
    },
  )

  expect not @model.is_on_cycle(category)
  if parents.size <= 1 and children.is_empty() { expect changes == Changes {} }
  category
}

pub fn Checked.add_parent(edit self, child: Int, parent: Int) -> Changes {
  changes = @call(
    [child, parent],
    (edit model) => model.parents[child].push(parent),
    (edit hierarchy) => hierarchy.add_parent(child, parent),
  )

  expect not @model.is_on_cycle(child)
  changes
}

pub fn Checked.repack(edit self) -> Changes {
  @call([], (edit _model) => {}, (edit hierarchy) => hierarchy.repack())
}

pub fn Checked.remove_parent(edit self, child: Int, parent: Int) -> Changes {
  (before, former) = (copy @hierarchy, copy @model)
  changes = @call(
    [child, parent],
    (edit model) => model.remove_parent(child, parent),
    (edit hierarchy) => hierarchy.remove_parent(child, parent),
  )

  expect former.parents[child].has(parent)
  if @model.ancestors(child) == former.ancestors(child) { expect changes == Changes {} }
  @expect_nothing_gained(before, changes)
  changes
}

pub fn Checked.move(edit self, category: Int, parents: [Int]) -> Changes {
  former = copy @model
  changes = @call(
    [category] + parents,
    (edit model) => { model.parents[category] = parents },
    (edit hierarchy) => hierarchy.move(category, parents),
  )

  expect not @model.is_on_cycle(category)
  if @model.ancestors(category) == former.ancestors(category) { expect changes == Changes {} }
  changes
}

pub fn Checked.remove(edit self, category: Int) -> Changes {
  before = copy @hierarchy
  changes = @call(
    [category],
    (edit model) => model.remove(category),
    (edit hierarchy) => hierarchy.remove(category),
  )

  others = @model.categories()
  for heir in changes.codes {
    expect @kinds(heir) == others.filter(other => before.is_a(heir, other))
  }

  @expect_nothing_gained(before, changes)
  changes
}

pub fn Checked.pin(edit self, category: Int) -> Changes {
  was_pinned = @model.pinned.has(category)
  changes = @call(
    [category],
    (edit model) => { model.pinned.add(category) },
    (edit hierarchy) => hierarchy.pin(category),
  )

  if was_pinned { expect changes == Changes {} }
  changes
}

pub fn Checked.unpin(edit self, category: Int) {
  _ = @call(
    [category],
    (edit model) => { model.pinned.swap_remove(category) },
    (edit hierarchy) => {
      hierarchy.unpin(category)
      Changes {}
    },
  )
}

// Makes any call, and returns whether it was accepted. A refusal is checked like any other answer.
pub fn Checked.attempt(edit self, call: Call) -> Bool {
  {
    match call {
      :add(parents, children) => _ = @add(parents, children)
      :add_parent(child, parent) => _ = @add_parent(child, parent)
      :remove_parent(child, parent) => _ = @remove_parent(child, parent)
      :move(category, parents) => _ = @move(category, parents)
      :remove(category) => _ = @remove(category)
      :pin(category) => _ = @pin(category)
      :unpin(category) => @unpin(category)
      :repack => _ = @repack()
    }
  } catch _ {
    return false
  }

  true
}

// Returns what a category is a kind of, going by the kept codes and tests.
pub fn Checked.kinds(self, category: Int) -> List<Int> {
  @model.categories().filter(other => @tests[other].passes(@codes[category]))
}

pub fn Checked.expect_agreement(self) {
  expect not @model.has_cycle()
  expect_agreement(@hierarchy, @model)
  for category in @model.categories() {
    expect @kinds(category) == @model.ancestors(category).keys().sorted()
  }
}

pub fn Checked.expect_nearest(self, a: Int, b: Int) {
  expect @hierarchy.nearest_common_ancestors(a, b) == @model.nearest_common_ancestors(a, b)
}

// Makes a call that names these categories, in the model and in the hierarchy. Its report has to be
// exact and list no pinned test. A refusal has to give a real reason, and change nothing.
fn Checked.call(
  edit self,
  named: [Int],
  follow: fn(edit Model),
  change: fn(edit Hierarchy) -> Changes fails Refusal | NoLink,
) -> Changes {
  before = copy @hierarchy
  unknown = named.first_where(category => not @model.has(category))
  var proposed = copy @model
  if unknown is none { follow(edit proposed) }

  changes = change(edit @hierarchy) catch refusal {
    match refusal {
      Refusal(:unknown(category)) => expect unknown == category
      Refusal(:cycle(cycle)) => expect unknown is none and proposed.is_cycle(cycle)
      NoLink { child, parent } => expect unknown is none
        and named == [child, parent]
        and not @model.parents[child].has(parent)
    }

    @expect_unchanged(before)
    fail refusal
  }

  expect unknown is none and changes == differences(before, @hierarchy)
  expect not changes.tests.any(category => @model.pinned.has(category))
  @model = proposed
  @refresh(changes)
  changes
}

fn Checked.expect_unchanged(self, before: Hierarchy) {
  expect differences(before, @hierarchy) == Changes {} and @hierarchy.size() == before.size()
  for category in @model.categories() {
    expect @hierarchy.parents(category) == before.parents(category)
  }
}

fn Checked.refresh(edit self, changes: Changes) {
  for category in changes.codes { @codes[category] = @hierarchy.code(category) }
  for category in changes.tests { @tests[category] = @hierarchy.test_for(category) }
  for category in @codes.size..@hierarchy.size() {
    @codes.push(@hierarchy.code(category))
    @tests.push(@hierarchy.test_for(category))
  }
}

fn Checked.expect_nothing_gained(self, before: Hierarchy, changes: Changes) {
  expect changes.tests.is_empty() and @hierarchy.word_count() == before.word_count()
  for category in changes.codes { expect @codes[category].size <= before.code(category).size }
}
