// A program that uses the package. It keeps its own copy of each code and test, as a type checker
// would beside its types, and refreshes those that an addition reports.
import ancestry { Category, Changes, Hierarchy, Test }

data Kind { name: Text, code: List<u64>, membership: Test }

type Zoo { hierarchy: Hierarchy, kinds: List<Kind> }

fn Zoo.add(edit self, name: Str, parents: [Category]) -> Category {
  added = @hierarchy.add(parents)
  @kinds.push(Kind {
    name,
    code: @hierarchy.code(added.category),
    membership: @hierarchy.test_for(added.category),
  })

  @refresh("adding {name}", added.changes)
  added.category
}

fn Zoo.add_parent(edit self, child: Category, parent: Category) {
  action = "making {@kinds[child].name} a kind of {@kinds[parent].name}"
  changes = @hierarchy.add_parent(child, parent) catch :cycle(cycle) {
    Console.print("{action} is refused, as it makes a cycle of {@names(cycle)}")
    return
  }

  @refresh(action, changes)
}

fn Zoo.refresh(edit self, action: Str, changes: Changes) {
  for category in changes.codes { @kinds[category].code = @hierarchy.code(category) }
  for category in changes.tests { @kinds[category].membership = @hierarchy.test_for(category) }
  if not changes.codes.is_empty() {
    Console.print("{action} changes the codes of {@names(changes.codes)}")
  }
}

fn Zoo.names(self, categories: [Category]) -> Text {
  categories.map(category => @kinds[category].name).join(", ")
}

fn Zoo.print_table(self) {
  Console.print("\n         code       mask       value      is a kind of")
  for kind in @kinds {
    words = [kind.code[0], kind.membership.mask, kind.membership.value]
    ancestors = @kinds.filter(other => other.membership.passes(kind.code)).map(other => other.name)
    columns = words.map(word => word.to_radix(2, 9)).join("  ")
    Console.print("{kind.name.pad_end(9)}{columns}  {ancestors.join(", ")}")
  }
}

fn main() {
  var zoo = Zoo { hierarchy: Hierarchy.new(), kinds: [] }
  animal = zoo.add("animal", [])
  mammal = zoo.add("mammal", [animal])
  bird = zoo.add("bird", [animal])
  flier = zoo.add("flier", [animal])
  dog = zoo.add("dog", [mammal])
  crow = zoo.add("crow", [bird, flier])
  bat = zoo.add("bat", [mammal])
  zoo.add_parent(bat, flier)
  zoo.add_parent(animal, bat)
  zoo.print_table()

  Console.print("")
  for (a, b) in [(bat, dog), (bat, crow), (dog, crow)] {
    nearest = zoo.hierarchy.nearest_common_ancestors(a, b)
    Console.print("nearest to {zoo.names([a])} and {zoo.names([b])}: {zoo.names(nearest)}")
  }
}
