// Large hierarchies for the benchmark and the tests. Each lists every category's parents, and a
// parent always comes before its children.
import ancestry { Hierarchy }
import random

// A tenth of the categories are interfaces. The rest are classes, each of which extends one class
// and may implement some interfaces. The oldest of both are the most used.
pub fn class_library(count: Size) -> List<List<Int>> {
  var rng = random.new(1), classes = List<Int>(), interfaces = List<Int>()
  List.filled_by(count, category => {
    var parents = List<Int>()
    if category % 10 == 0 {
      if category > 0 and rng.chance(0.5) { parents.push(favor_oldest(edit rng, interfaces)) }
      interfaces.push(category)
    } else {
      if not classes.is_empty() { parents.push(favor_oldest(edit rng, classes)) }
      while rng.chance(0.3) { parents.push(favor_oldest(edit rng, interfaces)) }
      classes.push(category)
    }

    parents
  })
}

fn favor_oldest(edit rng: random.Rng, categories: [Int]) -> Int {
  categories[min(rng.below(categories.size), rng.below(categories.size))]
}

// Each category's parent is any earlier one, and this share of them have a second such parent.
pub fn taxonomy(count: Size, share_with_two: F64) -> List<List<Int>> {
  var rng = random.new(2)
  List.filled_by(count, category => {
    parent_count = if category == 0 { 0 } else if rng.chance(share_with_two) { 2 } else { 1 }
    List.filled_by(parent_count, _ => rng.below(category))
  })
}

// Builds a hierarchy one category at a time.
pub fn grown(parents: [List<Int>]) -> Hierarchy {
  var hierarchy = Hierarchy.new()
  for row in parents { _ = hierarchy.add(row) }
  hierarchy
}

// Builds a hierarchy by adding all the categories, and then their links in a random order.
pub fn linked(parents: [List<Int>]) -> Hierarchy {
  var hierarchy = Hierarchy.new(), links = List<(Int, Int)>(), rng = random.new(3)
  for child, row in parents {
    _ = hierarchy.add([])
    for parent in row { links.push((child, parent)) }
  }

  rng.shuffle(edit links)
  for (child, parent) in links { _ = hierarchy.add_parent(child, parent) }
  hierarchy
}
