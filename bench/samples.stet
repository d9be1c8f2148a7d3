// Large hierarchies for the benchmark and the tests. Each lists every category's parents, and a
// parent always comes before its children.
import ancestry { Hierarchy }
import random

// A tenth of the categories are interfaces. The rest are classes, each of which extends one class
// and may implement some interfaces. The oldest of both are the most used.
pub fn class_library(count: Size) -> List<List<Int>> {
  var rng = random.new(1), classes = List<Int>(), interfaces = List<Int>()
  List.filled_by(count, category => {
    var parents = List<Int>()
    if category % 10 == 0 {
      if category > 0 and rng.chance(0.5) { parents.push(favor_oldest(edit rng, interfaces)) }
      interfaces.push(category)
    } else {
      if not classes.is_empty() { parents.push(favor_oldest(edit rng, classes)) }
      while rng.chance(0.3) { parents.push(favor_oldest(edit rng, interfaces)) }
      classes.push(category)
    }

    parents
  })
}

fn favor_oldest(edit rng: random.Rng, categories: [Int]) -> Int {
  categories[min(rng.below(categories.size), rng.below(categories.size))]
}

// Returns one of a class library's interfaces that's older than `category`.
pub fn older_interface(edit rng: random.Rng, category: Int) -> Int {
  count = category.ceil_div(10)
  10 * min(rng.below(count), rng.below(count))
}

// Half of the categories have two to five parents, which lie near each other.
pub fn ontology(count: Size) -> List<List<Int>> {
  var rng = random.new(6), family = Family {}
  for category in 0..count {
    var parents = List<Int>()
    if category > 0 { parents.push(min(rng.below(category), rng.below(category))) }
    if category > 20 and rng.chance(0.5) {
      wanted = rng.between(2, 5)
      var from = parents[0]
      while parents.size < wanted {
        // The search moves up after each repeat, since there may be too few categories nearby.
        found = family.near(edit rng, from)
        if parents.has(found) { from = family.above(edit rng, from, 1) }
        parents.push_unique(found)
      }
    }

    family.add(parents)
  }

  family.parents
}

// Links in both directions, for drawing categories that are related.
pub data Family { parents: List<List<Int>> = [], children: List<List<Int>> = [] }

pub fn Family.add(edit self, parents: [Int]) {
  @parents.push([])
  @children.push([])
  for parent in parents { @link(@parents.size - 1, parent) }
}

pub fn Family.link(edit self, child: Int, parent: Int) {
  @parents[child].push(parent)
  @children[parent].push(child)
}

// Follows this many parent links at random, or stops at a root.
pub fn Family.above(self, edit rng: random.Rng, category: Int, steps: Int) -> Int {
  var at = category
  for _ in 0..steps { at = rng.choice(@parents[at]) else break }
  at
}

// Goes one or two links up, and one or two down again.
pub fn Family.near(self, edit rng: random.Rng, category: Int) -> Int {
  var at = @above(edit rng, category, rng.between(1, 2))
  for _ in 0..rng.between(1, 2) { at = rng.choice(@children[at]) else break }
  at
}

// Each category's parent is any earlier one, and this share of them have a second such parent.
pub fn taxonomy(count: Size, share_with_two: F64) -> List<List<Int>> {
  var rng = random.new(2)
  List.filled_by(count, category => {
    parent_count = if category == 0 { 0 } else if rng.chance(share_with_two) { 2 } else { 1 }
    List.filled_by(parent_count, _ => rng.below(category))
  })
}

// Builds a hierarchy one category at a time.
pub fn grown(parents: [List<Int>]) -> Hierarchy {
  var hierarchy = Hierarchy.new()
  for row in parents { _ = hierarchy.add(row) }
  hierarchy
}

// Builds a hierarchy by adding all the categories, and then their links in a random order.
pub fn linked(parents: [List<Int>]) -> Hierarchy {
  var hierarchy = Hierarchy.new(), links = List<(Int, Int)>(), rng = random.new(3)
  for child, row in parents {
    _ = hierarchy.add([])
    for parent in row { links.push((child, parent)) }
  }

  rng.shuffle(edit links)
  for (child, parent) in links { _ = hierarchy.add_parent(child, parent) }
  hierarchy
}
