import ancestry { Hierarchy }
import ./model { Model }
import ./shapes { Count }

test "two categories may have one nearest common ancestor, several or none" {
  (animal, mammal, flier, bat, colugo, dog, rock) = (0, 1, 2, 3, 4, 5, 6)
  zoo = Hierarchy.of([[], [animal], [animal], [mammal, flier], [mammal, flier], [mammal], []])
  expect zoo.nearest_common_ancestors(bat, dog) == [mammal]
  expect zoo.nearest_common_ancestors(dog, flier) == [animal]
  expect zoo.nearest_common_ancestors(bat, colugo) == [mammal, flier]
  expect zoo.nearest_common_ancestors(bat, rock).is_empty()
  expect zoo.nearest_common_ancestors(bat, flier) == [flier]
  expect zoo.nearest_common_ancestors(bat, bat) == [bat]
}

test "a shared parent isn't nearest if another one descends from it" {
  expect Hierarchy.of([[], [0], [0, 1], [0, 1]]).nearest_common_ancestors(2, 3) == [1]
}

test "nearest common ancestors can fill more than a word" {
  roots = List.filled_by(100, root => root)
  hierarchy = Hierarchy.of(List.filled(100, List<Int>()) + [roots, roots])
  expect hierarchy.nearest_common_ancestors(100, 101) == roots
}

test "nearest common ancestors agree with the parent links" (count: Count, seed: Int) {
  model = Model { parents: shapes.tangle(count, seed) }
  hierarchy = Hierarchy.of(model.parents)
  for a in 0..count {
    for b in a % 7..count by 7 {
      expect hierarchy.nearest_common_ancestors(a, b) == model.nearest_common_ancestors(a, b)
    }
  }
}

test "nearest common ancestors agree with the parent links at every width of code" {
  // The chain sets the width, and a tangle hangs from points along it.
  words = each(1, 4, 5, 8, 9, 16, 17, 24, 25, 32, 33)
  depth = 64 * words - 40
  var model = Model { parents: shapes.chain(depth) }
  for row in shapes.tangle(12, words) {
    model.parents.push(row.map(parent => parent + depth) + [model.parents.size * 37 % depth])
  }

  hierarchy = Hierarchy.of(model.parents)
  expect hierarchy.word_count() == words
  for a in depth - 1..hierarchy.size() {
    for b in [0, depth / 2, depth + 3, hierarchy.size() - 1] {
      expect hierarchy.nearest_common_ancestors(a, b) == model.nearest_common_ancestors(a, b)
    }
  }
}

test "there may be any number of nearest common ancestors" {
  roots = List.filled_by(each(0..40), root => root)
  var hierarchy = Hierarchy.of(List.filled(roots.size, List<Int>()))
  (a, b) = (hierarchy.add(roots).category, hierarchy.add(roots).category)
  expect hierarchy.nearest_common_ancestors(a, b) == roots
}
