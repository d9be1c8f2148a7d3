import ancestry { Changes, Hierarchy }
import random
import ./model { Model, differences, expect_agreement }
import ./shapes { Count }

test "joining two categories that share a field moves the one with fewer descendants" {
  (mammal, flier, dog, cat, crow) = (0, 1, 2, 3, 4)
  var zoo = Hierarchy.of([[], [], [mammal], [mammal], [flier]])
  bat = zoo.add(each([mammal, flier], [flier, mammal, flier]))
  expect bat.category == 5
  expect bat.changes == Changes { codes: [flier, crow], tests: [flier] }
  expect zoo.is_a(bat.category, mammal) and zoo.is_a(bat.category, flier)
  expect not zoo.is_a(dog, flier) and not zoo.is_a(cat, flier) and not zoo.is_a(crow, mammal)
}

test "codes get wider without changing" {
  model = Model { parents: shapes.chain(400) }
  var hierarchy = Hierarchy.new()
  for parents in model.parents {
    before = copy hierarchy
    expect hierarchy.add(parents).changes == Changes {}
    expect differences(before, hierarchy) == Changes {}
  }

  expect hierarchy.word_count() == 7
  expect_agreement(hierarchy, model)
}

test "a parent has to exist already" {
  var hierarchy = Hierarchy.of([[], [0]])
  unknown = each(-1, 2, Int.max_value(), Int.min_value())
  expect hierarchy.add([0, unknown]) fails :unknown(_)
  expect_agreement(hierarchy, Model { parents: [[], [0]] })
}

test "additions keep to the rules, and say exactly what they changed" (count: Count, seed: Int) {
  var rng = random.new(seed), model = Model { parents: shapes.tangle(count, seed) }
  var hierarchy = Hierarchy.of(model.parents)
  for step in 1..=40 {
    before = copy hierarchy
    parents = pick(edit rng, before.size(), 4)
    added = hierarchy.add(parents)
    model.parents.push(parents)
    expect added.category == before.size()
    expect added.changes == differences(before, hierarchy)
    if parents.size <= 1 { expect added.changes == Changes {} }
    if step % 10 == 0 { expect_agreement(hierarchy, model) }
  }
}

// Returns up to `most` of the categories, perhaps with repeats.
fn pick(edit rng: random.Rng, count: Size, most: Size) -> List<Int> {
  List.filled_by(rng.below(min(count, most) + 1), _ => rng.below(count))
}
