import ancestry { Hierarchy }
import random
import sim
import tasks
import ./comparisons { expect_agreement }
import ./model { Model }
import ./shapes { Count }

test "a bat is a mammal and a flier, and a dog is only a mammal" {
  (animal, mammal, flier, bat, dog) = (0, 1, 2, 3, 4)
  zoo = Hierarchy.of([[], [animal], [animal], [mammal, flier], [mammal]])
  expect [animal, mammal, flier, bat].all(ancestor => zoo.is_a(bat, ancestor))
  expect zoo.is_a(dog, mammal) and not zoo.is_a(dog, flier) and not zoo.is_a(mammal, dog)

  expect zoo.test_for(bat).mask == zoo.test_for(dog).mask
  expect zoo.test_for(mammal).mask != zoo.test_for(flier).mask
}

test "every hierarchy of four categories is encoded, unless it has a cycle" {
  var accepted = 0
  for links in 0..1 << 12 {
    parents = List.filled_by(4, child => {
      others = [0, 1, 2, 3].filter(other => other != child)
      [0, 1, 2].filter(at => ((links >> (3 * child + at)) & 1) == 1).map(at => others[at])
    })

    model = Model { parents }
    if model.has_cycle() {
      expect Hierarchy.of(parents) fails :cycle(_)
    } else {
      expect_agreement(Hierarchy.of(parents), model)
      accepted += 1
    }
  }

  expect accepted == 543  // This is the known number of acyclic graphs on four labeled nodes.
}

test "tests agree with the parent links" (count: Count, seed: Int) {
  parents = shapes.tangle(count, seed)
  expect_agreement(Hierarchy.of(parents), Model { parents })
}

// No proof says that the graph library's cycle is real, and `of` panics if it isn't.
test "a hierarchy with a cycle is refused with a real one" (count: Count, seed: Int) {
  var rng = random.new(seed), model = Model { parents: shapes.tangle(count + 1, seed) }
  for _ in 0..rng.between(1, 3) {
    heir = rng.below(count + 1)
    ancestors = model.ancestors(heir).keys()
    model.parents[ancestors[rng.below(ancestors.size)]].push(heir)
  }

  expect Hierarchy.of(model.parents) fails :cycle(cycle) and model.is_cycle(cycle)
}

test "asking about a number that isn't a category panics" {
  sim.allow_panics(9)
  var hierarchy = Hierarchy.of([[], [0]])
  if each(false, true) { _ = hierarchy.remove(hierarchy.add([0]).category) }
  if each(false, true) { _ = hierarchy.repack() }
  unknown = each(-1, 2, 3, 1 << 32, Int.min_value())
  expect not hierarchy.has(unknown)
  expect tasks.isolated(() => { _ = hierarchy.is_a(unknown, 0) }) fails _
  expect tasks.isolated(() => { _ = hierarchy.is_a(0, unknown) }) fails _
  expect tasks.isolated(() => { _ = hierarchy.nearest_common_ancestors(unknown, 0) }) fails _
  expect tasks.isolated(() => { _ = hierarchy.nearest_common_ancestors(0, unknown) }) fails _
  expect tasks.isolated(() => { _ = hierarchy.code(unknown) }) fails _
  expect tasks.isolated(() => { _ = hierarchy.test_for(unknown) }) fails _
  expect tasks.isolated(() => { _ = hierarchy.parents(unknown) }) fails _
  expect tasks.isolated(() => { _ = hierarchy.children(unknown) }) fails _
  expect tasks.isolated(() => { _ = hierarchy.is_pinned(unknown) }) fails _
}

test "a chain takes one bit for each category" {
  count = each(0, 1, 63, 64, 65, 129)
  parents = shapes.chain(count)
  hierarchy = Hierarchy.of(parents)
  expect hierarchy.word_count() == count.ceil_div(64)
  expect_agreement(hierarchy, Model { parents })
}

test "unrelated categories share one field, which is just wide enough" {
  (count, width) = each((1, 1), (2, 2), (3, 2), (255, 8), (256, 9))
  parents = List.filled(count, List<Int>())
  hierarchy = Hierarchy.of(parents)
  expect hierarchy.test_for(0).mask.count_ones() == width
  expect_agreement(hierarchy, Model { parents })
}

test "the first unknown parent is named, ahead of a cycle" {
  expect Hierarchy.of([[1], [0], [7], [-1]]) fails :unknown(7)
  expect Hierarchy.of([[1], [0], [-1, 7]]) fails :unknown(-1)
}

expect Hierarchy.of([[], [2]]) fails :unknown(2)
expect Hierarchy.of([[0]]) fails :cycle([0])
