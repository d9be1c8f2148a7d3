import ancestry { Hierarchy }
import ./model { Model, expect_agreement }
import ./shapes { Count }

test "a bat is a mammal and a flier, and a dog is only a mammal" {
  (animal, mammal, flier, bat, dog) = (0, 1, 2, 3, 4)
  zoo = Hierarchy.of([[], [animal], [animal], [mammal, flier], [mammal]])
  expect [animal, mammal, flier, bat].all(ancestor => zoo.is_a(bat, ancestor))
  expect zoo.is_a(dog, mammal) and not zoo.is_a(dog, flier) and not zoo.is_a(mammal, dog)

  expect zoo.test_for(bat).mask == zoo.test_for(dog).mask
  expect zoo.test_for(mammal).mask != zoo.test_for(flier).mask
}

test "every hierarchy of four categories is encoded, unless it has a cycle" {
  var accepted = 0
  for links in 0..1 << 12 {
    parents = List.filled_by(4, child => {
      others = [0, 1, 2, 3].filter(other => other != child)
      [0, 1, 2].filter(at => ((links >> (3 * child + at)) & 1) == 1).map(at => others[at])
    })

    model = Model { parents }
    if model.has_cycle() {
      expect Hierarchy.of(parents) fails :cycle(_)
    } else {
      expect_agreement(Hierarchy.of(parents), model)
      accepted += 1
    }
  }

  expect accepted == 543  // This is the known number of acyclic graphs on four labeled nodes.
}

test "tests agree with the parent links" (count: Count, seed: Int) {
  parents = shapes.tangle(count, seed)
  expect_agreement(Hierarchy.of(parents), Model { parents })
}

test "a chain takes one bit for each category" {
  count = each(0, 1, 63, 64, 65, 129)
  parents = shapes.chain(count)
  hierarchy = Hierarchy.of(parents)
  expect hierarchy.word_count() == count.ceil_div(64)
  expect_agreement(hierarchy, Model { parents })
}

test "unrelated categories share one field, which is just wide enough" {
  (count, width) = each((1, 1), (2, 2), (3, 2), (255, 8), (256, 9))
  parents = List.filled(count, List<Int>())
  hierarchy = Hierarchy.of(parents)
  expect hierarchy.test_for(0).mask.count_ones() == width
  expect_agreement(hierarchy, Model { parents })
}

expect Hierarchy.of([[], [2]]) fails :unknown(2)
expect Hierarchy.of([[0]]) fails :cycle([0])
