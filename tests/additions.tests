import ancestry { Changes, Hierarchy }
import random
import ./calls { draw_addition }
import ./checked { Checked }
import ./comparisons { differences, expect_agreement, expect_agreement_on }
import ./model { Model }
import ./shapes { Count, pick }

test "joining two categories that share a field moves the one with fewer descendants" {
  (mammal, flier, dog, cat, crow) = (0, 1, 2, 3, 4)
  var zoo = Hierarchy.of([[], [], [mammal], [mammal], [flier]])
  bat = zoo.add(each([mammal, flier], [flier, mammal, flier]))
  expect bat.category == 5
  expect bat.changes == Changes { codes: [flier, crow], tests: [flier] }
  expect zoo.is_a(bat.category, mammal) and zoo.is_a(bat.category, flier)
  expect not zoo.is_a(dog, flier) and not zoo.is_a(cat, flier) and not zoo.is_a(crow, mammal)
}

test "codes get wider without changing" {
  model = Model { parents: shapes.chain(400) }
  var hierarchy = Hierarchy.new()
  for parents in model.parents {
    before = copy hierarchy
    expect hierarchy.add(parents).changes == Changes {}
    expect differences(before, hierarchy) == Changes {}
  }

  expect hierarchy.word_count() == 7
  expect_agreement(hierarchy, model)
}

test "a parent has to exist already" {
  var hierarchy = Hierarchy.of([[], [0]])
  unknown = each(-1, 2, Int.max_value(), Int.min_value())
  expect hierarchy.add([0, unknown]) fails :unknown(_)
  expect_agreement(hierarchy, Model { parents: [[], [0]] })
}

test "a new parent reaches all the descendants" {
  (mammal, bat, fruit_bat, dog) = (0, 1, 2, 3)
  var zoo = Hierarchy.of([[], [mammal], [bat], [mammal]])
  flier = zoo.add([]).category
  expect zoo.add_parent(bat, flier).codes.has(fruit_bat)
  expect zoo.is_a(fruit_bat, flier) and not zoo.is_a(dog, flier)

  expect zoo.add_parent(bat, flier) == Changes {}
  expect zoo.add_parent(fruit_bat, mammal) == Changes {}
  expect_agreement(zoo, Model { parents: [[], [mammal, flier], [bat, mammal], [mammal], []] })
}

test "a category can go between others" {
  (animal, bat, crow, dog) = (0, 1, 2, 3)
  var zoo = Hierarchy.of([[], [animal], [animal], [animal]])
  flier = zoo.add([animal], children: [bat, crow])
  expect flier.changes == Changes { codes: [bat, crow] }
  expect zoo.nearest_common_ancestors(bat, crow) == [flier.category]
  expect zoo.nearest_common_ancestors(bat, dog) == [animal]
}

test "children are listed in ascending order, whichever was linked first" {
  var hierarchy = Hierarchy.of([[], [], [], [1], [3]])
  for child in [2, 0, 2] { _ = hierarchy.add_parent(child, 1) }
  expect hierarchy.children(1) == [0, 2, 3] and hierarchy.children(4).is_empty()
}

test "a refusal names the cycle or the unknown category" {
  var hierarchy = Hierarchy.of(shapes.chain(3))
  expect hierarchy.add_parent(1, 1) fails :cycle([1])
  expect hierarchy.add_parent(0, 2) fails :cycle([2, 1, 0])
  expect hierarchy.add([1], children: [1]) fails :cycle([1, 3])
  expect hierarchy.add([1], children: [2, 0]) fails :cycle([1, 0, 3])
  expect hierarchy.add_parent(3, 0) fails :unknown(3)
  expect hierarchy.add_parent(0, -1) fails :unknown(-1)
  expect hierarchy.add([0], children: [3]) fails :unknown(3)
  expect_agreement(hierarchy, Model { parents: shapes.chain(3) })
}

test "joining two chains separates fields in every word" {
  var model = Model { parents: shapes.two_chains(100) }
  before = Hierarchy.of(model.parents)
  var hierarchy = copy before
  expect hierarchy.add_parent(100, 99) == differences(before, hierarchy)
  model.parents[100].push(99)
  expect_agreement(hierarchy, model)
}

test "repacking gathers scattered categories into one field" {
  var hierarchy = Hierarchy.new()
  for _ in 0..100 { _ = hierarchy.add([]) }
  expect hierarchy.test_for(0).mask != hierarchy.test_for(99).mask

  before = copy hierarchy
  expect hierarchy.repack() == differences(before, hierarchy)
  expect hierarchy.test_for(0).mask == hierarchy.test_for(99).mask
  expect hierarchy.repack() == Changes {}
}

test "additions keep to the rules, and say exactly what they changed" (count: Count, seed: Int) {
  var rng = random.new(seed), checked = Checked.of(shapes.tangle(count, seed))
  for step in 1..=60 {
    _ = checked.attempt(draw_addition(edit rng, checked.hierarchy.size()))
    if rng.chance(0.03) { _ = checked.repack() }
    if step % 15 == 0 { checked.expect_agreement() }
  }

  size = checked.hierarchy.size()
  for _ in 0..100 { checked.expect_nearest(rng.below(size), rng.below(size)) }
}

test "a category above two others separates fields on both sides of the eighth word" {
  // The fields run from the leaves up, so a higher parent's ancestors start in a later word.
  depth = 290
  parent = each(0, 33, 34, 66, 289)
  var checked = Checked.of(shapes.two_chains(depth))
  expect checked.hierarchy.word_count() == 10

  expect checked.add([parent], [2 * depth - 1, 2 * depth - 40]) == 2 * depth
  checked.expect_agreement()
}

test "additions to wide codes keep to the rules, and say exactly what they changed" (seed: Int) {
  set_time_limit(120s)

  // These end just past a block of eight words, or in the middle of one.
  var rng = random.new(seed)
  depth = [257, 380, 513][rng.below(3)]
  var checked = Checked.of(shapes.two_chains(depth))
  expect checked.hierarchy.word_count() > 8

  for _ in 0..8 {
    size = checked.hierarchy.size()
    _ = checked.attempt(match rng.below(3) {
      0 => :add_parent(rng.below(size), rng.below(size))
      1 => :add(pick(edit rng, size, 4), [])
      else => :add(pick(edit rng, size, 2), [rng.below(size)])
    })
  }

  size = checked.hierarchy.size()
  for _ in 0..20 {
    (a, b) = (rng.below(size), rng.below(size))
    expect_agreement_on(checked.hierarchy, checked.model, a)
    checked.expect_nearest(a, b)
  }
}

test "any three links among four categories keep to the rules" {
  links = each(0..16 * 16 * 16)
  var checked = Checked.of([[], [], [], []])
  for link in [links % 16, links / 16 % 16, links / 256] {
    _ = checked.add_parent(link % 4, link / 4) catch :cycle(_) {}
  }

  checked.expect_agreement()
}
