import ancestry { Changes, Hierarchy, Test }
import ./checked { Checked }
import ./comparisons { differences }
import ./shapes { zoo_parents }

// Pins a category, and returns its test.
fn keep(edit checked: Checked, category: Int) -> Test {
  _ = checked.pin(category)
  checked.hierarchy.test_for(category)
}

// Returns the categories whose current codes pass a test.
fn passing(checked: Checked, kept: Test) -> List<Int> {
  checked.model.categories().filter(category => kept.passes(checked.hierarchy.code(category)))
}

test "pinning takes a category out of a field that others could share" {
  var zoo = Checked.of(zoo_parents)
  _ = zoo.add([3])
  expect zoo.pin(3) == Changes { codes: [3, 7], tests: [3] }
  expect zoo.pin(0) == Changes {}
  zoo.expect_agreement()
}

test "a pinned category keeps its test when it's joined to one that shared its field" {
  var zoo = Checked.of(zoo_parents)
  pinned: List<Int> = each([3], [4], [3, 4])
  kept = pinned.map(category => keep(edit zoo, category))
  expect zoo.add([3, 4]) == 7
  for at, category in pinned {
    expect zoo.tests[category] == kept[at] and passing(zoo, kept[at]) == [category, 7]
  }

  zoo.expect_agreement()
}

test "a pinned category keeps its test against a larger family" {
  var zoo = Checked.of(zoo_parents)
  kept = keep(edit zoo, 3)
  added = List.filled_by(10, _ => zoo.add([4]))
  _ = zoo.add_parent(4, 3)
  expect zoo.hierarchy.test_for(3) == kept and passing(zoo, kept) == [3, 4] + added
}

test "pins last through a repack" {
  set_time_limit(120s)

  var zoo = Checked.of(zoo_parents)
  kept = [0, 1, 5].map(category => keep(edit zoo, category))
  added = List.filled_by(1000, _ => zoo.add([3]))
  _ = zoo.repack()
  expect [0, 1, 5].all(category => zoo.hierarchy.is_pinned(category))
  expect [0, 1, 5].map(category => zoo.hierarchy.test_for(category)) == kept
  expect passing(zoo, kept[0]).size == 1007
  expect passing(zoo, kept[1]) == [1, 3, 5, 6] + added
  expect passing(zoo, kept[2]) == [5, 6]
}

test "a pinned category can be moved" {
  var zoo = Checked.of(zoo_parents)
  _ = zoo.pin(6)
  changes = zoo.move(6, [3, 4])
  expect changes.codes.has(6) and not changes.tests.has(6)
  expect zoo.hierarchy.is_pinned(6) and zoo.kinds(6) == [0, 1, 2, 3, 4, 6]
}

test "an unknown category can't be pinned or unpinned" {
  var zoo = Checked.of(zoo_parents)
  unknown = each(9, 7, -1, Int.max_value())
  expect zoo.pin(unknown) fails :unknown(named) and named == unknown
  expect zoo.unpin(unknown) fails :unknown(named) and named == unknown
  zoo.expect_agreement()
}

test "pins aren't counted" {
  var zoo = Checked.of(zoo_parents)
  category = each(2, 3)
  _ = zoo.pin(category)
  expect zoo.pin(category) == Changes {}

  before = copy zoo.hierarchy
  for _ in 0..2 {
    zoo.unpin(category)
    expect not zoo.hierarchy.is_pinned(category)
    expect differences(before, zoo.hierarchy) == Changes {}
  }
}

test "removal ends a pin" {
  var zoo = Checked.of(zoo_parents)
  _ = zoo.pin(5)
  expect zoo.remove(5) == Changes { codes: [6] }
  expect zoo.pin(5) fails :unknown(5)
  expect zoo.unpin(5) fails :unknown(5)
  expect zoo.add([1]) == 7 and not zoo.hierarchy.is_pinned(7)

  repacked = zoo.repack()
  expect not (repacked.codes + repacked.tests).has(5)
  zoo.expect_agreement()
}

test "a pin outlasts all the other categories, and leaves nothing behind" {
  var zoo = Checked.of(zoo_parents)
  kept = keep(edit zoo, 4)
  for other in [0, 1, 2, 3, 5, 6] { _ = zoo.remove(other) }
  expect zoo.repack() == Changes {} and zoo.hierarchy.word_count() == 1
  expect passing(zoo, kept) == [4]

  expect zoo.remove(4) == Changes {} and zoo.repack() == Changes {}
  expect zoo.hierarchy.word_count() == 0
  expect zoo.hierarchy.remaining_count() == 0 and zoo.hierarchy.size() == 7
  expect zoo.add([]) == 7 and not zoo.hierarchy.is_pinned(7)
}

test "pinned categories keep their tests when the root is replaced" {
  var zoo = Checked.of(zoo_parents)
  kept = [1, 2].map(category => keep(edit zoo, category))
  expect zoo.remove(0) == Changes { codes: [1, 2, 3, 4, 5, 6] }
  expect zoo.hierarchy.nearest_common_ancestors(3, 4).is_empty()

  before = copy zoo.hierarchy
  expect zoo.add([], [1, 2, 1]) == 7
  expect differences(before, zoo.hierarchy) == Changes { codes: [1, 2, 3, 4, 5, 6] }
  expect zoo.hierarchy.children(7) == [1, 2] and zoo.hierarchy.nearest_common_ancestors(3, 4) == [7]
  expect [1, 2].map(category => zoo.hierarchy.test_for(category)) == kept
  expect passing(zoo, kept[0]) == [1, 3, 5, 6] and passing(zoo, kept[1]) == [2, 4, 5, 6]
}

// Adds a chain of 200 below the dog, and returns it.
fn add_chain(edit zoo: Checked) -> List<Int> {
  var chain = List<Int>()
  for _ in 0..200 { chain.push(zoo.add([chain.last() else 3])) }
  expect zoo.hierarchy.word_count() >= 4
  chain
}

test "repacking shortens the codes around a pin" {
  var zoo = Checked.of(zoo_parents)
  kept = keep(edit zoo, 1)
  for category in add_chain(edit zoo) { _ = zoo.remove(category) }
  _ = zoo.repack()
  expect zoo.hierarchy.word_count() == 1 and zoo.hierarchy.test_for(1) == kept
}

test "a pin in a late word keeps only its own family's codes long" {
  var zoo = Checked.of(zoo_parents)
  chain = add_chain(edit zoo)
  expect keep(edit zoo, 4).word == 3
  for category in chain { _ = zoo.remove(category) }
  _ = zoo.repack()
  expect zoo.codes[..7].map(code => code.size) == [1, 1, 1, 1, 4, 1, 1]

  // The room below it is used again.
  _ = add_chain(edit zoo)
  expect zoo.hierarchy.word_count() == 4
  zoo.expect_agreement()
}

test "a pin moves a category out of a late word, though it has a bit to itself there" {
  var zoo = Checked.of(zoo_parents)
  chain = add_chain(edit zoo)
  late = keep(edit zoo, 4)
  for category in chain { _ = zoo.remove(category) }
  _ = zoo.repack()
  expect zoo.pin(4) == Changes {} and zoo.tests[4] == late

  zoo.unpin(4)
  expect zoo.pin(4) == Changes { codes: [4], tests: [4] } and zoo.tests[4].word == 0
  zoo.expect_agreement()
}

test "a pin that has ended leaves no trace after a repack" {
  var zoo = Checked.of(zoo_parents), never_pinned = Hierarchy.of(zoo_parents)
  _ = zoo.pin(3)
  _ = zoo.add([3, 4])
  zoo.unpin(3)
  _ = zoo.repack()

  _ = never_pinned.add([3, 4])
  _ = never_pinned.repack()
  expect differences(never_pinned, zoo.hierarchy) == Changes {}
}

test "a pinned leaf doesn't give up its narrow field to a large family" {
  var checked = Checked.of(shapes.star(17))
  kept = keep(edit checked, 1)
  _ = checked.remove(17)
  _ = checked.add([], [0])
  expect checked.hierarchy.test_for(1) == kept
  checked.expect_agreement()
}

test "a pin takes the bit of one that has ended, and reports both" {
  var zoo = Checked.of(zoo_parents)
  ended = keep(edit zoo, 3)
  zoo.unpin(3)
  expect zoo.pin(4) == Changes { codes: [3, 4], tests: [3, 4] }
  expect zoo.tests[4] == ended
  zoo.expect_agreement()
}

test "a pin takes no bit from a category that's pinned again, removed or unable to share" {
  var zoo = Checked.of(zoo_parents)
  for category in [0, 3, 5] {
    _ = zoo.pin(category)
    zoo.unpin(category)
  }

  _ = zoo.pin(3)
  _ = zoo.remove(5)
  for leaf in [4, 6] {
    expect zoo.pin(leaf) == Changes { codes: [leaf], tests: [leaf] }
  }

  zoo.expect_agreement()
}
