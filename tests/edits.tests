import ancestry { Changes, Hierarchy, NoLink, Refusal }
import random
import ./calls { draw_change }
import ./checked { Checked }
import ./shapes { Count, zoo_parents }

test "removing a link takes its ancestors from the child's descendants too" {
  var zoo = Checked.of(zoo_parents)
  expect zoo.hierarchy.nearest_common_ancestors(6, 4) == [2] and zoo.hierarchy.children(2) == [4, 5]
  expect zoo.remove_parent(5, 2) == Changes { codes: [5, 6] }
  expect zoo.kinds(6) == [0, 1, 5, 6]
  expect zoo.hierarchy.nearest_common_ancestors(6, 4) == [0] and zoo.hierarchy.children(2) == [4]
  zoo.expect_agreement()
}

test "an ancestor stays while another link reaches it" {
  var zoo = Checked.of(zoo_parents)
  expect zoo.add_parent(3, 0) == Changes {}
  expect zoo.remove_parent(3, 0) == Changes {}
  expect zoo.add_parent(3, 0) == Changes {}
  expect zoo.remove_parent(3, 1) == Changes { codes: [3] }
  expect zoo.kinds(3) == [0, 3]
  zoo.expect_agreement()
}

test "a descendant with its own link to a lost ancestor isn't reported" {
  var zoo = Checked.of(zoo_parents)
  _ = zoo.add_parent(6, 2)
  expect zoo.remove_parent(5, 2) == Changes { codes: [5] }
  zoo.expect_agreement()
}

test "only a direct link can be removed" {
  var zoo = Checked.of(zoo_parents)
  expect zoo.remove_parent(6, 1) fails NoLink { child: 6, parent: 1 }
  expect zoo.remove_parent(5, 6) fails NoLink { child: 5, parent: 6 }
  expect zoo.remove_parent(6, 6) fails NoLink { child: 6, parent: 6 }
  expect zoo.remove_parent(6, 9) fails :unknown(9)
  expect zoo.remove_parent(-1, 9) fails :unknown(-1)
  zoo.expect_agreement()
}

test "a category is moved with its descendants" {
  var zoo = Checked.of(zoo_parents)
  _ = zoo.move(5, [4, 4])
  expect zoo.hierarchy.parents(5) == [4] and zoo.kinds(6) == [0, 2, 4, 5, 6]
  expect zoo.hierarchy.nearest_common_ancestors(6, 3) == [0]

  expect zoo.move(5, [4, 2]) == Changes {}
  expect zoo.hierarchy.parents(5) == [2, 4]

  expect zoo.move(5, []) == Changes { codes: [5, 6] }
  expect zoo.kinds(6) == [5, 6]
  zoo.expect_agreement()
}

test "a move is refused for an unknown category ahead of a cycle" {
  var zoo = Checked.of(zoo_parents)
  expect zoo.move(1, [2, 6]) fails :cycle([6, 5, 1])
  expect zoo.move(1, [1]) fails :cycle([1])
  expect zoo.move(1, [6, 9]) fails :unknown(9)
  expect zoo.move(7, []) fails :unknown(7)
  zoo.expect_agreement()
}

test "a refused move names the cycle through the first parent that would make one" {
  var zoo = Checked.of(zoo_parents)
  expect zoo.move(1, [6, 3]) fails :cycle([6, 5, 1])
  expect zoo.move(1, [3, 6]) fails :cycle([3, 1])
  zoo.expect_agreement()
}

test "siblings can be moved back and forth, and end as they began" {
  var hierarchy = Hierarchy.of(List.filled(2, List<Int>()) + List.filled(100, [0]))
  siblings = List.filled_by(100, at => at + 2)
  for _ in 0..100 {
    for parent in [1, 0] {
      for sibling in reverse siblings {
        expect hierarchy.move(sibling, [parent]).codes.has(sibling)
      }
    }
  }

  expect hierarchy.children(0) == siblings and hierarchy.children(1).is_empty()
  expect hierarchy.word_count() == 1
  for sibling in siblings {
    expect ([0, 1] + siblings).filter(other => hierarchy.is_a(sibling, other)) == [0, sibling]
  }
}

test "an old parent and a new one can go on sharing a field" {
  var checked = Checked.of([[], [], [0], [1]])
  expect checked.tests[0].mask == checked.tests[1].mask
  expect checked.move(2, [1]) == Changes { codes: [2] }
}

test "a code that loses an ancestor in a move, and gets it back, isn't reported" {
  // 4 is already below 3, which is where its parent goes.
  var checked = Checked.of([[], [], [0], [0], [2, 3]])
  expect checked.move(2, [3]) == Changes { codes: [2] }
  checked.expect_agreement()
}

test "any move in any hierarchy of four categories keeps to the rules" {
  (links, category, parents) = (each(0..1 << 6), each(0..4), each(0..1 << 4))
  var checked = Checked.of([[], chosen(links & 1), chosen((links >> 1) & 3), chosen(links >> 3)])
  _ = checked.move(category, chosen(parents)) catch :cycle(_) {}
  checked.expect_agreement()
}

fn chosen(bits: Int) -> List<Int> { [0, 1, 2, 3].filter(at => ((bits >> at) & 1) == 1) }

test "a removed category's children gain its parents, and its number isn't used again" {
  var zoo = Checked.of(zoo_parents)
  expect zoo.remove(5) == Changes { codes: [6] }
  expect zoo.hierarchy.parents(6) == [1, 2] and zoo.hierarchy.children(1) == [3, 6]
  expect zoo.hierarchy.size() == 7 and zoo.hierarchy.remaining_count() == 6
  expect_unknown(edit zoo, 5)

  repacked = zoo.repack()
  expect not (repacked.codes + repacked.tests).has(5)
  expect_unknown(edit zoo, 5)
  expect zoo.add([]) == 7
  zoo.expect_agreement()
}

test "a child that already has a removed category's parent has it just once" {
  var zoo = Checked.of(zoo_parents)
  for _ in 0..2 { expect zoo.add_parent(6, 0) == Changes {} }
  expect zoo.remove(5) == Changes { codes: [6] }
  expect zoo.hierarchy.parents(6).sorted() == [0, 1, 2]
  expect zoo.remove(1) == Changes { codes: [3, 6] }
  expect zoo.hierarchy.parents(6).sorted() == [0, 2] and zoo.hierarchy.children(0) == [2, 3, 6]
  expect zoo.hierarchy.nearest_common_ancestors(3, 6) == [0]
  zoo.expect_agreement()
}

// Checked makes sure that each refusal names the first unknown category.
fn expect_unknown(edit zoo: Checked, removed: Int) {
  expect zoo.remove(removed) fails :unknown(_)
  expect zoo.add([removed, 9]) fails :unknown(_)
  expect zoo.add([6], [0, removed]) fails :unknown(_)
  for (a, b) in [(removed, 1), (6, removed), (removed, removed)] {
    expect zoo.add_parent(a, b) fails :unknown(_)
    expect zoo.remove_parent(a, b) fails :unknown(_)
    expect zoo.move(a, [6, b]) fails :unknown(_)
  }
}

test "every category can be removed" {
  var zoo = Checked.of(zoo_parents)
  expect zoo.remove(0) == Changes { codes: [1, 2, 3, 4, 5, 6] }
  expect zoo.hierarchy.parents(1).is_empty() and zoo.hierarchy.parents(2).is_empty()
  expect zoo.hierarchy.nearest_common_ancestors(3, 4).is_empty()

  for category in 1..=6 { _ = zoo.remove(category) }
  expect zoo.repack() == Changes {}
  expect zoo.hierarchy.remaining_count() == 0 and zoo.hierarchy.word_count() == 0
  expect zoo.add([]) == 7 and zoo.hierarchy.is_a(7, 7)
  zoo.expect_agreement()
}

test "kept codes and tests stay right when a removed category's value is given out again" {
  var zoo = Checked.of(zoo_parents)
  _ = zoo.add_parent(6, 1)
  _ = zoo.remove(5)
  expect zoo.hierarchy.parents(6) == [1, 2]
  expect zoo.add([3, 4]) == 7
  expect zoo.kinds(7) == [0, 1, 2, 3, 4, 7] and zoo.kinds(6) == [0, 1, 2, 6]
  expect zoo.hierarchy.nearest_common_ancestors(6, 7) == [1, 2]
  zoo.expect_agreement()
}

test "a leaf that gives up a narrow field is reported" {
  var checked = Checked.of(shapes.star(16))
  former_top = checked.add([], [0])
  _ = checked.remove_parent(0, former_top)
  expect checked.add_parent(former_top, 0).tests.is_empty()

  _ = checked.add([], [0])
  expect checked.tests[former_top].mask == checked.tests[1].mask
  checked.expect_agreement()
}

test "an edit that changes nobody's ancestors leaves later additions as they would have been" {
  var checked = Checked.of(shapes.star(16))
  _ = checked.add([], [1])
  _ = checked.add([], [2])
  var plain = copy checked.hierarchy
  _ = checked.move(0, [])
  for _ in 0..3 { expect checked.hierarchy.add([], [0]) == plain.add([], [0]) }
}

test "edits keep to the rules, and say exactly what they changed" (count: Count, seed: Int) {
  set_time_limit(120s)

  var rng = random.new(seed), checked = Checked.of(shapes.tangle(count, seed))
  for step in 1..=60 {
    _ = checked.attempt(draw_change(edit rng, checked.model))
    if step % 20 == 0 { checked.expect_agreement() }
  }

  expect_nearest(checked, edit rng)
}

test "edits to wide codes keep to the rules, and say exactly what they changed" {
  set_time_limit(120s)

  var rng = random.new(each(0..4)), checked = Checked.of(shapes.two_chains(each(257, 380)))
  expect checked.hierarchy.word_count() > 8
  for _ in 0..20 { _ = checked.attempt(draw_change(edit rng, checked.model)) }
  checked.expect_agreement()
  expect_nearest(checked, edit rng)
}

test "pinned tests last through any calls, and every report is exact" (count: Count, seed: Int) {
  set_time_limit(120s)

  var rng = random.new(seed), checked = Checked.of(shapes.tangle(count, seed))
  for step in 1..=40 {
    if rng.choice(checked.model.categories()) is some(category) { _ = checked.pin(category) }
    _ = checked.attempt(draw_change(edit rng, checked.model))
    if rng.chance(0.4) and rng.choice(checked.model.pinned.keys()) is some(category) {
      checked.unpin(category)
    }

    if step % 20 == 0 { checked.expect_agreement() }
  }

  expect_nearest(checked, edit rng)
}

fn expect_nearest(checked: Checked, edit rng: random.Rng) {
  categories = checked.model.categories()
  for _ in 0..50 {
    checked.expect_nearest(rng.choice(categories) else return, rng.choice(categories) else return)
  }
}
