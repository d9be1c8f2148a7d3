import ancestry { Changes, NoLink, Refusal }
import random
import ./checked { Checked }
import ./shapes { Count, pick }

// Animal 0, mammal 1, flier 2, dog 3, crow 4, bat 5 and fruit bat 6.
const zoo_parents: List<List<Int>> = [[], [0], [0], [1], [2], [1, 2], [5]]

test "removing a link takes its ancestors from the child's descendants too" {
  var zoo = Checked.of(zoo_parents)
  expect zoo.hierarchy.nearest_common_ancestors(6, 4) == [2] and zoo.hierarchy.children(2) == [4, 5]
  expect zoo.remove_parent(5, 2) == Changes { codes: [5, 6] }
  expect zoo.kinds(6) == [0, 1, 5, 6]
  expect zoo.hierarchy.nearest_common_ancestors(6, 4) == [0] and zoo.hierarchy.children(2) == [4]
  zoo.expect_agreement()
}

test "an ancestor stays while another link reaches it" {
  var zoo = Checked.of(zoo_parents)
  expect zoo.add_parent(3, 0) == Changes {}
  expect zoo.remove_parent(3, 0) == Changes {}
  expect zoo.add_parent(3, 0) == Changes {}
  expect zoo.remove_parent(3, 1) == Changes { codes: [3] }
  expect zoo.kinds(3) == [0, 3]
  zoo.expect_agreement()
}

test "a descendant with its own link to a lost ancestor isn't reported" {
  var zoo = Checked.of(zoo_parents)
  _ = zoo.add_parent(6, 2)
  expect zoo.remove_parent(5, 2) == Changes { codes: [5] }
  zoo.expect_agreement()
}

test "only a direct link can be removed" {
  var zoo = Checked.of(zoo_parents)
  expect zoo.remove_parent(6, 1) fails NoLink { child: 6, parent: 1 }
  expect zoo.remove_parent(5, 6) fails NoLink { child: 5, parent: 6 }
  expect zoo.remove_parent(6, 6) fails NoLink { child: 6, parent: 6 }
  expect zoo.remove_parent(6, 9) fails :unknown(9)
  expect zoo.remove_parent(-1, 9) fails :unknown(-1)
  zoo.expect_agreement()
}

test "edits keep to the rules, and say exactly what they changed" (count: Count, seed: Int) {
  set_time_limit(120s)

  var rng = random.new(seed), checked = Checked.of(shapes.tangle(count, seed))
  for step in 1..=60 {
    change_at_random(edit checked, edit rng)
    if step % 20 == 0 { checked.expect_agreement() }
  }

  expect_nearest(checked, edit rng)
}

test "edits to wide codes keep to the rules, and say exactly what they changed" {
  set_time_limit(120s)

  var rng = random.new(each(0..4)), checked = Checked.of(shapes.two_chains(each(257, 380)))
  expect checked.hierarchy.word_count() > 8
  for _ in 0..20 { change_at_random(edit checked, edit rng) }
  checked.expect_agreement()
  expect_nearest(checked, edit rng)
}

fn change_at_random(edit checked: Checked, edit rng: random.Rng) {
  size = checked.hierarchy.size()
  (category, other) = (rng.below(size + 1), rng.below(size + 1))
  (parents, children) = (pick(edit rng, size, 3), pick(edit rng, size, 2))

  // These are the links that a refused cycle may use.
  var proposed = copy checked.model
  proposed.parents.push([])
  {
    match rng.below(8) {
      0 => _ = checked.repack()
      1 | 2 => {
        proposed.parents[size] = parents
        for child in children { proposed.parents[child].push(size) }
        _ = checked.add(parents, children)
      }
      3 | 4 => {
        proposed.parents[category].push(other)
        _ = checked.add_parent(category, other)
      }
      else => {
        parent = rng.choice(proposed.parents[category] + [other]) else other
        _ = checked.remove_parent(category, parent)
      }
    }
  } catch refusal {
    match refusal {
      Refusal(:unknown(named)) => expect not checked.model.has(named)
      Refusal(:cycle(cycle)) => expect proposed.is_cycle(cycle)
      NoLink { child, parent } =>
        expect child == category and not proposed.parents[child].has(parent)
    }
  }
}

fn expect_nearest(checked: Checked, edit rng: random.Rng) {
  categories = checked.model.categories()
  for _ in 0..50 {
    (a, b) = (rng.choice(categories) else return, rng.choice(categories) else return)
    expect checked.hierarchy.nearest_common_ancestors(a, b)
      == checked.model.nearest_common_ancestors(a, b)
  }
}
