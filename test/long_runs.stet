// Checks how wide the codes are after thousands of edits and pins that leave a hierarchy shallow.
import ancestry { Hierarchy, Test }
import ../bench/samples
import ../tests/shapes { zoo_parents }
import ./mistakes { Mistake, check_kinds, check_width, remaining }

fn main() {
  push_down_in_star(by_moves: false, pin_count: 0)
  push_down_in_star(by_moves: true, pin_count: 0)
  push_down_in_star(by_moves: false, pin_count: 20)
  push_down_in_library()
  for length in [200, 5000] {
    for next in [6, 4] { replace_late_pin(length, next) }
  }

  replace_late_pins_in_library()
}

fn push_down_in_star(by_moves: Bool, pin_count: Size) {
  count = 2500
  var star = Hierarchy.of(shapes.star(count)), kept = Map<Int, Test>()
  for leaf in 1..=count {
    interface = star.add([], [0]).category
    if by_moves {
      _ = star.move(0, [])
      _ = star.move(leaf, [0, interface])
    } else {
      _ = star.remove_parent(0, interface)
      _ = star.add_parent(leaf, interface)
    }

    if leaf <= pin_count {
      _ = star.pin(interface)
      kept[interface] = star.test_for(interface)
    }
  }

  check_width("the star", star, 4)
  check_kinds(star, 0, [0])
  for leaf in 1..=count { check_kinds(star, leaf, [0, leaf, count + leaf]) }
  for interface, held in kept {
    check_pin(star, interface, held, [interface - count, interface])
  }
}

fn push_down_in_library() {
  var library = Hierarchy.of(samples.class_library(5000))
  leaves = remaining(library).filter(each => each % 10 != 0 and library.children(each).is_empty())
  for leaf in leaves.last_items(1000) {
    interface = library.add([], [1]).category
    _ = library.remove_parent(1, interface)
    _ = library.add_parent(leaf, interface)
  }

  check_width("the class library", library, 6)
}

fn replace_late_pin(chain_length: Size, next: Int) {
  var zoo = Hierarchy.of(zoo_parents)
  pin_beside_chain(edit zoo, 3, chain_length, [4])
  _ = zoo.repack()
  zoo.unpin(4)
  _ = zoo.pin(next)
  kept = zoo.test_for(next)
  _ = zoo.repack()

  check_width("the zoo", zoo, 1)
  check_pin(zoo, next, kept, [next])
  pinned = remaining(zoo).filter(category => zoo.is_pinned(category))
  if pinned != [next] { fail Mistake { what: "{pinned} are pinned" } }
}

fn replace_late_pins_in_library() {
  var library = Hierarchy.of(samples.class_library(5000))
  pin_beside_chain(edit library, 1, 5000, List.filled_by(200, k => 4000 + k))
  for k in 0..200 {
    _ = library.repack()
    library.unpin(4000 + k)
    _ = library.pin(3000 + k)
  }

  _ = library.repack()
  check_width("the class library with new pins", library, 7)
}

// Pins some categories while a chain makes the codes wide, and then removes it.
fn pin_beside_chain(edit hierarchy: Hierarchy, top: Int, length: Size, pinned: [Int]) {
  var chain = List<Int>()
  for _ in 0..length { chain.push(hierarchy.add([chain.last() else top]).category) }
  for category in pinned { _ = hierarchy.pin(category) }
  for category in reverse chain { _ = hierarchy.remove(category) }
}

fn check_pin(hierarchy: Hierarchy, category: Int, kept: Test, expected: [Int]) {
  passing = remaining(hierarchy).filter(other => kept.passes(hierarchy.code(other)))
  if hierarchy.test_for(category) != kept or passing != expected {
    fail Mistake { what: "the test of {category} has changed, or is passed by {passing}" }
  }
}
