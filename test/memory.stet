// Replaces the root of a star 10,000 times, and checks the peak memory of this process.
import ancestry { Hierarchy }
import unix { Process }
import ../tests/shapes
import ./mistakes { Mistake, check_kinds }

const leaf_count = 5000
const rounds = 10_000
const most_bytes = 40_000_000

fn main() {
  for is_repacked in [false, true] {
    var star = Hierarchy.of(shapes.star(leaf_count)), root = 0
    for round in 1..=rounds {
      leaves = star.children(root)
      _ = star.remove(root)
      root = star.add([], leaves).category
      if is_repacked and round % 1000 == 0 { _ = star.repack() }
    }

    check_star(star, root)
    :ok(_, _, peak) = Process.resource_usage() else fail Mistake { what: "can't read the peak" }
    if peak >= most_bytes { fail Mistake { what: "the peak is {peak} bytes" } }
  }
}

fn check_star(star: Hierarchy, root: Int) {
  if root != leaf_count + rounds or star.remaining_count() != leaf_count + 1 {
    fail Mistake { what: "the root is {root}, and {star.remaining_count()} remain" }
  }

  for leaf in 1..=leaf_count { check_kinds(star, leaf, [leaf, root]) }
}
