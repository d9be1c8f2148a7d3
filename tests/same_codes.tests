import ancestry { Hierarchy }
import random
import ../bench/samples
import ./plain { Encoder }
import ./shapes { Count }

test "random additions give the plain encoder's codes" (count: Count, seed: Int) {
  parents = shapes.tangle(count, seed)
  var rng = random.new(seed), hierarchy = Hierarchy.of(parents), encoder = Encoder.of(parents)
  encoder.expect_same_as(hierarchy)

  for step in 1..=30 {
    size = hierarchy.size()
    if size > 0 and rng.chance(0.4) {
      (child, parent) = (rng.below(size), rng.below(size))
      _ = hierarchy.add_parent(child, parent) catch :cycle(_) { continue }
      encoder.add_parent(child, parent)
    } else {
      (above, below) = (shapes.pick(edit rng, size, 4), shapes.pick(edit rng, size, 2))
      _ = hierarchy.add(above, below) catch :cycle(_) { continue }
      encoder.add(above, below)
    }

    if step % 10 == 0 { encoder.expect_same_as(hierarchy) }
  }

  encoder.expect_same_as(hierarchy)
  _ = hierarchy.repack()
  encoder.repack()
  encoder.expect_same_as(hierarchy)
}

test "a class library and an ontology get the plain encoder's codes" {
  parents = each(samples.class_library(400), samples.ontology(400))
  var hierarchy = Hierarchy.of(parents[..200]), encoder = Encoder.of(parents[..200])
  for row in parents[200..] {
    _ = hierarchy.add(row)
    encoder.add(row, [])
  }

  encoder.expect_same_as(hierarchy)
}
