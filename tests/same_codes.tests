import ancestry { Hierarchy, Refusal }
import random
import ../bench/samples
import ./plain { Encoder }
import ./shapes { Count }

test "random additions give the plain encoder's codes" (count: Count, seed: Int) {
  parents = shapes.tangle(count, seed)
  var rng = random.new(seed), hierarchy = Hierarchy.of(parents), encoder = Encoder.of(parents)
  encoder.expect_same_as(hierarchy)

  for step in 1..=30 {
    size = hierarchy.size()
    if size > 0 and rng.chance(0.4) {
      (child, parent) = (rng.below(size), rng.below(size))
      _ = hierarchy.add_parent(child, parent) catch :cycle(_) { continue }
      encoder.add_parent(child, parent)
    } else {
      (above, below) = (shapes.pick(edit rng, size, 4), shapes.pick(edit rng, size, 2))
      _ = hierarchy.add(above, below) catch :cycle(_) { continue }
      encoder.add(above, below)
    }

    if step % 10 == 0 { encoder.expect_same_as(hierarchy) }
  }

  encoder.expect_same_as(hierarchy)
  _ = hierarchy.repack()
  encoder.repack()
  encoder.expect_same_as(hierarchy)
}

test "random edits give the plain encoder's codes" (count: Count, seed: Int) {
  set_time_limit(120s)

  parents = shapes.tangle(count, seed)
  var rng = random.new(seed), hierarchy = Hierarchy.of(parents), encoder = Encoder.of(parents)
  for step in 1..=40 {
    // tests/edits.tests checks the refusals.
    change_both(edit hierarchy, edit encoder, edit rng) catch Refusal(_) {}
    if step % 10 == 0 { encoder.expect_same_as(hierarchy) }
  }
}

test "random pins give the plain encoder's codes" (count: Count, seed: Int) {
  set_time_limit(120s)

  parents = shapes.tangle(count, seed)
  var rng = random.new(seed), hierarchy = Hierarchy.of(parents), encoder = Encoder.of(parents)
  var ever_pinned = List<Int>()
  for step in 1..=40 {
    change_both(edit hierarchy, edit encoder, edit rng) catch Refusal(_) {}
    category = rng.below(hierarchy.size() + 1)
    if hierarchy.has(category) {
      _ = hierarchy.pin(category)
      encoder.pin(category)
      ever_pinned.push(category)
    }

    if rng.chance(0.5) and rng.choice(ever_pinned) is some(other) and hierarchy.has(other) {
      hierarchy.unpin(other)
      encoder.unpin(other)
    }

    if step % 10 == 0 { encoder.expect_same_as(hierarchy) }
  }
}

test "pins in wide codes give the plain encoder's codes" (seed: Int) {
  set_time_limit(120s)

  parents = shapes.chain(70) + List.filled(20, [0])
  var rng = random.new(seed), hierarchy = Hierarchy.of(parents), encoder = Encoder.of(parents)
  for _ in 0..80 {
    category = rng.below(parents.size)
    if not hierarchy.has(category) { continue }

    if hierarchy.is_pinned(category) {
      hierarchy.unpin(category)
      encoder.unpin(category)
    } else {
      _ = hierarchy.pin(category)
      encoder.pin(category)
    }

    change_both(edit hierarchy, edit encoder, edit rng) catch Refusal(_) {}
  }

  encoder.expect_same_as(hierarchy)
}

fn change_both(edit hierarchy: Hierarchy, edit encoder: Encoder, edit rng: random.Rng) {
  size = hierarchy.size()
  (category, other) = (rng.below(size + 1), rng.below(size + 1))
  (above, below) = (shapes.pick(edit rng, size, 3), shapes.pick(edit rng, size, 2))
  match rng.below(20) {
    0 => {
      _ = hierarchy.repack()
      encoder.repack()
    }
    1..=4 => {
      _ = hierarchy.add(above, below)
      encoder.add(above, below)
    }
    5..=8 => {
      _ = hierarchy.add_parent(category, other)
      encoder.add_parent(category, other)
    }
    9..=11 => {
      _ = hierarchy.remove(category)
      encoder.remove(category)
    }
    12..=14 if hierarchy.has(category) => {
      parent = rng.choice(hierarchy.parents(category)) else return
      _ = hierarchy.remove_parent(category, parent)
      encoder.remove_parent(category, parent)
    }
    else => {
      _ = hierarchy.move(category, above)
      encoder.move(category, above)
    }
  }
}

test "a class library and an ontology get the plain encoder's codes" {
  parents = each(samples.class_library(400), samples.ontology(400))
  var hierarchy = Hierarchy.of(parents[..200]), encoder = Encoder.of(parents[..200])
  for row in parents[200..] {
    _ = hierarchy.add(row)
    encoder.add(row, [])
  }

  encoder.expect_same_as(hierarchy)
}
