// Compares the package's codes and tests, bit for bit, with those of the slow encoder.
import ancestry { Hierarchy }
import random
import ../bench/samples
import ./calls { Call, draw_addition, draw_change }
import ./checked { Checked }
import ./shapes { Count }
import ./slow_encoder { Encoder }

type Both { checked: Checked, encoder: Encoder }

fn Both.of(parents: [List<Int>]) -> Both {
  Both { checked: Checked.of(parents), encoder: Encoder.of(parents) }
}

// The slow encoder only gets the calls that the package accepts.
fn Both.attempt(edit self, call: Call) {
  if @checked.attempt(call) { @encoder.make(call) }
}

fn Both.expect_same(self) { @encoder.expect_same_as(@checked.hierarchy) }

test "random additions give the slow encoder's codes" (count: Count, seed: Int) {
  var rng = random.new(seed), both = Both.of(shapes.tangle(count, seed))
  both.expect_same()

  for step in 1..=30 {
    both.attempt(draw_addition(edit rng, both.checked.hierarchy.size()))
    if step % 10 == 0 { both.expect_same() }
  }

  both.attempt(:repack)
  both.expect_same()
}

test "random edits give the slow encoder's codes" (count: Count, seed: Int) {
  set_time_limit(120s)

  var rng = random.new(seed), both = Both.of(shapes.tangle(count, seed))
  for step in 1..=40 {
    both.attempt(draw_change(edit rng, both.checked.model))
    if step % 10 == 0 { both.expect_same() }
  }
}

test "random pins give the slow encoder's codes" (count: Count, seed: Int) {
  set_time_limit(120s)

  var rng = random.new(seed), both = Both.of(shapes.tangle(count, seed)), ever_pinned = List<Int>()
  for step in 1..=40 {
    both.attempt(draw_change(edit rng, both.checked.model))
    category = rng.below(both.checked.hierarchy.size() + 1)
    both.attempt(:pin(category))
    if both.checked.model.has(category) { ever_pinned.push(category) }

    if rng.chance(0.5) and rng.choice(ever_pinned) is some(other) { both.attempt(:unpin(other)) }
    if step % 10 == 0 { both.expect_same() }
  }
}

test "pins in wide codes give the slow encoder's codes" (seed: Int) {
  set_time_limit(120s)

  parents = shapes.chain(70) + List.filled(20, [0])
  var rng = random.new(seed), both = Both.of(parents)
  for _ in 0..80 {
    category = rng.below(parents.size)
    if not both.checked.model.has(category) { continue }

    both.attempt(
      if both.checked.model.pinned.has(category) { :unpin(category) } else { :pin(category) }
    )
    both.attempt(draw_change(edit rng, both.checked.model))
  }

  both.expect_same()
}

test "a class library and an ontology get the slow encoder's codes" {
  parents = each(samples.class_library(400), samples.ontology(400))
  var hierarchy = Hierarchy.of(parents[..200]), encoder = Encoder.of(parents[..200])
  for row in parents[200..] {
    _ = hierarchy.add(row)
    encoder.make(:add(row, []))
  }

  encoder.expect_same_as(hierarchy)
}
