// Checks that some calls don't slow down others. It compares the processor times of two runs, so
// it doesn't depend on how fast or how busy the machine is.
import ancestry { Hierarchy }
import unix { Process }
import ../bench/samples
import ../tests/shapes { zoo_parents }
import ./mistakes { Mistake, check_kinds }

fn main() {
  compare("a chain after an idle move", 2, is_moved => grow_chain(is_moved))
  compare("unpinning before removing", 3, is_unpinned => load_and_unload(is_unpinned))
  for order in every_order {
    for batch in [1, 50] {
      compare("calls {order} on {batch}", 8, is_long => churn(order, batch, is_long))
    }
  }

  for base in Base.all {
    for growth in Growth.all {
      compare("{growth.name} on {base.name}", 3, is_edited => grow(base, growth, is_edited))
    }
  }
}

type Base = one_category | tree | class_library | pinned_tree | leaf_with_many_parents
type Growth = chain | linked_chain | comb | fan

// Puts 1,000 categories above a root, perhaps after a removal and with an idle move of each.
fn grow(base: Base, growth: Growth, is_edited: Bool) {
  var hierarchy = Hierarchy.of(match base {
    :one_category => [[]]
    :tree | :pinned_tree => samples.taxonomy(1000, 0.0)
    :class_library => samples.class_library(1000)
    :leaf_with_many_parents => shapes.star(1000)
  })

  if base is :pinned_tree {
    for category in 500..1000 { _ = hierarchy.pin(category) }
  } else if base is :leaf_with_many_parents {
    for _ in 0..1000 { _ = hierarchy.add([], [1000]) }
  }

  if is_edited { _ = hierarchy.remove(hierarchy.add([0]).category) }

  var top = if base is :class_library { 1 } else { 0 }
  for _ in 0..1000 {
    added = hierarchy.add([], if growth is :linked_chain { [] } else { [top] }).category
    if growth is :linked_chain { _ = hierarchy.add_parent(top, added) }
    if growth is :comb { _ = hierarchy.add([added]) }
    if is_edited { _ = hierarchy.move(added, []) }
    if growth is not :fan { top = added }
  }
}

fn grow_chain(is_moved: Bool) {
  var chain = Hierarchy.new()
  var top = chain.add([]).category
  if is_moved { _ = chain.move(top, []) }
  for _ in 1..5000 { top = chain.add([], [top]).category }

  check_kinds(chain, 0, List.filled_by(5000, category => category))
  check_kinds(chain, 4999, [4999])
  if chain.word_count() != 79 {
    fail Mistake { what: "the chain has {chain.word_count()} words" }
  }
}

fn load_and_unload(is_unpinned: Bool) {
  var zoo = Hierarchy.of(zoo_parents)
  for _ in 0..1_000_000 {
    category = zoo.add([3]).category
    _ = zoo.pin(category)
    if is_unpinned { zoo.unpin(category) }
    _ = zoo.remove(category)
  }

  counts = (zoo.size(), zoo.remaining_count(), zoo.word_count())
  if counts != (1_000_007, 7, 1) or [0, 1, 2, 3, 4, 5, 6].any(each => zoo.is_pinned(each)) {
    fail Mistake { what: "the zoo has a pin, or its counts are {counts}" }
  }
}

type Call = pin | unpin | move

const every_order: List<List<Call>> = [
  [:pin, :unpin, :move],
  [:pin, :move, :unpin],
  [:unpin, :pin, :move],
  [:unpin, :move, :pin],
  [:move, :pin, :unpin],
  [:move, :unpin, :pin],
]

// Adds and pins a batch of categories, makes three calls on each in some order, and removes them.
// A long run has four times as many rounds.
fn churn(order: [Call], batch: Size, is_long: Bool) {
  var zoo = Hierarchy.of(zoo_parents)
  for _ in 0..(if is_long { 160_000 } else { 40_000 }) / max(batch, 1) {
    categories = List.filled_by(batch, _ => zoo.add([3]).category)
    for call in [Call.pin] + order {
      for category in categories {
        match call {
          :pin => _ = zoo.pin(category)
          :unpin => zoo.unpin(category)
          :move => _ = zoo.move(category, [4])
        }
      }
    }

    for category in categories { _ = zoo.remove(category) }
  }
}

// `work(true)` may take `factor` times as long as `work(false)`, in the best of three tries.
fn compare<E>(name: Str, factor: Int, work: fn(Bool) fails E) fails E | Mistake {
  for attempt in 1..=3 {
    start = processor_time()
    work(false)
    middle = processor_time()
    work(true)
    (plain, other) = (middle - start, processor_time() - middle)
    if other <= plain * factor { return }
    if attempt == 3 {
      fail Mistake { what: "{name} took {other}, against {plain}" }
    }
  }
}

fn processor_time() -> Duration {
  :ok(user, system, _) = Process.resource_usage() else panic("a process can ask for its own time")
  1us * (user + system)
}
