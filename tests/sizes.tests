// No claim says that codes are short, so these check how wide they get.
import ancestry { Changes, Hierarchy }
import random
import ../bench/samples
import ./comparisons { differences }
import ./shapes { zoo_parents }

test "a line of descent takes about a bit for each category, however many others came first" {
  var hierarchy = Hierarchy.new()
  for _ in 0..4000 { _ = hierarchy.add([]) }

  var lowest = 0
  for _ in 0..200 { lowest = hierarchy.add([lowest]).category }
  expect hierarchy.word_count() == 4  // The last has 201 ancestors, so it can't be fewer.
}

test "a hierarchy that changes shape as it grows stays near its packed size" (seed: Int) {
  set_time_limit(120s)

  // At worst, a level that `of` would give 2 bits gets fields of 1, 3 and 5. Most draws are far
  // below this limit.
  parents = shapes.patchwork(seed)
  most_words = 4 * Hierarchy.of(parents).word_count() + 2
  expect samples.grown(parents).word_count() <= most_words
  expect samples.linked(parents).word_count() <= most_words
}

test "the room of removed categories is used again" {
  set_time_limit(120s)

  zoo = Hierarchy.of(zoo_parents)
  var hierarchy = copy zoo, word_counts = List<Int>()
  for round in 1..=1000 {
    var chain = List<Int>()
    for _ in 0..100 {
      chain.push(hierarchy.add([chain.last() else 3]).category)
      expect differences(zoo, hierarchy) == Changes {}
    }

    if round % 2 == 0 { chain.reverse() }
    for category in chain {
      _ = hierarchy.remove(category)
      expect differences(zoo, hierarchy) == Changes {}
    }

    word_counts.push_unique(hierarchy.word_count())
  }

  expect word_counts == [2]
  expect hierarchy.size() == 100_007 and hierarchy.remaining_count() == 7

  // Nor do they take any room once it's repacked.
  expect hierarchy.repack() == Changes {} and hierarchy.word_count() == 1
}

// An old leaf may be moved to the top, or a new category added or linked there.
type Promotion = moved | added | linked

test "categories that have each been at the top for a while don't keep a bit each" {
  (promotion, leaf_count) = each(
    (Promotion.moved, 1000),
    (:added, 1000),
    (:linked, 1000),
    (:added, 0),
    (:linked, 0),
    (:added, 3),
  )
  var hierarchy = Hierarchy.of(shapes.star(leaf_count))
  for leaf in 1..=1000 {
    if promotion is :moved {
      _ = hierarchy.move(leaf, [])
      _ = hierarchy.move(0, [leaf])
      _ = hierarchy.move(0, [])
      _ = hierarchy.move(leaf, [0])
    } else {
      top = hierarchy.add([], children: if promotion is :added { [0] } else { [] }).category
      _ = hierarchy.add_parent(0, top)
      _ = hierarchy.remove_parent(0, top)
      _ = hierarchy.add_parent(top, 0)
    }
  }

  expect hierarchy.word_count() == 1
}

type Start = star | tree | class_library
type Raising = added_above | linked_above
type Lowering = unlink_first | link_first | two_moves
type Batch = Int where 1 <= it <= 4

test "interfaces that were once higher up take little more room than if they never were" (
  start: Start,
  raising: Raising,
  lowering: Lowering,
  batch: Batch,
  seed: Int,
) {
  set_time_limit(120s)

  var rng = random.new(seed)
  var direct = samples.grown(match start {
    :star => shapes.star(400)
    :tree => samples.taxonomy(400, 0.0)
    :class_library => samples.class_library(400)
  })

  var pushed = copy direct
  var classes =
    List.filled_by(400, each => each).filter(each => not direct.parents(each).is_empty())
  rng.shuffle(edit classes)
  for group in classes.chunks(batch) {
    bases = group.map(class => draw_ancestor(pushed, class, edit rng))
    interfaces = bases.map(base => raise_interface(edit pushed, base, raising))
    for at, class in group {
      lower_interface(edit pushed, interfaces[at], bases[at], class, lowering)
      _ = direct.add([], [class])
    }
  }

  expect pushed.word_count() <= direct.word_count() + 2
}

test "interfaces that are pushed down together can need a repack" {
  (batch, most_words) = each((40, 11), (1, 2))
  var parents: List<List<Int>> = [[]]
  for _ in 0..50 { parents += [[0]] + List.filled(40, [parents.size]) }

  var hierarchy = Hierarchy.of(parents)
  for base in hierarchy.children(0) {
    for leaves in hierarchy.children(base).chunks(batch) {
      interfaces = leaves.map(_ => raise_interface(edit hierarchy, base, :added_above))
      for at, leaf in leaves {
        lower_interface(edit hierarchy, interfaces[at], base, leaf, :unlink_first)
      }
    }
  }

  expect hierarchy.word_count() <= most_words
  _ = hierarchy.repack()
  expect hierarchy.word_count() == 1
}

// Follows first parents upward, usually all the way.
fn draw_ancestor(hierarchy: Hierarchy, category: Int, edit rng: random.Rng) -> Int {
  var at = hierarchy.parents(category)[0]
  while rng.chance(0.9) and hierarchy.parents(at).first() is some(parent) and parent < 400 {
    at = parent
  }

  at
}

fn raise_interface(edit hierarchy: Hierarchy, base: Int, raising: Raising) -> Int {
  if raising is :added_above { return hierarchy.add([], [base]).category }

  interface = hierarchy.add([]).category
  _ = hierarchy.add_parent(base, interface)
  interface
}

fn lower_interface(edit hierarchy: Hierarchy, interface: Int, from: Int, to: Int, way: Lowering) {
  match way {
    :unlink_first => {
      _ = hierarchy.remove_parent(from, interface)
      _ = hierarchy.add_parent(to, interface)
    }
    :link_first => {
      _ = hierarchy.add_parent(to, interface)
      _ = hierarchy.remove_parent(from, interface)
    }
    :two_moves => {
      _ = hierarchy.move(from, hierarchy.parents(from).filter(parent => parent != interface))
      _ = hierarchy.move(to, hierarchy.parents(to) + [interface])
    }
  }
}

test "categories that have each been pinned for a while don't keep a bit each" {
  var hierarchy = Hierarchy.of(samples.class_library(2165))
  (packed, pin_count) = (hierarchy.word_count(), each(1, 200))
  for category in 0..hierarchy.size() {
    if category >= pin_count { hierarchy.unpin(category - pin_count) }
    _ = hierarchy.pin(category)
  }

  expect hierarchy.word_count() <= packed + pin_count.ceil_div(64)
}

type Widening = chain | many_pins
type Ending = unpinned | removed | unpinned_and_removed

test "pins that have ended leave no width to those made after a repack" (
  widening: Widening,
  endings: [Ending; 3],
  seed: Int,
) {
  set_time_limit(120s)

  var rng = random.new(seed), hierarchy = Hierarchy.of(samples.taxonomy(20, 0.2))
  var extras = List<Int>()
  for _ in 0..300 {
    parent = if widening is :chain { extras.last() else 0 } else { 0 }
    extras.push(hierarchy.add([parent]).category)
  }

  var pinned = if widening is :many_pins { copy extras } else { [] }
  pinned += shapes.pick(edit rng, 20, 8) + [19]
  for category in pinned { _ = hierarchy.pin(category) }
  if widening is :chain {
    for category in reverse extras { _ = hierarchy.remove(category) }
  }

  _ = hierarchy.repack()
  expect hierarchy.word_count() >= 5

  rng.shuffle(edit pinned)
  for at, category in pinned {
    if not hierarchy.has(category) { continue }
    if endings[at % 3] is not :removed { hierarchy.unpin(category) }
    if endings[at % 3] is not :unpinned { _ = hierarchy.remove(category) }
  }

  // The new pins may be on the same categories, on others, or on new ones that took a late bit.
  for _ in 0..rng.below(3) { _ = hierarchy.add([]) }
  newest = hierarchy.size() - 1
  for category in pinned.first_items(rng.below(3)) + shapes.pick(edit rng, 20, 3) + [newest] {
    if hierarchy.has(category) { _ = hierarchy.pin(category) }
  }

  _ = hierarchy.repack()
  expect hierarchy.word_count() == 1
}

test "pins that were made during a load give back their words when they're made again" {
  set_time_limit(120s)

  tree = Hierarchy.of(samples.taxonomy(5000, 0.0))
  var loaded = Hierarchy.new(), waiting: List<(Int, List<Int>)> = [(0, [])]
  while waiting.pop() is some((next, parents)) {
    category = loaded.add(parents).category
    if category % 25 == 0 { _ = loaded.pin(category) }
    for child in tree.children(next) { waiting.push((child, [category])) }
  }

  _ = loaded.repack()
  expect loaded.word_count() <= 9

  for category in 0..5000 by 25 {
    loaded.unpin(category)
    _ = loaded.pin(category)
  }

  _ = loaded.repack()
  expect loaded.word_count() == 5
}

// It's the rule about fields that makes these codes wide, and it outranks short codes.
test "a few dozen parents each can be enough to need a bit for every root" {
  // The roots are the points of a grid that wraps around, and each other category is below the
  // points of one line. Any two points are on a line, so no two can share a field.
  side = 37
  var parents = List.filled(side * side, List<Int>())
  for start in 0..side {
    parents.push(List.filled_by(side, y => start * side + y))
    for slope in 0..side {
      parents.push(List.filled_by(side, x => x * side + (start + slope * x) % side))
    }
  }

  expect Hierarchy.of(parents).word_count() == (side * side).ceil_div(64)
}
