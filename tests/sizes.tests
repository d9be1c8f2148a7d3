// No claim says that codes are short, so these check how wide they get.
import ancestry { Hierarchy }
import ../bench/samples
import ./shapes

test "a line of descent takes about a bit for each category, however many others came first" {
  var hierarchy = Hierarchy.new()
  for _ in 0..4000 { _ = hierarchy.add([]) }

  var lowest = 0
  for _ in 0..200 { lowest = hierarchy.add([lowest]).category }
  expect hierarchy.word_count() == 4  // The last has 201 ancestors, so it can't be fewer.
}

test "a hierarchy that changes shape as it grows stays near its packed size" (seed: Int) {
  set_time_limit(120s)

  // At worst, a level that `of` would give 2 bits gets fields of 1, 3 and 5. Most draws are far
  // below this limit.
  parents = shapes.patchwork(seed)
  most_words = 4 * Hierarchy.of(parents).word_count() + 2
  expect samples.grown(parents).word_count() <= most_words
  expect samples.linked(parents).word_count() <= most_words
}

// NOTES.md asks the owner about this. It's the rule about fields that makes these codes wide.
test "a few dozen parents each can be enough to need a bit for every root" {
  // The roots are the points of a grid that wraps around, and each other category is below the
  // points of one line. Any two points are on a line, so no two can share a field.
  side = 37
  var parents = List.filled(side * side, List<Int>())
  for start in 0..side {
    parents.push(List.filled_by(side, y => start * side + y))
    for slope in 0..side {
      parents.push(List.filled_by(side, x => x * side + (start + slope * x) % side))
    }
  }

  expect Hierarchy.of(parents).word_count() == (side * side).ceil_div(64)
}
