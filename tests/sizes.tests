// No claim says that codes are short, so these check that additions keep them so.
import ancestry { Hierarchy }
import ../bench/samples
import ./shapes

test "a line of descent takes about a bit for each category, however many others came first" {
  var hierarchy = Hierarchy.new()
  for _ in 0..4000 { _ = hierarchy.add([]) }

  var lowest = 0
  for _ in 0..200 { lowest = hierarchy.add([lowest]).category }
  expect hierarchy.word_count() == 4  // The last has 201 ancestors, so it can't be fewer.
}

test "a hierarchy that changes shape as it grows stays near its packed size" (seed: Int) {
  set_time_limit(120s)

  // At worst, a level that `of` would give 2 bits gets fields of 1, 3 and 5. Most draws are far
  // below this limit.
  parents = shapes.patchwork(seed)
  most_words = 4 * Hierarchy.of(parents).word_count() + 2
  expect samples.grown(parents).word_count() <= most_words
  expect samples.linked(parents).word_count() <= most_words
}
