// No claim says that codes are short, so these check that additions keep them so.
import ancestry { Hierarchy }

test "a line of descent takes about a bit for each category, however many others came first" {
  var hierarchy = Hierarchy.new()
  for _ in 0..4000 { _ = hierarchy.add([]) }

  var lowest = 0
  for _ in 0..200 { lowest = hierarchy.add([lowest]).category }
  expect hierarchy.word_count() == 4  // The last has 201 ancestors, so it can't be fewer.
}
