fn sorted_groups(parents: [List<Int>]) -> List<List<Id>> {
  links = Links.of(parents)
  groups(links, links.parents_first()).map(members => members.sorted())
}

test "a tree has a group for each height" {
  expect sorted_groups([[], [0], [0], [1], [1], [3]]) == [[2, 4, 5], [3], [1], [0]]
  expect sorted_groups([[], [], [0], [0], [1]]) == [[2, 3, 4], [0, 1]]
}

test "the two sides of a diamond are kept apart" {
  expect sorted_groups([[], [0], [0], [1, 2]]).map(members => members.size) == [1, 1, 1, 1]
}

test "there can be more groups than a word has bits" {
  chain = List.filled_by(130, category => if category == 0 { List<Int>() } else { [category - 1] })
  expect sorted_groups(chain).size == 130
}

expect sorted_groups([]).is_empty()
