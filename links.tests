test "links are kept in both directions, once each" {
  links = Links.of([[2, 1, 2], [2], []])
  expect [0, 1, 2].map(category => copy links.parents(category)) == [[1, 2], [2], []]
  expect [0, 1, 2].map(category => copy links.children(category)) == [[], [0], [0, 1]]
  expect links.parents_first() == [2, 1, 0]
}

test "a parent has to exist" {
  expect Links.of([[], [2]]) fails :unknown(2)
  expect Links.of([[-1]]) fails :unknown(-1)
}

test "a cycle is named, without the categories that only hang from it" {
  expect Links.of([[0]]).parents_first() fails :cycle([0])
  expect Links.of([[1], [2], [3], [1]]).parents_first() fails :cycle([1, 2, 3])
}
