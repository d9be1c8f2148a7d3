test "links are kept in both directions, once each" {
  links = Links.of([[2, 1, 2], [2], []])
  expect links.parents == [[1, 2], [2], []]
  expect links.children == [[], [0], [0, 1]]
  expect links.parents_first() == [2, 1, 0]
}

test "a parent has to exist" {
  expect Links.of([[], [2]]) fails :unknown(2)
  expect Links.of([[-1]]) fails :unknown(-1)
}

test "a cycle is named, without the categories that only hang from it" {
  expect Links.of([[0]]).parents_first() fails :cycle([0])
  expect Links.of([[1], [2], [3], [1]]).parents_first() fails :cycle([1, 2, 3])
}

test "a descendant is found once, however many paths lead to it" {
  links = Links.of([[], [0], [0], [1, 2], [3]])
  expect links.descendants(0) == [0, 1, 2, 3, 4]
  expect links.descendants(0, limit: 2) == [0, 1]
}

test "the smaller of two large families is found" {
  links = Links.of([[], []] + List.filled(100, [0]) + List.filled(99, [1]))
  expect links.smaller(0, 1) == 1 and links.smaller(1, 0) == 1
}

expect "{Refusal.unknown(7)}" == "there is no category 7"
expect "{Refusal.cycle([1, 2])}" == "the categories [1, 2] would form a cycle"
