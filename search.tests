import ./tests/model { Model }
import ./tests/shapes { Count }

test "a descendant is found once, however many paths lead to it" {
  links = Links.of([[], [0], [0], [1, 2], [3]])
  var search = Search.new()
  search.find_descendants(links, 0)
  expect search.result() == [0, 1, 2, 3, 4]
  search.find_descendants(links, 2)
  expect search.result() == [2, 3, 4]
}

test "a search stops at its limit, even among one category's children" {
  links = Links.of(shapes.star(100))
  var walk = Walk {}
  walk.start(links, 0)
  expect walk.run(links, 2, proof_only(0)) == 101 and walk.count == 1
}

test "the smaller of two large families is found" {
  links = Links.of([[], []] + List.filled(100, [0]) + List.filled(99, [1]))
  var search = Search.new()
  expect search.find_smaller(links, 0, 1) == 1
  expect search.find_smaller(links, 1, 0) == 1
}

test "a family that's compared with itself is found whole" {
  var search = Search.new()
  expect search.find_smaller(Links.of([[], [0]]), 0, 0) == 0 and search.result() == [0, 1]
}

test "a family that grows can stop being the smaller" {
  var links = Links.of([[], [], [0], [1], [1], [], []]), search = Search.new()
  expect search.find_smaller(links, 0, 1) == 0
  for child in [5, 6] { links.connect(child, 2) }
  expect search.find_smaller(links, 0, 1) == 1 and search.result() == [1, 3, 4]
}

test "a family that shrinks can become the smaller" {
  var links = Links.of([[], [], [0], [1], [1], [1]]), search = Search.new()
  expect search.find_smaller(links, 0, 1) == 0
  for child in [3, 4, 5] { links.disconnect(child, 1) }
  search.forget()
  expect search.find_smaller(links, 0, 1) == 1 and search.result() == [1]
}

test "the smaller family is found whole, and the first wins a tie" (count: Count, seed: Int) {
  model = Model { parents: shapes.tangle(count, seed) }
  var families = List.filled(count, List<Id>())
  for heir in 0..count {
    for ancestor in model.ancestors(heir) { families[ancestor].push(Id(heir)) }
  }

  links = Links.of(model.parents)
  var search = Search.new()
  for a in 0..count {
    for b in a % 11..count by 11 {
      expected = if families[a].size <= families[b].size { a } else { b }
      expect search.find_smaller(links, a, b) == expected
      expect search.result().sorted() == families[expected]
    }
  }
}
