import ./tests/model { Model }
import ./tests/shapes { Count }

test "a descendant is found once, however many paths lead to it" {
  links = Links.of([[], [0], [0], [1, 2], [3]])
  var search = Search.new()
  search.find_descendants(links, 0)
  expect search.result() == [0, 1, 2, 3, 4]
  search.find_descendants(links, 2)
  expect search.result() == [2, 3, 4]
}

test "a search stops at its limit, even among one category's children" {
  links = Links.of([List<Int>()] + List.filled(100, [0]))
  var search = Search.new()
  search.start(links, 0)
  expect search.run(links, 2) == 101 and search.result() == [0]
}

test "the smaller of two large families is found" {
  links = Links.of([[], []] + List.filled(100, [0]) + List.filled(99, [1]))
  var search = Search.new(), spare = Search.new()
  expect search.smaller(edit spare, links, 0, 1) == 1
  expect search.smaller(edit spare, links, 1, 0) == 1
}

test "the smaller family is found whole, and the first wins a tie" (count: Count, seed: Int) {
  model = Model { parents: shapes.tangle(count, seed) }
  var families = List.filled(count, List<Id>())
  for heir in 0..count {
    for ancestor in model.ancestors(heir) { families[ancestor].push(Id(heir)) }
  }

  links = Links.of(model.parents)
  var search = Search.new(), spare = Search.new()
  for a in 0..count {
    for b in a % 11..count by 11 {
      expected = if families[a].size <= families[b].size { a } else { b }
      expect search.smaller(edit spare, links, a, b) == expected
      expect search.result().sorted() == families[expected]
    }
  }
}
