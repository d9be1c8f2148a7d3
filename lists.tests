type Few = Int where 0 <= it < 5

test "lists keep their items, in whatever order they grow" (room: [Few; 4], pushes: List<Few>) {
  var lists = Lists.with_room(room.map(capacity => u32(capacity)), -1)
  var model = List.filled(5, List<Int>())
  lists.add_lists(1)
  for item, list in pushes {
    lists.push(list, item)
    model[list].push(item)
  }

  expect List.filled_by(lists.count(), list => copy lists.get(list)) == model
}

test "lists keep their order as items come and go" (steps: List<(Few, Few)>) {
  var lists = Lists.with_room([0, 1, 2, 3, 4], -1), model = List.filled(5, List<Int>())
  for item, (list, at) in steps {
    if at < model[list].size {
      lists.remove(list, at)
      _ = model[list].remove(at)
    } else {
      lists.push(list, item)
      model[list].push(item)
    }
  }

  expect List.filled_by(lists.count(), list => copy lists.get(list)) == model
}

test "two lists that grow in turn leave few gaps" {
  var lists = Lists.with_room([0, 0], 0)
  for item in 0..10_000 { lists.push(item % 2, item) }
  expect lists.items.size < 40_000
}

test "items that pass from list to list leave little room behind" {
  var lists = Lists.with_room([0], 0)
  for item in 0..100 { lists.push(0, item) }
  for list in 1..=200 {
    lists.add_lists(1)
    for item in copy lists.get(list - 1) {
      lists.remove(list - 1, 0)
      lists.push(list, item)
    }
  }

  expect lists.get(200) == List.filled_by(100, item => item)
  expect lists.items.size <= 4 * 100 + lists.count()
}
