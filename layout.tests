test "a field goes in the first word that has room for all of it" {
  var layout = Layout.new()
  expect layout.add_field(60) == Place { word: 0, top: 59 }
  expect layout.add_field(5) == Place { word: 1, top: 4 }
  expect layout.add_field(4) == Place { word: 0, top: 63 }
  expect layout.add_field(64) == Place { word: 2, top: 63 }
  expect layout.word_count() == 3
}

test "fields never overlap" (widths: List<Width>) {
  var layout = Layout.new(), tests = List<Test>()
  for width in widths {
    added = layout.assign(layout.add_field(width), tests.size)
    expect added.mask.count_ones() == width
    expect tests.all(other => other.word != added.word or (other.mask & added.mask) == 0)
    tests.push(added)
  }
}

fn bit_test(word: Size, bit: Bit) -> Test {
  Test { word, mask: u64(1) << bit, value: u64(1) << bit }
}

test "fields fill the gaps around pinned bits" {
  pins = Map.of_pairs([(7, bit_test(2, 0)), (8, bit_test(0, 63)), (9, bit_test(0, 5))])
  var layout = Layout.around(pins)
  expect layout.add_field(6) == Place { word: 0, top: 11 }
  expect layout.add_field(3) == Place { word: 0, top: 2 }
  expect layout.add_field(2) == Place { word: 0, top: 4 }
  expect layout.add_field(52) == Place { word: 1, top: 51 }
  expect layout.add_field(51) == Place { word: 0, top: 62 }
  expect layout.add_field(63) == Place { word: 2, top: 63 }
  expect layout.word_count() == 3
  for category, held in pins {
    expect layout.member(place_of(held), u64.max_value()) == category
  }
}

test "a gap has no room, and is no reason for a wider field" {
  var layout = Layout.around(Map.of_pairs([(0, bit_test(0, 63))]))
  expect not layout.can_share([1 << 63])
  expect layout.find_room([1 << 63]) == Place { word: 0, top: 0 }
}

test "fields never overlap each other or a pinned bit" (pinned: List<u8>, widths: List<Width>) {
  pins = Map.of(pinned, bit => (Int(bit), bit_test(bit / 64, bit % 64)))
  var layout = Layout.around(pins), tests = pins.values()
  for width in widths {
    added = layout.assign(layout.add_field(width), 256 + tests.size)
    expect added.mask.count_ones() == width
    expect tests.all(other => other.word != added.word or (other.mask & added.mask) == 0)
    tests.push(added)
  }
}

test "a field of two bits tells three categories apart" {
  var layout = Layout.new()
  _ = layout.add_field(3)
  place = layout.add_field(2)
  for (category, value) in [(70, u64(0b01_000)), (80, 0b10_000), (90, 0b11_000)] {
    expect layout.assign(place, category) == Test { word: 0, mask: 0b11_000, value }
    expect layout.member(place, value | 0b111) == category
  }
}

test "a value that's released is assigned again" {
  var layout = Layout.new()
  _ = layout.add_field(1)
  place = layout.add_field(2)
  tests = [0, 1, 2].map(category => layout.assign(place, category))
  layout.release(tests[1])
  expect layout.find_room([1]) == place
  expect layout.assign(place, 9) == tests[1]
  expect tests.map(each => layout.member(place, each.value)) == [0, 9, 2]
}

test "the last value to be released is the first to be assigned" {
  var layout = Layout.new()
  place = layout.add_field(3)
  tests = [0, 1, 2].map(category => layout.assign(place, category))
  for at in [1, 0, 2] { layout.release(tests[at]) }
  expect [7, 8, 9, 10].map(category => layout.assign(place, category).value) == [3, 1, 2, 4]
  expect [u64(1), 2, 3, 4].map(value => layout.member(place, value)) == [8, 9, 7, 10]
}

test "room is found in the roomiest field that isn't taken" {
  var layout = Layout.new()
  narrow = layout.add_field(2)
  wide = layout.add_field(4)
  expect layout.find_room([0]) == wide
  expect layout.find_room([0b0010_00]) == narrow
  expect layout.find_room([0b0010_01]) == Place { word: 0, top: 6 }
}

test "room can be looked for without adding a field" {
  var layout = Layout.new()
  _ = layout.assign(layout.add_field(1), 0)
  _ = layout.add_field(2)
  expect layout.has_room([0b00_1]) and layout.can_share([0b00_1])
  expect not layout.has_room([0b10_0]) and layout.can_share([0b10_0])
  expect not layout.has_room([0b10_1]) and not layout.can_share([0b10_1])
}

test "categories that could all share a field get ever wider ones" {
  var layout = Layout.new(), widths = List<Int>()
  for category in 0..5000 {
    widths.push(layout.assign(layout.find_room([0]), category).mask.count_ones())
  }

  widths.dedup()
  expect widths == [1, 3, 5, 7, 9, 11, 13]
}

test "a full field is the reason for only one wider field" {
  var layout = Layout.new()
  _ = layout.assign(layout.add_field(1), 0)
  successor = layout.assign(layout.find_room([0]), 1)
  expect successor.mask == 0b111_0
  expect layout.find_room([successor.value]) == Place { word: 0, top: 4 }
}

test "only a field of one bit that's in use has a sole member" {
  var layout = Layout.new()
  (narrow, wide) = (layout.add_field(1), layout.add_field(2))
  for category in 0..3 { _ = layout.assign(wide, category) }
  expect layout.sole_member(narrow) is none and layout.sole_member(wide) is none

  held = layout.assign(narrow, 7)
  expect layout.sole_member(narrow) == 7
  layout.release(held)
  expect layout.sole_member(narrow) is none
}
