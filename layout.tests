test "a field goes in the first word that has room for all of it" {
  var layout = Layout.new()
  expect layout.add_field(60) == Place { word: 0, top: 59 }
  expect layout.add_field(5) == Place { word: 1, top: 4 }
  expect layout.add_field(4) == Place { word: 0, top: 63 }
  expect layout.add_field(64) == Place { word: 2, top: 63 }
  expect layout.word_count() == 3
}

test "fields never overlap" (widths: List<Width>) {
  var layout = Layout.new(), tests = List<Test>()
  for width in widths {
    added = layout.assign(layout.add_field(width), tests.size)
    expect added.mask.count_ones() == width
    expect tests.all(other => other.word != added.word or (other.mask & added.mask) == 0)
    tests.push(added)
  }
}

test "a field of two bits tells three categories apart" {
  var layout = Layout.new()
  _ = layout.add_field(3)
  place = layout.add_field(2)
  for (category, value) in [(70, u64(0b01_000)), (80, 0b10_000), (90, 0b11_000)] {
    expect layout.assign(place, category) == Test { word: 0, mask: 0b11_000, value }
    expect layout.member(place, [value | 0b111]) == category
  }
}
