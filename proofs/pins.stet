// Why a pinned category never has to leave its field.

part of encoding

spec fn Encoding.has_unpinned(self, before: Encoding, category: Category) -> Bool {
  every a: Category { @pins.has(a) == (a != category and before.pins.has(a)) }
}

// Whether all that has happened is that one category has been given another test.
spec fn Encoding.has_reseated(self, before: Encoding, category: Category) -> Bool {
  @is_settled()
    and @rows() == before.rows()
    and every a in 0..@size() { (before.tests.get(a) != @tests[a]) == (a == category) }
}

proof fn Encoding.has_promised_tests(self) {
  require @is_settled()
  claim every a: Category {
    if @pins.has(a) {
      @has(a) and @pins.get(a) == @tests[a] and @tests[a].is_flag()
    }
  }
}

proof fn Encoding.pins_share_no_field(self, a: Category, b: Category) {
  require @is_consistent(), @state().is_placed(a), @state().is_placed(b)
  claim if a != b and @tests[b].is_at(@tests[a].word, @tests[a].top()) {
    not @pins.has(a) and not @pins.has(b)
  }

  @flag_is_alone(@tests[a])
  @flag_is_alone(@tests[b])
}

// Only the category that a flag was given to can be in its field.
proof fn Encoding.flag_is_alone(self, held: Test) {
  require are_seated(@tests, @layout), @layout.owner(held) >= 0
  claim every a in 0..@size() {
    if held.is_flag() and @tests[a].is_at(held.word, held.top()) { a == @layout.owner(held) }
  } by {
    @state().has_fields(@layout)
    bits.one_bit_is_flag(@layout.tops[held.word], @tests[a])
  }
}

proof fn Encoding.pins_can_be_kept(self) {
  require @is_settled()
  claim can_keep(@pins, @rows(), @removed)

  // A pinned category is alone in its field, so no two have the same bit.
  prove every a in 0..@size() {
    every b in 0..@size() {
      if @pins.has(a) and @pins.has(b) and a != b {
        not @tests[b].is_at(@tests[a].word, @tests[a].top())
      }
    }
  } by {
    @pins_share_no_field(a, b)
  }
}
