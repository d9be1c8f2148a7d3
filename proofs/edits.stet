// What holds during an edit.

part of encoding

// Whether all that has happened is that a category's parents were replaced by some of its
// ancestors.
spec fn Encoding.has_moved_up(self, before: Encoding, category: Category) -> Bool {
  before.is_settled()
    and is_category(category, before.rows(), before.removed)
    and identical(self, Encoding { ..before, links: @links })
    and paths.moves_up(@rows(), before.rows(), category)
}

// Whether these are a category's descendants, other than itself, once each.
spec fn are_heirs(heirs: [Category], rows: [List<Category>], top: Category) -> Bool {
  heirs.all_distinct(heir => heir)
    and are_known(heirs, rows.size)
    and every a in 0..rows.size { heirs.has(a) == (a != top and descends(rows, a, top)) }
}

spec fn are_inherited(parents: [Category], rows: [List<Category>], category: Category) -> Bool {
  sorting.is_ascending(parents)
    and every parent in parents { parent != category and descends(rows, category, parent) }
}

spec fn are_gained(
  parents: [Category],
  rows: [List<Category>],
  removed: [Category],
  category: Category,
) -> Bool {
  sorting.is_ascending(parents) and every parent in parents {
    can_link(rows, removed, category, parent) and not descends(rows, category, parent)
  }
}

// Whether none of these comes before one of its parents.
spec fn is_top_down(order: [Category], rows: [List<Category>]) -> Bool {
  every earlier in 0..order.size {
    every later in earlier..order.size { not is_link(rows, order[earlier], order[later]) }
  }
}

// Whether every code is right, apart from those in `order[done..]`, which are as they were.
spec fn Encoding.has_rewritten(self, before: Codes, order: [Category], done: Int) -> Bool {
  (every k in 0..order.size { k < done or @codes.has_same_code(before, order[k]) })
    and every a in 0..@size() {
      is_encoded(@rows(), @tests, @codes, a)
        or any k in 0..order.size { k >= done and order[k] == a }
    }
}

proof fn Encoding.fewest_bits_is_top_down(self, rows: [List<Category>], order: [Category]) {
  require @is_settled(), paths.has_no_new_ancestors(rows, @rows()), is_acyclic(rows)
  require is_fewest_bits_first(order, @codes)
  claim is_top_down(order, rows)

  prove every a in 0..@size() {
    every b in 0..@size() {
      if is_link(rows, a, b) {
        @codes.bits_before(b, @codes.stride) < @codes.bits_before(a, @codes.stride)
      }
    }
  } by {
    paths.only_one_way(@rows(), a, b)
    @state().ancestor_has_fewer_bits(@layout, a, b)
  }
}

spec fn is_fewest_bits_first(order: [Category], codes: Codes) -> Bool {
  every later in 0..order.size {
    every earlier in 0..later {
      codes.bits_before(order[earlier], codes.stride)
        <= codes.bits_before(order[later], codes.stride)
    }
  }
}

proof fn same_code_same_count(after: Codes, before: Codes, category: Category, words: Size) {
  require after.has_same_code(before, category)
  decreases words
  claim after.bits_before(category, words) == before.bits_before(category, words)

  if words > 0 { same_code_same_count(after, before, category, words - 1) }
}

proof fn Encoding.settles_after_moving_up(self, before: Encoding, category: Category) {
  require before.is_settled(), is_category(category, before.rows(), before.removed)
  require paths.moves_up(@rows(), before.rows(), category), are_encoded(@rows(), @tests, @codes)
  require identical(@layout, before.layout), @tests == before.tests, @removed == before.removed
  require @codes.count == before.codes.count, @codes.stride == before.codes.stride
  require @scratch.displaced.size == 0,
    @scratch.search.suits(@rows()),
    identical(@pins, before.pins)
  claim @is_settled()
  claim if paths.has_same_ancestors(@rows(), before.rows()) {
    @codes.has_same_code(before.codes, category)
  }

  paths.moving_up_adds_no_ancestor(@rows(), before.rows(), category)
  @state().stays_apart(before.state())
  prove are_unlinked(@removed, @rows())
  @state().gains_no_bits(before.state(), category)
}

// With no new ancestor and no new test, no code is longer than it was.
pub proof fn Encoding.lengthens_no_code(self, before: Encoding) {
  require @is_settled(), before.is_settled(), paths.has_no_new_ancestors(@rows(), before.rows())
  require every a in 0..@size() { not @has(a) or @tests[a] == before.tests[a] }
  claim every category in 0..@size() {
    if @has(category) {
      before.has(category) and @code(category).size <= before.code(category).size
    }
  } by {
    @state().gains_no_bits(before.state(), category)
  }
}

// When a category moves up, only its descendants' codes can change.
proof fn Encoding.others_keep_codes(self, before: Encoding, top: Category) {
  require @is_settled(), before.is_settled(), @tests == before.tests
  require paths.differs_in_parents(@rows(), before.rows(), top)
  require paths.has_no_new_ancestors(@rows(), before.rows())
  claim every a in 0..@size() {
    if not descends(before.rows(), a, top) { @codes.has_same_code(before.codes, a) }
  } by {
    paths.other_paths_stay(@rows(), before.rows(), top)
    @state().gains_no_bits(before.state(), a)
  }
}
