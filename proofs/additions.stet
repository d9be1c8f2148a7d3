// What holds during an addition.

part of encoding

// The last category is new and has no children, and any that has lost its field is above it.
spec fn Encoding.is_adding_leaf(self, start: State) -> Bool {
  leaf = start.rows.size
  @is_linking(start)
    and @size() == leaf + 1
    and (every a in 0..leaf {
      @tests[a].mask != 0 or @removed.has(a) or descends(@rows(), leaf, a)
    })
    and every heir in 0..leaf {
      every a in 0..@size() { descends(@rows(), heir, a) == descends(start.rows, heir, a) }
    }
}

spec fn adds_children(
  after: [List<Int>],
  before: [List<Int>],
  parent: Int,
  children: [Int],
) -> Bool {
  after.size == before.size and every a in 0..after.size {
    every b in 0..after.size {
      is_link(after, a, b) == (is_link(before, a, b) or (b == parent and children.has(a)))
    }
  }
}

// The shortcut for a new leaf: a displaced category's family is its recorded heirs and the leaf.
proof fn Encoding.knows_family(self, linked: Encoding, start: State, at: Int) {
  require linked.is_adding_leaf(start), 0 <= at < linked.scratch.displaced.size
  require @has_cleared_fields(linked, start)

  spec moved = @scratch.displaced[at]
  claim moved.start <= moved.end <= @scratch.heirs.size
  claim search.is_family(
    @scratch.heirs[moved.start..moved.end] + [Id(start.rows.size)],
    @rows(),
    moved.category,
  )

  linked.knows_who_is_unplaced(start)
}

// A link to a category that's already an ancestor changes no code.
proof fn Encoding.settles_after_shortcut(
  self,
  before: Encoding,
  child: Category,
  parent: Category,
) {
  require before.is_settled(), identical(self, Encoding { ..before, links: @links })
  require paths.adds_link(@rows(), before.rows(), child, parent)
  require descends(before.rows(), child, parent), not descends(before.rows(), parent, child)
  claim @is_settled()

  paths.link_joins(@rows(), before.rows(), child, parent)
  paths.is_transitive(before.rows())
  prove are_unlinked(@removed, @rows())
  @state().agrees_after_nothing_new(before.state(), @layout)
  @scratch.search.suits_more_links(@rows(), before.rows())
}
