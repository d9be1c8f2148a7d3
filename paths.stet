// What it means to follow the parent links by hand. The claims are in these terms, and none of this
// is ever run. Throughout, `parents[c]` lists the parents of category c.

pub spec fn is_link(parents: [List<Int>], child: Int, parent: Int) -> Bool {
  0 <= child < parents.size and 0 <= parent < parents.size and parents[child].has(parent)
}

spec data Steps { count: Int }

spec fn reaches(parents: [List<Int>], category: Int, ancestor: Int, steps: Int) -> Bool {
  decreases steps

  if steps <= 0 { return category == ancestor }
  any parent in 0..parents.size {
    is_link(parents, category, parent) and reaches(parents, parent, ancestor, steps - 1)
  }
}

// Whether some number of links, perhaps none, leads up from `category` to `ancestor`.
pub spec fn descends(parents: [List<Int>], category: Int, ancestor: Int) -> Bool {
  opaque

  claim if result {
    0 <= category < parents.size and 0 <= ancestor < parents.size
  }

  0 <= category < parents.size
    and 0 <= ancestor < parents.size
    and any steps: Steps { reaches(parents, category, ancestor, steps.count) }
}

// No category descends from one of its own children.
pub spec fn is_acyclic(parents: [List<Int>]) -> Bool {
  opaque
  every child in 0..parents.size {
    every parent in 0..parents.size {
      if is_link(parents, child, parent) { not descends(parents, parent, child) }
    }
  }
}

// Whether these are different categories, none of which has a link.
pub spec fn are_unlinked(categories: [Int], parents: [List<Int>]) -> Bool {
  opaque

  claim if result {
    categories.all_distinct(each => each) and every each in categories { 0 <= each < parents.size }
  }

  categories.all_distinct(each => each) and every each in categories {
    0 <= each < parents.size and every other in 0..parents.size {
      not is_link(parents, each, other) and not is_link(parents, other, each)
    }
  }
}

// Each of these is a child of the next.
pub spec fn is_path(parents: [List<Int>], path: [Int]) -> Bool {
  path.size > 0 and every at in 1..path.size { is_link(parents, path[at - 1], path[at]) }
}

// Whether this is a path up from one category to another, with both ends.
pub spec fn leads(parents: [List<Int>], path: [Int], from: Int, to: Int) -> Bool {
  is_path(parents, path) and path[0] == from and path[path.size - 1] == to
}

pub spec fn is_cycle(parents: [List<Int>], cycle: [Int]) -> Bool {
  is_path(parents, cycle) and is_link(parents, cycle[cycle.size - 1], cycle[0])
}

pub spec fn is_common(parents: [List<Int>], a: Int, b: Int, ancestor: Int) -> Bool {
  descends(parents, a, ancestor) and descends(parents, b, ancestor)
}

// Whether this is a common ancestor with no other common ancestor below it.
pub spec fn is_nearest(parents: [List<Int>], a: Int, b: Int, ancestor: Int) -> Bool {
  is_common(parents, a, b, ancestor) and every other in 0..parents.size {
    if is_common(parents, a, b, other) and descends(parents, other, ancestor) { other == ancestor }
  }
}

// Whether `after` has all the categories and links that `before` has.
pub spec fn extends(after: [List<Int>], before: [List<Int>]) -> Bool {
  opaque
  after.size >= before.size and every child in 0..before.size {
    every parent in 0..before.size {
      if is_link(before, child, parent) { is_link(after, child, parent) }
    }
  }
}

// Whether `after` has just the links of `before`, and one from `child` to `parent`.
pub spec fn adds_link(after: [List<Int>], before: [List<Int>], child: Int, parent: Int) -> Bool {
  after.size == before.size and every a in 0..after.size {
    every b in 0..after.size {
      is_link(after, a, b) == (is_link(before, a, b) or (a == child and b == parent))
    }
  }
}

// Whether `after` has just the links of `before`, without the one from `child` to `parent`.
pub spec fn removes_link(after: [List<Int>], before: [List<Int>], child: Int, parent: Int) -> Bool {
  after.size == before.size and every a in 0..after.size {
    every b in 0..after.size {
      is_link(after, a, b) == (is_link(before, a, b) and not (a == child and b == parent))
    }
  }
}

// Whether `after` has just the links of `before`, except that these are the category's parents.
pub spec fn sets_parents(
  after: [List<Int>],
  before: [List<Int>],
  category: Int,
  above: [Int],
) -> Bool {
  after.size == before.size and every a in 0..after.size {
    every b in 0..after.size {
      is_link(after, a, b) == if a == category { above.has(b) } else { is_link(before, a, b) }
    }
  }
}

// Whether `after` has just the links of `before`, and one from `child` to each of these.
pub spec fn adds_parents(
  after: [List<Int>],
  before: [List<Int>],
  child: Int,
  above: [Int],
) -> Bool {
  after.size == before.size and every a in 0..after.size {
    every b in 0..after.size {
      is_link(after, a, b) == (is_link(before, a, b) or (a == child and above.has(b)))
    }
  }
}

// Whether `after` has just the links of `before`, except that a category has none, and its children
// have its parents.
pub spec fn bypasses(after: [List<Int>], before: [List<Int>], gone: Int) -> Bool {
  after.size == before.size and every a in 0..after.size {
    every b in 0..after.size {
      is_link(after, a, b)
        == (a != gone
          and b != gone
          and (is_link(before, a, b) or (is_link(before, a, gone) and is_link(before, gone, b))))
    }
  }
}

// Whether the two have the same links, apart from those up from one category.
pub spec fn differs_in_parents(after: [List<Int>], before: [List<Int>], category: Int) -> Bool {
  after.size == before.size and 0 <= category < after.size and every a in 0..after.size {
    every b in 0..after.size {
      a == category or is_link(after, a, b) == is_link(before, a, b)
    }
  }
}

// Whether a category's parents have been replaced by some of its ancestors.
pub spec fn moves_up(after: [List<Int>], before: [List<Int>], category: Int) -> Bool {
  differs_in_parents(after, before, category) and every parent in 0..after.size {
    if is_link(after, category, parent) {
      parent != category and descends(before, category, parent)
    }
  }
}

pub spec fn has_no_new_ancestors(after: [List<Int>], before: [List<Int>]) -> Bool {
  after.size == before.size and every a in 0..after.size {
    every b in 0..after.size {
      if descends(after, a, b) { descends(before, a, b) }
    }
  }
}

// Whether every category has the same ancestors in both.
pub spec fn has_same_ancestors(after: [List<Int>], before: [List<Int>]) -> Bool {
  every a in 0..before.size {
    every b in 0..before.size { descends(after, a, b) == descends(before, a, b) }
  }
}

// Whether `after` has just the links of `before`, and one more category, between these others.
pub spec fn adds_category(
  after: [List<Int>],
  before: [List<Int>],
  above: [Int],
  below: [Int],
) -> Bool {
  after.size == before.size + 1 and every a in 0..after.size {
    every b in 0..after.size {
      is_link(after, a, b)
        == (is_link(before, a, b)
          or (a == before.size and above.has(b))
          or (b == before.size and below.has(a)))
    }
  }
}

// Whether the two have the same links, though one may have more categories.
pub spec fn has_same_links(after: [List<Int>], before: [List<Int>]) -> Bool {
  after.size >= before.size and every a in 0..after.size {
    every b in 0..after.size { is_link(after, a, b) == is_link(before, a, b) }
  }
}

proof fn reaching_descends(parents: [List<Int>], category: Int, ancestor: Int, steps: Steps) {
  require 0 <= category < parents.size, 0 <= ancestor < parents.size
  claim if reaches(parents, category, ancestor, steps.count) {
    descends(parents, category, ancestor)
  }
}

pub proof fn descends_from_itself(parents: [List<Int>], category: Int) {
  require 0 <= category < parents.size

  about descends(parents, category, category)
  claim descends(parents, category, category)
}

pub proof fn step_up(parents: [List<Int>], child: Int, parent: Int, ancestor: Int) {
  require is_link(parents, child, parent), descends(parents, parent, ancestor)
  claim descends(parents, child, ancestor)

  prove every steps: Steps {
    if reaches(parents, parent, ancestor, steps.count) { descends(parents, child, ancestor) }
  } by {
    prove reaches(parents, parent, ancestor, max(steps.count, 0))
    reaching_descends(parents, child, ancestor, Steps { count: max(steps.count, 0) + 1 })
  }
}

pub proof fn links_descend(parents: [List<Int>]) {
  claim every child in 0..parents.size {
    every parent in 0..parents.size {
      if is_link(parents, child, parent) { descends(parents, child, parent) }
    }
  } by {
    step_up(parents, child, parent, parent)
  }
}

// What passes from each child to its parents passes to all of its ancestors. The lemmas below all
// follow from this one.
pub proof fn passes_upward(parents: [List<Int>], holds: fn(Int) -> Bool, category: Int, top: Int) {
  require every child in 0..parents.size {
    every parent in 0..parents.size {
      if is_link(parents, child, parent) and holds(child) { holds(parent) }
    }
  }

  claim if holds(category) and descends(parents, category, top) { holds(top) }

  prove every steps: Steps {
    if holds(category) and reaches(parents, category, top, steps.count) { holds(top) }
  } by {
    passes_up_steps(parents, holds, category, top, steps.count)
  }
}

proof fn passes_up_steps(
  parents: [List<Int>],
  holds: fn(Int) -> Bool,
  category: Int,
  top: Int,
  steps: Int,
) {
  require every child in 0..parents.size {
    every parent in 0..parents.size {
      if is_link(parents, child, parent) and holds(child) { holds(parent) }
    }
  }

  decreases steps
  claim if holds(category) and reaches(parents, category, top, steps) { holds(top) }

  if steps > 0 {
    prove every parent in 0..parents.size {
      if holds(parent) and reaches(parents, parent, top, steps - 1) { holds(top) }
    } by {
      passes_up_steps(parents, holds, parent, top, steps - 1)
    }
  }
}

pub proof fn through(parents: [List<Int>], low: Int, middle: Int, top: Int) {
  claim if descends(parents, low, middle) and descends(parents, middle, top) {
    descends(parents, low, top)
  }

  prove every child in 0..parents.size {
    every parent in 0..parents.size {
      if is_link(parents, child, parent) and descends(parents, parent, top) {
        descends(parents, child, top)
      }
    }
  } by {
    step_up(parents, child, parent, top)
  }

  passes_upward(parents, each => not descends(parents, each, top), low, middle)
}

pub proof fn is_transitive(parents: [List<Int>]) {
  claim every low in 0..parents.size {
    every middle in 0..parents.size {
      every top in 0..parents.size {
        if descends(parents, low, middle) and descends(parents, middle, top) {
          descends(parents, low, top)
        }
      }
    }
  } by {
    through(parents, low, middle, top)
  }
}

// A category's ancestors are itself and those of its parents.
pub proof fn by_first_link(parents: [List<Int>], category: Int, ancestor: Int) {
  require 0 <= category < parents.size
  claim descends(parents, category, ancestor)
    == (category == ancestor or any parent in 0..parents.size {
      is_link(parents, category, parent) and descends(parents, parent, ancestor)
    })

  links_descend(parents)
}

// A category's descendants are itself and those of its children.
pub proof fn by_last_link(parents: [List<Int>], category: Int, ancestor: Int) {
  require 0 <= ancestor < parents.size
  claim descends(parents, category, ancestor)
    == (category == ancestor or any child in 0..parents.size {
      is_link(parents, child, ancestor) and descends(parents, category, child)
    })

  is_transitive(parents)
  passes_upward(
    parents,
    each => each == category or any child in 0..parents.size {
      is_link(parents, child, each) and descends(parents, category, child)
    },
    category,
    ancestor,
  )
}

pub proof fn unlinked_have_no_relatives(categories: [Int], parents: [List<Int>], a: Int, b: Int) {
  require are_unlinked(categories, parents), descends(parents, a, b), a != b

  about are_unlinked(categories, parents), descends(parents, a, b)
  claim not categories.has(a) and not categories.has(b)

  by_last_link(parents, a, b)
}

pub proof fn only_one_way(parents: [List<Int>], a: Int, b: Int) {
  require is_acyclic(parents)
  claim if descends(parents, a, b) and descends(parents, b, a) { a == b }

  is_transitive(parents)
}

pub proof fn path_descends(parents: [List<Int>], path: [Int], at: Int) {
  require is_path(parents, path), 0 <= at < path.size, 0 <= path[0] < parents.size
  decreases at
  claim descends(parents, path[0], path[at])

  if at > 0 {
    path_descends(parents, path, at - 1)
    through(parents, path[0], path[at - 1], path[at])
  }
}

pub proof fn cycle_is_not_acyclic(parents: [List<Int>], cycle: [Int]) {
  claim if is_cycle(parents, cycle) { not is_acyclic(parents) }

  if is_cycle(parents, cycle) { path_descends(parents, cycle, cycle.size - 1) }
}

pub proof fn more_links_keep_ancestors(after: [List<Int>], before: [List<Int>]) {
  require extends(after, before)
  claim every a in 0..before.size {
    every b in 0..before.size {
      if descends(before, a, b) { descends(after, a, b) }
    }
  } by {
    links_descend(after)
    is_transitive(after)
  }
}

pub proof fn same_links_same_ancestors(after: [List<Int>], before: [List<Int>]) {
  require has_same_links(after, before)
  claim extends(after, before)
  claim every a in 0..after.size {
    every b in 0..after.size { descends(after, a, b) == (a == b or descends(before, a, b)) }
  } by {
    more_links_keep_ancestors(after, before)
    is_transitive(before)
    passes_upward(after, each => a == each or descends(before, a, each), a, b)
  }

  claim if is_acyclic(before) { is_acyclic(after) }
}

// A new link gives the child's descendants the parent's ancestors, and does nothing else.
pub proof fn link_joins(after: [List<Int>], before: [List<Int>], child: Int, parent: Int) {
  require adds_link(after, before, child, parent)
  require 0 <= child < before.size, 0 <= parent < before.size
  claim extends(after, before)
  claim every a in 0..after.size {
    every b in 0..after.size {
      descends(after, a, b)
        == (descends(before, a, b) or (descends(before, a, child) and descends(before, parent, b)))
    }
  } by {
    more_links_keep_ancestors(after, before)
    links_descend(before)
    is_transitive(before)
    if descends(after, a, b) {
      passes_upward(
        after,
        each => descends(before, a, each)
          or (descends(before, a, child) and descends(before, parent, each)),
        a,
        b,
      )
    } else {
      if descends(before, parent, b) { step_up(after, child, parent, b) }
      through(after, a, child, b)
    }
  }

  claim if is_acyclic(before) and not descends(before, parent, child) { is_acyclic(after) }
}

// When a category's parents change, only paths through it can be lost.
pub proof fn other_paths_stay(after: [List<Int>], before: [List<Int>], category: Int) {
  require differs_in_parents(after, before, category)
  claim every a in 0..after.size {
    every b in 0..after.size {
      if descends(before, a, b) {
        descends(after, a, b) or (descends(after, a, category) and descends(before, category, b))
      }
    }
  } by {
    links_descend(after)
    is_transitive(before)
    passes_upward(
      before,
      each => descends(after, a, each)
        or (descends(after, a, category) and descends(before, category, each)),
      a,
      b,
    )
  }
}

pub proof fn family_moves_along(after: [List<Int>], before: [List<Int>], category: Int) {
  require differs_in_parents(after, before, category)
  claim every a in 0..after.size {
    descends(after, a, category) == descends(before, a, category)
  }

  other_paths_stay(after, before, category)
  other_paths_stay(before, after, category)
}

// New links that only lead to ancestors give nobody a new one.
pub proof fn shortcuts_add_no_ancestor(after: [List<Int>], before: [List<Int>]) {
  require after.size == before.size, is_acyclic(before)
  require every a in 0..after.size {
    every b in 0..after.size {
      if is_link(after, a, b) { a != b and descends(before, a, b) }
    }
  }

  claim has_no_new_ancestors(after, before) and is_acyclic(after)

  prove every a in 0..after.size {
    every b in 0..after.size {
      if descends(after, a, b) { descends(before, a, b) }
    }
  } by {
    is_transitive(before)
  }

  prove every a in 0..after.size {
    every b in 0..after.size {
      if is_link(after, a, b) { not descends(after, b, a) }
    }
  } by {
    only_one_way(before, a, b)
  }
}

pub proof fn moving_up_adds_no_ancestor(after: [List<Int>], before: [List<Int>], category: Int) {
  require moves_up(after, before, category), is_acyclic(before)
  claim has_no_new_ancestors(after, before) and is_acyclic(after)

  shortcuts_add_no_ancestor(after, before)
}

// Bypassing a category doesn't change whether one of the others descends from another.
pub proof fn bypass_keeps_ancestors(after: [List<Int>], before: [List<Int>], gone: Int) {
  require bypasses(after, before, gone), is_acyclic(before), 0 <= gone < before.size
  claim has_no_new_ancestors(after, before) and is_acyclic(after)
  claim every a in 0..after.size {
    every b in 0..after.size {
      descends(after, a, b) == (a == b or (a != gone and b != gone and descends(before, a, b)))
    }
  } by {
    if a == gone or b == gone {
      by_last_link(after, a, b)
    } else {
      passes_upward(
        before,
        each => if each == gone {
          any child in 0..after.size {
            child != gone and is_link(before, child, gone) and descends(after, a, child)
          }
        } else {
          descends(after, a, each)
        },
        a,
        b,
      )
    }
  }

  // Each new link stands for two old ones.
  prove every a in 0..after.size {
    every b in 0..after.size {
      if is_link(after, a, b) { a != b and descends(before, a, b) }
    }
  } by {
    links_descend(before)
    through(before, a, gone, b)
  }

  shortcuts_add_no_ancestor(after, before)
}

// A category and all that descend from it.
spec fn family(parents: [List<Int>], top: Int) -> [Int] {
  opaque

  claim result.size <= parents.size and result.all_distinct(heir => heir)
  claim every heir in result { descends(parents, heir, top) }
  claim every heir in 0..parents.size { not descends(parents, heir, top) or result.has(heir) }

  range_list(0, parents.size).filter(heir => descends(parents, heir, top))
}

pub spec fn family_size(parents: [List<Int>], top: Int) -> Int {
  opaque

  claim 0 <= result <= parents.size and (result > 0 or not 0 <= top < parents.size)

  prove if 0 <= top < parents.size { descends(parents, top, top) }

  family(parents, top).size
}

pub proof fn part_of_family(parents: [List<Int>], top: Int, heirs: [u32]) {
  require heirs.all_distinct(heir => heir), every heir in heirs { descends(parents, heir, top) }
  claim heirs.size <= family_size(parents, top)

  pigeonhole(heirs, heir => Int(heir), family(parents, top))
}

pub proof fn all_of_family(parents: [List<Int>], top: Int, heirs: [u32]) {
  require every other in 0..parents.size {
    if descends(parents, other, top) {
      any heir in heirs { heir == other }
    }
  }

  claim family_size(parents, top) <= heirs.size

  pigeonhole(family(parents, top), heir => heir, heirs.map(heir => Int(heir)))
}

pub proof fn families_only_grow(after: [List<Int>], before: [List<Int>], top: Int) {
  require extends(after, before)
  claim family_size(before, top) <= family_size(after, top)

  more_links_keep_ancestors(after, before)
  pigeonhole(family(before, top), heir => heir, family(after, top))
}

pub proof fn parents_have_larger_families(parents: [List<Int>], child: Int, parent: Int) {
  require is_acyclic(parents), is_link(parents, child, parent)
  claim family_size(parents, child) < family_size(parents, parent)

  links_descend(parents)
  is_transitive(parents)
  pigeonhole(family(parents, child) + [parent], heir => heir, family(parents, parent))
}
