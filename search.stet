// Finds a category's descendants, in memory that's kept from one search to the next.

part proofs/search

import ./layout { Category, Id }
import ./links { Links, is_listed }
import ./paths { descends, family_size, is_acyclic, is_link }

// A breadth-first search that can be paused. `found[..count]` is in the order of discovery, and the
// children of `found[..next]` have been looked at.
type Walk { found: List<Id> = [], count: Size = 0, next: Size = 0, is_found: List<Bool> = [] }
  claim @next <= @count <= @found.size
  claim are_flagged(@found, @count, @is_found)

// The first `count` are all different, and they're the ones that have a flag.
spec fn are_flagged(found: [Id], count: Int, is_found: [Bool]) -> Bool {
  0 <= count <= found.size
    and (every at in 0..count { found[at] < is_found.size and is_found[found[at]] })
    and (every at in 0..count {
      every earlier in 0..at { found[earlier] != found[at] }
    })
    and every category in 0..is_found.size {
      if is_found[category] { is_listed(found, count, category) }
    }
}

// Whether this is a search from `top`, however far it has got.
spec fn Walk.is_under(self, parents: [List<Category>], top: Category) -> Bool {
  opaque
  @count > 0
    and @found[0] == top
    and @is_found.size >= parents.size
    and (every at in 0..@count { descends(parents, @found[at], top) })
    and every at in 0..@next {
      every child in 0..parents.size {
        if is_link(parents, child, @found[at]) { @is_found[child] }
      }
    }
}

// Whether these are a category and all that descend from it.
pub spec fn is_family(found: [Id], parents: [List<Category>], top: Category) -> Bool {
  (every heir in found { descends(parents, heir, top) }) and every other in 0..parents.size {
    if descends(parents, other, top) {
      any heir in found { heir == other }
    }
  }
}

// `at_least` has the most descendants that each category has been seen to have. That's 1 for all
// but those in `remembered`.
pub type Search {
  walk: Walk = Walk {},
  rival: Walk = Walk {},
  at_least: List<u32> = [],
  remembered: List<Id> = [],
}
  claim are_remembered(@at_least, @remembered)

spec fn are_remembered(sizes: [u32], remembered: [Id]) -> Bool {
  opaque
  (every top in remembered { top < sizes.size })
    and every top in 0..sizes.size { sizes[top] <= 1 or layout.is_among(remembered, top) }
}

// Whether no family is remembered to be larger than it is.
pub spec fn Search.suits(self, parents: [List<Category>]) -> Bool {
  are_at_most(@at_least, parents)
}

spec fn are_at_most(sizes: [u32], parents: [List<Category>]) -> Bool {
  opaque
  sizes.size <= parents.size
    and every top in 0..sizes.size { sizes[top] <= family_size(parents, top) }
}

pub fn Search.new() -> Search {
  claim every parents: List<List<Category>> { result.suits(parents) }

  Search {}
}

// Returns what the last search found: a category and all that descend from it, nearest first.
pub inline fn Search.result(self) -> [Id] { @walk.found[..@walk.count] }

pub fn Search.find_descendants(edit self, links: Links, top: Category) {
  proved require 0 <= top < links.rows().size and is_acyclic(links.rows())
  claim never panics
  claim is_family(@result(), links.rows(), top) and @result().all_distinct(heir => heir)
  claim @at_least == old @at_least

  @walk.start(links, top)
  _ = @walk.run(links, links.size(), proof_only(top))
}

// Finds a family if it has at most `limit` members, and returns whether it has.
pub fn Search.find_at_most(edit self, links: Links, top: Category, limit: Int) -> Bool {
  proved require 0 <= top < links.rows().size and is_acyclic(links.rows())
  claim never panics
  claim if result { is_family(@result(), links.rows(), top) }
  claim @at_least == old @at_least

  @walk.start(links, top)
  @walk.run(links, limit, proof_only(top)) <= limit
}

// Returns whichever has fewer descendants, or `a` in a tie, and finds those descendants. It counts
// only as many of the other's as it needs to.
pub fn Search.find_smaller(edit self, links: Links, a: Category, b: Category) -> Category {
  spec rows = links.rows()
  proved require 0 <= a < rows.size and 0 <= b < rows.size and is_acyclic(rows) and @suits(rows)
  claim never panics
  claim result == if family_size(rows, a) <= family_size(rows, b) { a } else { b }
  claim is_family(@result(), rows, result) and @suits(rows)

  @walk.start(links, a)
  @rival.start(links, b)
  @at_least.grow_to(links.size(), 1)

  var under_a = Int(@at_least[a]), under_b = Int(@at_least[b])
  loop {
    decreases rows.size - under_b
    invariant 0 <= under_a <= family_size(rows, a) and 0 <= under_b <= family_size(rows, b)

    if under_a <= under_b {
      under_a = @walk.run(links, under_b, proof_only(a))
      if under_a <= under_b { break }
    }

    under_b = @rival.run(links, under_a - 1, proof_only(b))
    if under_b < under_a { break }
  }

  @remember(a, u32(under_a))
  @remember(b, u32(under_b))
  if under_a <= under_b { return a }

  swap(edit @walk, edit @rival)
  b
}

inline fn Search.remember(edit self, top: Category, size: u32) {
  proved require 0 <= top < @at_least.size and top <= Id.max_value()

  if @at_least[top] <= 1 and size > 1 { @remembered.push(Id(top)) }
  @at_least[top] = size
}

// Forgets the sizes of all families, since an edit can make them smaller. It only visits those that
// are remembered, so a small edit to a large hierarchy stays cheap.
pub fn Search.forget(edit self) {
  claim never panics
  claim every parents: List<List<Category>> {
    if old @at_least.size <= parents.size { @suits(parents) }
  }

  for top in @remembered { @at_least[top] = 1 }
  @remembered.clear()
}

fn Walk.start(edit self, links: Links, top: Category) {
  proved require 0 <= top < links.rows().size
  claim never panics
  claim @is_under(links.rows(), top)

  for at, category in @found[..@count] {
    invariant every other in 0..@is_found.size {
      if @is_found[other] {
        any later in at..@count { @found[later] == other }
      }
    }

    @is_found[category] = false
  }

  @is_found.grow_to(links.size(), false)
  @found.grow_to(1, 0)
  @found[0] = Id(top)
  @is_found[top] = true
  (@count, @next) = (1, 0)
}

// Returns the number of descendants, the top included, if that's at most `limit`. Otherwise it
// stops early, and returns a number that's above the limit but not above the true one.
fn Walk.run(edit self, links: Links, limit: Int, top: ProofOnly<Category>) -> Int {
  spec rows = links.rows()
  proved require @is_under(rows, top) and is_acyclic(rows)
  claim never panics
  claim @is_under(rows, top) and 0 <= result <= family_size(rows, top)
  claim if result <= limit {
    result == family_size(rows, top) and is_family(@found[..@count], rows, top)
  }

  var count = @count, next = @next, at_least = 0
  while next < count <= limit {
    decreases rows.size - next
    invariant 0 <= next <= count and at_least == 0 and @is_found.size >= rows.size
    invariant are_flagged(@found, count, @is_found) and count > 0 and @found[0] == top
    invariant every at in 0..count { descends(rows, @found[at], top) }
    invariant every at in 0..next {
      every child in 0..rows.size {
        if is_link(rows, child, @found[at]) { @is_found[child] }
      }
    }

    children = links.children(@found[next])
    prove every child in children { descends(rows, child, top) } by {
      paths.step_up(rows, child, @found[next], top)
    }

    if children.size >= limit {
      proof family_has_children(rows, top, @found[next], children)
      at_least = children.size + 1
      break
    }

    proof paths.part_of_family(rows, top, @found[..count])
    proof paths.part_of_family(rows, top, children)

    // Whether a child is new is hard to predict, so each is stored, and only the count depends on
    // it.
    if count + children.size > @found.size { @found.grow_to(2 * (count + children.size), 0) }
    spec (found_before, count_before, flags_before) = (@found, count, @is_found)
    for child in children {
      invariant every at in 0..count_before { @found[at] == found_before[at] }

      links.prefetch_children(child)
      @found[count] = child
      count += Int(not replace(edit @is_found[child], true))
    }

    next += 1
  }

  (@count, @next) = (count, next)
  proof paths.part_of_family(rows, top, @found[..count])
  proof if next == count { @has_whole_family(rows, top) }
  max(count, at_least)
}
