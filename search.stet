// Finds a category's descendants, in memory that's kept from one search to the next.
import ./layout { Category, Id }
import ./links { Links }

// A breadth-first search that can be paused. `found[..count]` is in the order of discovery, and the
// children of `found[..next]` have been looked at.
type Walk { found: List<Id> = [], count: Size = 0, next: Size = 0, is_found: List<Bool> = [] }

// `at_least` has the most descendants that each category has been seen to have. Links are never
// removed, so it stays true as long as every search is given the same hierarchy's links.
pub type Search { walk: Walk = Walk {}, rival: Walk = Walk {}, at_least: List<u32> = [] }

pub fn Search.new() -> Search { Search {} }

// Returns what the last search found: a category and all that descend from it, nearest first.
pub inline fn Search.result(self) -> [Id] { @walk.found[..@walk.count] }

pub fn Search.find_descendants(edit self, links: Links, top: Category) {
  @walk.start(links, top)
  _ = @walk.run(links, links.size())
}

// Returns whichever has fewer descendants, or `a` in a tie, and finds those descendants. It counts
// only as many of the other's as it needs to.
pub fn Search.find_smaller(edit self, links: Links, a: Category, b: Category) -> Category {
  @walk.start(links, a)
  @rival.start(links, b)
  @at_least.grow_to(links.size(), 1)

  var under_a = Int(@at_least[a]), under_b = Int(@at_least[b])
  loop {
    if under_a <= under_b {
      under_a = @walk.run(links, under_b)
      if under_a <= under_b { break }
    }

    under_b = @rival.run(links, under_a - 1)
    if under_b < under_a { break }
  }

  @at_least[a] = u32(under_a)
  @at_least[b] = u32(under_b)
  if under_a <= under_b { return a }

  swap(edit @walk, edit @rival)
  b
}

fn Walk.start(edit self, links: Links, top: Category) {
  for category in @found[..@count] { @is_found[category] = false }
  @is_found.grow_to(links.size(), false)
  @found.grow_to(1, 0)
  @found[0] = Id(top)
  @is_found[top] = true
  (@count, @next) = (1, 0)
}

// Returns the number of descendants, the top included, if that's at most `limit`. Otherwise it
// stops early, and returns a number that's above the limit but not above the true one.
fn Walk.run(edit self, links: Links, limit: Int) -> Int {
  var count = @count, next = @next, at_least = 0
  while next < count <= limit {
    children = links.children(@found[next])
    if children.size >= limit {
      at_least = children.size + 1
      break
    }

    // Whether a child is new is hard to predict, so each is stored, and only the count depends on
    // it.
    if count + children.size > @found.size { @found.grow_to(2 * (count + children.size), 0) }
    for child in children {
      links.prefetch_children(child)
      @found[count] = child
      count += Int(not replace(edit @is_found[child], true))
    }

    next += 1
  }

  (@count, @next) = (count, next)
  max(count, at_least)
}
