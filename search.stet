// Finds a category's descendants, in memory that's kept from one search to the next.
import ./layout { Category, Id }
import ./links { Links }

// A breadth-first search that can be paused. `found[..count]` is in the order of discovery, and the
// children of `found[..next]` have been looked at.
pub type Search { found: List<Id> = [], count: Size = 0, next: Size = 0, is_found: List<Bool> = [] }

pub fn Search.new() -> Search { Search {} }

// Finds a category and all that descend from it, once each and nearest first.
pub fn Search.find_descendants(edit self, links: Links, top: Category) {
  @start(links, top)
  _ = @run(links, links.size())
}

// Returns what has been found so far.
pub inline fn Search.result(self) -> [Id] { @found[..@count] }

// Returns whichever has fewer descendants, or `a` in a tie, without counting all of the other's.
// Its descendants are then the result of `self`.
pub fn Search.smaller(
  edit self,
  edit spare: Search,
  links: Links,
  a: Category,
  b: Category,
) -> Category {
  @start(links, a)
  spare.start(links, b)

  var under_a = 1, under_b = 1
  loop {
    under_a = @run(links, under_b)
    if under_a <= under_b { return a }

    under_b = spare.run(links, under_a - 1)
    if under_b < under_a {
      swap(edit self, edit spare)
      return b
    }
  }
}

fn Search.start(edit self, links: Links, top: Category) {
  for category in @found[..@count] { @is_found[category] = false }
  @is_found.grow_to(links.size(), false)
  @found.grow_to(1, 0)
  @found[0] = Id(top)
  @is_found[top] = true
  (@count, @next) = (1, 0)
}

// Returns the number of descendants, the top included, if that's at most `limit`. Otherwise it
// stops early, and returns a number that's above the limit but not above the true one.
fn Search.run(edit self, links: Links, limit: Int) -> Int {
  var count = @count, next = @next, at_least = 0
  while next < count <= limit {
    children = links.children(@found[next])
    if children.size >= limit {
      at_least = children.size + 1
      break
    }

    // Whether a child is new is hard to predict, so each is stored, and only the count depends on
    // it.
    if count + children.size > @found.size { @found.grow_to(2 * (count + children.size), 0) }
    for child in children {
      @found[count] = child
      count += Int(not replace(edit @is_found[child], true))
    }

    next += 1
  }

  (@count, @next) = (count, next)
  max(count, at_least)
}
