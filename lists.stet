// Many short lists in one block of memory, so that none needs an allocation of its own.
import ./limits { outgrown, position }

// These reach all of the 2^30 links that the graph library can sort, and the gaps between them.
type Span { start: u32, size: u32, capacity: u32 }

pub type Lists<T: Plain> {
  spans: List<Span>,
  items: List<T>,
  item_count: u32 = 0,
  // What each list holds, wherever it has moved to.
  pub readonly contents: ProofOnly<List<List<T>>>,
}
  claim @contents.size == @spans.size
  claim are_apart(@spans, @items.size)
  claim are_stored(@contents, @spans, @items)
  claim @item_count == total(@spans)
  // The block only grows for the items that it holds now, however many have come and gone.
  claim every pub method {
    @items.size <= max(old @items.size, 4 * total(@spans) + @spans.size)
  }

spec fn total(spans: [Span]) -> Int { spans.sum(span => span.size) }

// Each list has room of its own in the block.
spec fn are_apart(spans: [Span], block_size: Int) -> Bool {
  opaque
  block_size <= u32.max_value()
    and (every a in 0..spans.size {
      spans[a].size <= spans[a].capacity and spans[a].start + spans[a].capacity <= block_size
    })
    and every a in 0..spans.size {
      every b in 0..spans.size {
        a == b
          or spans[a].capacity == 0
          or spans[b].capacity == 0
          or spans[a].start + spans[a].capacity <= spans[b].start
          or spans[b].start + spans[b].capacity <= spans[a].start
      }
    }
}

spec fn are_stored<T: Exact>(contents: [List<T>], spans: [Span], items: [T]) -> Bool {
  opaque
  contents.size == spans.size and every list in 0..spans.size {
    contents[list].size == spans[list].size
      and spans[list].start + spans[list].size <= items.size
      and every at in 0..contents[list].size {
        identical(contents[list][at], items[spans[list].start + at])
      }
  }
}

spec fn empty_lists<T: Exact>(count: Int) -> List<List<T>> {
  decreases count
  claim result.size == max(count, 0)
  claim every at in 0..result.size { result[at].size == 0 }

  if count <= 0 { [] } else { empty_lists<T>(count - 1) + [List<T>()] }
}

pub fn Lists.new() -> Lists<T> {
  claim result.contents.size == 0

  Lists { spans: [], items: [], contents: proof_only([]) }
}

// Returns empty lists that have just this much room. `filler` is never read.
pub fn Lists.with_room(capacities: [u32], filler: T) -> Lists<T> {
  claim never panics except [outgrown]
  claim result.contents.size == capacities.size
  claim every list in 0..capacities.size { result.contents[list].size == 0 }

  var spans = List.filled(capacities.size, Span { start: 0, size: 0, capacity: 0 }), end = u32(0)
  for list, capacity in capacities {
    spans[list] = Span { start: end, size: 0, capacity }
    end = position(Int(end) + capacity)
  }

  Lists { spans, items: List.filled(end, filler), contents: proof_only(empty_lists<T>(spans.size)) }
}

pub inline fn Lists.count(self) -> Size {
  claim result == @contents.size

  @spans.size
}

pub inline fn Lists.size_of(self, list: Int) -> u32 {
  require 0 <= list < @spans.size
  claim result == @contents[list].size

  @spans[list].size
}

pub inline fn Lists.get(self, list: Int) -> [T] {
  require 0 <= list < @spans.size
  claim never panics
  claim identical(result, @contents[list])

  span = @spans[list]
  @items[span.start..Int(span.start) + span.size]
}

// Starts to bring the place of a list into the cache.
pub inline fn Lists.prefetch(self, list: Int) { @spans.prefetch(list) }

pub inline fn Lists.item(self, list: Int, at: Int) -> T {
  require 0 <= list < @spans.size, 0 <= at < @spans[list].size
  claim never panics
  claim identical(result, @contents[list][at])

  @items[@spans[list].start + at]
}

pub inline fn Lists.set(edit self, list: Int, at: Int, item: T) {
  require 0 <= list < @spans.size, 0 <= at < @spans[list].size
  claim never panics
  claim @contents.size == old @contents.size
  claim identical(@contents[list], (old @contents)[list].with_item_at(at, item))
  claim every other in 0..@contents.size {
    other == list or identical(@contents[other], (old @contents)[other])
  }

  @items[@spans[list].start + at] = item
  @contents = proof_only(@contents.with_item_at(list, @contents[list].with_item_at(at, item)))
}

// Adds this many empty lists.
pub fn Lists.add_lists(edit self, count: Size) {
  claim never panics
  claim @contents.size == old @contents.size + count
  claim every list in 0..old @contents.size { identical(@contents[list], (old @contents)[list]) }
  claim every list in old @contents.size..@contents.size { @contents[list].size == 0 }

  @spans.grow_by(count, Span { start: 0, size: 0, capacity: 0 })
  @contents = proof_only(@contents + empty_lists<T>(count))
}

pub inline fn Lists.push(edit self, list: Int, item: T) {
  require 0 <= list < @spans.size
  claim never panics except [outgrown]
  claim @contents.size == old @contents.size
  claim identical(@contents[list], (old @contents)[list] + [item])
  claim every other in 0..@contents.size {
    other == list or identical(@contents[other], (old @contents)[other])
  }

  if @spans[list].size == @spans[list].capacity { @make_room(list, item) }

  @item_count = position(Int(@item_count) + 1)
  edit span = @spans[list]
  @items[Int(span.start) + span.size] = item
  span.size += 1
  @contents = proof_only(@contents.with_item_at(list, @contents[list] + [item]))
}

// The other items keep their order, and the list keeps its room until the gaps are closed.
pub fn Lists.remove(edit self, list: Int, at: Int) {
  proved require 0 <= list < @contents.size and 0 <= at < @contents[list].size
  claim never panics
  claim @contents.size == old @contents.size
  claim identical(@contents[list], (old @contents)[list].without(at))
  claim every other in 0..@contents.size {
    other == list or identical(@contents[other], (old @contents)[other])
  }

  edit span = @spans[list]
  span.size -= 1
  @item_count -= 1
  @items.copy_items(span.start + at + 1, span.start + at, span.size - at)
  @contents = proof_only(@contents.with_item_at(list, @contents[list].without(at)))
}

// The list at the end of the block grows where it is. Any other moves there and doubles, so the
// gaps that it leaves behind add up to less than its capacity.
fn Lists.make_room(edit self, list: Int, filler: T) {
  proved require 0 <= list < @spans.size and @spans[list].size == @spans[list].capacity
  claim never panics except [outgrown]
  claim identical(@contents, old @contents)
  claim @spans[list].size < @spans[list].capacity

  // Only removals can leave this much unused, and enough of them to pay for visiting every list.
  most = min(4 * Int(@item_count) + @spans.size, u32.max_value())
  if @items.size + 2 * Int(@spans[list].size) >= most { @close_gaps() }

  edit span = @spans[list]
  start = u32(@items.size)
  if span.capacity == 0 { span.start = start }
  if span.start + span.capacity == start {
    @items.grow_to(position(@items.size + 1), filler)
    span.capacity += 1
    return
  }

  @items.grow_to(position(@items.size + 2 * Int(span.size)), filler)
  span.capacity = 2 * span.size
  @items.copy_items(span.start, start, span.size)
  span.start = start
}

// Moves the lists to a new block, in which none has room to spare.
fn Lists.close_gaps(edit self) {
  claim never panics except [outgrown]
  claim identical(@contents, old @contents) and @items.size == @item_count == old @item_count
  claim every list in 0..@spans.size { @spans[list].size == @spans[list].capacity }

  var spans = List<Span>(), items = List<T>()
  spans.reserve(@spans.size)
  for done, span in @spans {
    invariant spans.size == done and items.size == total(spans) == total(@spans[..done])
    invariant are_apart(spans, items.size) and are_stored(@contents[..done], spans, items)
    invariant every list in 0..done { spans[list].size == spans[list].capacity }

    spans.push(Span { start: position(items.size), size: span.size, capacity: span.size })
    items.extend(@get(done))
  }

  (@spans, @items) = (spans, items)
}
