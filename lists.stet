// Many short lists in one block of memory, so that none needs an allocation of its own.

// These reach all of the 2^30 links that the graph library can sort, and the gaps between them.
type Span { start: u32, size: u32, capacity: u32 }

pub type Lists<T: Plain> { spans: List<Span>, items: List<T> }

pub fn Lists.new() -> Lists<T> { Lists { spans: [], items: [] } }

// Returns empty lists that have just this much room. `filler` is never read.
pub fn Lists.with_room(capacities: [u32], filler: T) -> Lists<T> {
  var end = 0
  spans = capacities.map(capacity => {
    end += capacity
    Span { start: u32(end - capacity), size: 0, capacity }
  })

  Lists { spans, items: List.filled(end, filler) }
}

pub inline fn Lists.count(self) -> Size { @spans.size }

pub inline fn Lists.size_of(self, list: Int) -> u32 { @spans[list].size }

pub inline fn Lists.get(self, list: Int) -> edit [T] {
  span = @spans[list]
  @items[span.start..Int(span.start) + span.size]
}

// Starts to bring the place of a list into the cache.
pub inline fn Lists.prefetch(self, list: Int) { @spans.prefetch(list) }

pub inline fn Lists.item(self, list: Int, at: Int) -> T {
  require 0 <= at < @size_of(list)

  @items[@spans[list].start + at]
}

// Adds this many empty lists.
pub fn Lists.add_lists(edit self, count: Size) {
  @spans.grow_by(count, Span { start: 0, size: 0, capacity: 0 })
}

pub inline fn Lists.push(edit self, list: Int, item: T) {
  if @spans[list].size == @spans[list].capacity { @make_room(list, item) }

  edit span = @spans[list]
  @items[Int(span.start) + span.size] = item
  span.size += 1
}

// The list at the end of the block grows where it is. Any other moves there and doubles, so the
// gaps that it leaves behind add up to less than its capacity.
fn Lists.make_room(edit self, list: Int, filler: T) {
  edit span = @spans[list]
  if span.capacity == 0 { span.start = u32(@items.size) }
  if span.start + span.capacity == @items.size {
    @items.push(filler)
    span.capacity += 1
    return
  }

  start = u32(@items.size)
  span.capacity = 2 * span.size
  @items.grow_by(span.capacity, filler)
  @items.copy_items(span.start, start, span.size)
  span.start = start
}
