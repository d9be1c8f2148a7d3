// A slow encoder that makes the same choices as the package, and so has the same codes and tests.
// It finds everything by following the links, and shares no code with the package.
import ancestry { Hierarchy, Test }
import graph
import ./calls { Call }
import ./model { Model }

// Values are given out from 1 upward, except that the last to be released is used first.
type Field {
  word: Size,
  low: Size,
  width: Size,
  issued: Int = 0,
  released: List<Int> = [],
  has_successor: Bool = false,
  is_unpinned: Bool = false,
}

data Seat { field: Size, value: Int }

data Moved { category: Int, former: Seat }

pub type Encoder {
  model: Model,
  children: List<List<Int>>,
  fields: List<Field> = [],
  seats: List<Seat?>,
  is_edited: Bool = false,
}

pub fn Encoder.of(parents: [List<Int>]) -> Encoder {
  var encoder = Encoder { model: Model { parents: [] }, children: [], seats: [] }
  for _ in parents { encoder.push() }
  for child, row in parents {
    for parent in Set.of(row).keys().sorted() { encoder.connect(child, parent) }
  }

  encoder.repack()
  encoder
}

// Makes a call, which has to be one that the package accepts.
pub fn Encoder.make(edit self, call: Call) {
  match call {
    :add(parents, children) => @add(parents, children)
    :add_parent(child, parent) => @add_parent(child, parent)
    :remove_parent(child, parent) => @remove_parent(child, parent)
    :move(category, parents) => @move(category, parents)
    :remove(category) => @remove(category)
    :pin(category) => @pin(category)
    :unpin(category) => @unpin(category)
    :repack => @repack()
  }
}

// From the leaves up, each category joins the first group that it has no descendant in common with.
fn Encoder.repack(edit self) {
  parents_first = graph.Graph.of_lists(@model.parents).reverse_toposort().map(node => Int(node))
  var heights = List.filled(@seats.size, 0)
  for category in reverse parents_first {
    heights[category] = @children[category].map(child => heights[child] + 1).max() else 0
  }

  var groups = List<List<Int>>(), below = List<Set<Int>>()
  for category in parents_first.sorted_by(category => heights[category]) {
    if not @model.has(category) { continue }

    heirs = Set.of(@descendants(category))
    at = below.find_where(others => not others.has_any(heirs)) else groups.size
    groups.grow_to(at + 1, [])
    below.grow_to(at + 1, Set())
    groups[at].push(category)
    below[at].add_all(heirs)
  }

  @keep_only_pinned_fields()
  @is_edited = false
  for group in groups.sorted_by(group => -group.size) {
    members = group.filter(category => not @model.pinned.has(category))
    if members.is_empty() { continue }

    field = @add_field(u64(members.size).bit_width())
    for category in members { @seat(category, field) }
  }
}

fn Encoder.keep_only_pinned_fields(edit self) {
  former = replace(edit @fields, [])
  for category in @model.pinned.keys() {
    field = former[@seat_of(category).field]
    @fields.push(Field { word: field.word, low: field.low, width: 1 })
    @seat(category, @fields.size - 1)
  }
}

fn Encoder.add(edit self, parents: [Int], children: [Int]) {
  category = @seats.size
  @push()

  var moved = List<Moved>()
  for parent in Set.of(parents).keys().sorted() { @link(category, parent, edit moved) }
  for child in Set.of(children).keys().sorted() { @link(child, category, edit moved) }
  if not (children.is_empty() and moved.is_empty()) { @make_room(category, edit moved) }
  @make_room_for_largest(edit moved)
  @place(category)
  @place_moved(moved)
}

fn Encoder.add_parent(edit self, child: Int, parent: Int) {
  var moved = List<Moved>()
  if not @model.parents[child].has(parent) { @link(child, parent, edit moved) }
  @make_room_for_largest(edit moved)
  @place_moved(moved)
}

fn Encoder.remove_parent(edit self, child: Int, parent: Int) {
  ancestors = @model.ancestors(child)
  @disconnect(child, parent)
  if @model.ancestors(child) != ancestors { @is_edited = true }
}

fn Encoder.disconnect(edit self, child: Int, parent: Int) {
  @model.remove_parent(child, parent)
  @children[parent].retain(other => other != child)
}

// Parents that were already ancestors are linked first.
fn Encoder.move(edit self, category: Int, parents: [Int]) {
  ancestors = @model.ancestors(category)
  for parent in copy @model.parents[category] { @disconnect(category, parent) }

  distinct = Set.of(parents).keys().sorted()
  for parent in distinct.filter(parent => ancestors.has(parent)) { @connect(category, parent) }
  if @model.ancestors(category) != ancestors { @is_edited = true }

  var moved = List<Moved>()
  for parent in distinct.filter(parent => not ancestors.has(parent)) {
    @link(category, parent, edit moved)
  }

  @make_room_for_largest(edit moved)
  @place_moved(moved)
}

// The last child is handed over first. The order of children decides later ties.
fn Encoder.remove(edit self, category: Int) {
  @is_edited = true
  for child in reverse copy @children[category] {
    @disconnect(child, category)
    for parent in copy @model.parents[category] {
      if not @model.parents[child].has(parent) { @connect(child, parent) }
    }
  }

  @move(category, [])
  @model.remove(category)
  former = @unseat(category).former
  @fields[former.field].released.push(former.value)
}

// A pin takes a bit in the earliest word that it can. Within a word it keeps its own, or takes a
// vacant one, or that of an ended pin, or a new one.
fn Encoder.pin(edit self, category: Int) {
  if not @model.pinned.add(category) { return }

  var choices: List<(Int, Int)> = [(@next_field(1).word, 3)]
  if @vacant_bit() is some(field) { choices.push((@fields[field].word, 1)) }
  if @has_own_bit(category) { choices.push((@test_for(category).word, 0)) }
  var best = choices.min() else panic("there's always a new bit")

  for field in @fields_in_order().filter(field => @fields[field].is_unpinned) {
    if (@fields[field].word, 2) > best { break }

    @fields[field].is_unpinned = false
    former = @seats.find_where(seat => seat?.field == field) else continue
    if not @model.pinned.has(former) and @can_share(former) {
      @place_moved([@unseat(former)])
      best = (@fields[field].word, 2)
      break
    }
  }

  if best.1 == 0 { return }

  former = @unseat(category).former
  field = if best.1 == 3 { @add_field(1) } else { @vacant_bit() else panic("one is vacant") }
  @seat(category, field)
  @fields[former.field].released.push(former.value)
}

fn Encoder.unpin(edit self, category: Int) {
  if @model.pinned.has(category) { @fields[@seat_of(category).field].is_unpinned = true }
  @model.pinned.swap_remove(category)
}

fn Encoder.has_own_bit(self, category: Int) -> Bool { @fields[@seat_of(category).field].width == 1 }

fn Encoder.vacant_bit(self) -> Int? {
  @fields_in_order().first_where(field => @fields[field].width == 1 and @fields[field].room() > 0)
}

fn Encoder.fields_in_order(self) -> List<Int> {
  List
    .filled_by(@fields.size, field => field)
    .sorted_by(field => (@fields[field].word, @fields[field].low))
}

pub fn Encoder.expect_same_as(self, hierarchy: Hierarchy) {
  expect hierarchy.word_count() == @word_count()
  for category in @model.categories() {
    expect hierarchy.parents(category) == @model.parents[category]
    expect hierarchy.test_for(category) == @test_for(category)

    var code = List<u64>()
    for ancestor in @model.ancestors(category) {
      held = @test_for(ancestor)
      code.grow_to(held.word + 1, 0)
      code[held.word] |= held.value
    }

    expect hierarchy.code(category) == code
  }
}

fn Encoder.seat_of(self, category: Int) -> Seat {
  @seats[category] else panic("every category is seated between additions")
}

fn Encoder.test_for(self, category: Int) -> Test {
  seat = @seat_of(category)
  field = @fields[seat.field]
  Test { word: field.word, mask: field.mask(), value: u64(seat.value) << field.low }
}

fn Encoder.push(edit self) {
  @model.parents.push([])
  @children.push([])
  @seats.push(none)
}

fn Encoder.connect(edit self, child: Int, parent: Int) {
  @model.parents[child].push(parent)
  @children[parent].push(child)
}

// Where two categories in a field would meet, the one with fewer descendants loses its seat.
fn Encoder.link(edit self, child: Int, parent: Int, edit moved: List<Moved>) {
  for word in 0..@word_count() {
    for heir in @descendants(child) {
      (ours, theirs) = (@ancestors_by_field(heir), @ancestors_by_field(parent))
      in_word = ours.keys().filter(field => @fields[field].word == word)
      for field in in_word.sorted_by(field => @fields[field].low) {
        (a, b) = (ours[field], theirs.get(field) else continue)
        if a == b { continue }

        loser = if @descendants(a).size <= @descendants(b).size { a } else { b }
        moved.push(@unseat(loser))
      }
    }
  }

  @connect(child, parent)
}

fn Encoder.unseat(edit self, category: Int) -> Moved {
  former = @seats[category].take() else panic("only a seated category loses its seat")
  Moved { category, former }
}

fn Encoder.make_room_for_largest(edit self, edit moved: List<Moved>) {
  largest = moved.min_by(each => -@descendants(each.category).size) else return
  @make_room(largest.category, edit moved)
}

// After an edit, a category that fits nowhere clears fields that its family makes little use of.
fn Encoder.make_room(edit self, category: Int, edit moved: List<Moved>) {
  if not @is_edited or @descendants(category).size < 6 { return }

  for is_narrow in [true, false] {
    if @free_fields(category).any(field => @fields[field].room() > 0) { return }
    if is_narrow or 16 * @descendants(category).size <= @model.categories().size {
      @clear_fields(category, is_narrow, edit moved)
    }
  }
}

fn Encoder.clear_fields(edit self, category: Int, is_narrow: Bool, edit moved: List<Moved>) {
  family = @descendants(category)
  var named = Map<Int, Set<Int>>()
  for heir in family {
    for field, ancestor in @ancestors_by_field(heir) {
      named.get_or_insert(field, Set()).add(ancestor)
    }
  }

  own = @ancestors_by_field(category)
  var misses = 0
  for field in reverse @fields_in_order().filter(field => named.has(field)) {
    if own.has(field) or (@fields[field].width <= 3) != is_narrow { continue }

    members = named[field].keys().sorted()
    if members.any(member => @model.pinned.has(member)) { continue }

    if members.sum(member => @descendants(member).size) <= max(family.size / 16, 2)
        and members.all(member => @can_share(member)) {
      for member in members { moved.push(@unseat(member)) }
    } else {
      misses += 1
      if misses == 32 { return }
    }
  }
}

fn Encoder.can_share(self, category: Int) -> Bool {
  others = @free_fields(category).map(field => @fields[field])
  others.any(field => field.room() > 0 or not field.has_successor)
}

fn Encoder.free_fields(self, category: Int) -> List<Int> {
  taken = Set.of(@descendants(category).flat_map(heir => @ancestors_by_field(heir).keys()))
  List.filled_by(@fields.size, field => field).filter(field => not taken.has(field))
}

fn Encoder.place_moved(edit self, moved: [Moved]) {
  for each in moved { @place(each.category) }
  for each in moved { @fields[each.former.field].released.push(each.former.value) }
}

// Takes the first of the roomiest fields that no descendant uses, or else adds one.
fn Encoder.place(edit self, category: Int) {
  free = @free_fields(category)
  best = free.min_by(field => (-@fields[field].room(), @fields[field].word, @fields[field].low))
  if best is some(field) and @fields[field].room() > 0 {
    @seat(category, field)
  } else {
    @seat(category, @add_successor(free))
  }
}

// Each full field is the reason for at most one new field, which is two bits wider.
fn Encoder.add_successor(edit self, full: [Int]) -> Size {
  waiting = full.filter(field => not @fields[field].has_successor)
  in_order = waiting.sorted_by(field => (@fields[field].word, @fields[field].low))
  widest = in_order.min_by(field => -@fields[field].width) else return @add_field(1)
  @fields[widest].has_successor = true
  @add_field(@fields[widest].width + 2)
}

fn Encoder.seat(edit self, category: Int, field: Size) {
  if @fields[field].released.is_empty() { @fields[field].issued += 1 }
  value = @fields[field].released.pop() else @fields[field].issued
  @seats[category] = Seat { field, value }
}

fn Encoder.add_field(edit self, width: Size) -> Size {
  @fields.push(@next_field(width))
  @fields.size - 1
}

// A field takes the first run of unused bits that's long enough, within one word.
fn Encoder.next_field(self, width: Size) -> Field {
  var used = List.filled(@word_count() + 1, u64(0))
  for field in @fields { used[field.word] |= field.mask() }
  for word, taken in used {
    for low in 0..=64 - width {
      field = Field { word, low, width }
      if (field.mask() & taken) == 0 { return field }
    }
  }

  panic("the last word is empty")
}

fn Encoder.word_count(self) -> Size { @fields.map(field => field.word + 1).max() else 0 }

fn Encoder.ancestors_by_field(self, category: Int) -> Map<Int, Int> {
  var found = Map<Int, Int>()
  for ancestor in @model.ancestors(category) {
    if @seats[ancestor] is some(seat) { found[seat.field] = ancestor }
  }

  found
}

// Returns a category and all that descend from it, nearest first.
fn Encoder.descendants(self, top: Int) -> List<Int> {
  var found: List<Int> = [top], seen = Set<Int>(), next = 0
  while next < found.size {
    for child in @children[found[next]] {
      if seen.add(child) { found.push(child) }
    }

    next += 1
  }

  found
}

fn Field.capacity(self) -> Int { (1 << @width) - 1 }

fn Field.room(self) -> Int { @capacity() - @issued + @released.size }

fn Field.mask(self) -> u64 { u64(@capacity()) << @low }
