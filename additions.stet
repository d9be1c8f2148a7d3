// Adding to a hierarchy that's already encoded.
//
// A new link can give a common descendant to two categories that share a field. One of them is
// then taken out of every code, and placed again once all of the addition's links are made.

part of ancestry

// The existing categories whose codes or tests are different after a call, in ascending order. A
// copy of any other code or test is still right.
pub data Changes { codes: List<Category> = [], tests: List<Category> = [] }

pub data Added { category: Category, changes: Changes }

// Memory that additions reuse. Nothing in it matters between calls.
type Scratch { family: Search = Search.new(), spare: Search = Search.new() }

// Adds a category below `parents` and above `children`. With no children and at most one parent,
// nothing else changes.
pub fn Hierarchy.add(edit self, parents: [Category], children: [Category] = []) -> Added
    fails Refusal {
  claim fails
    == (old (parents.any(parent => not @has(parent))
      or children.any(child => not @has(child))
      or children.any(child => parents.any(parent => @passes_test(parent, child)))))
  claim if fails { identical(self, old self) }

  links.check_known(parents, @size())
  links.check_known(children, @size())
  category = @size()
  for child in children {
    for parent in parents {
      if @is_a(parent, child) { fail :cycle(@path_up(parent, child) + [category]) }
    }
  }

  @links.push()
  @codes.push()
  @seats.push(unplaced)

  var changes = Changes {}
  var distinct = List<Category>()
  links.copy_distinct(parents, edit distinct)
  for parent in distinct { @link_family([Id(category)], parent, edit changes) }
  links.copy_distinct(children, edit distinct)
  for child in distinct { @link(child, category, edit changes) }

  // The new category's value goes into the codes of all that are below it.
  @place(category, edit changes.codes)
  @place_displaced(edit changes)
  changes.codes.retain(changed => changed != category)
  Added { category, changes }
}

// Gives an existing category another parent. If it already descends from that one, no code changes.
pub fn Hierarchy.add_parent(edit self, child: Category, parent: Category) -> Changes fails Refusal {
  claim fails == (old (not @has(child) or not @has(parent) or @passes_test(parent, child)))
  claim if fails { identical(self, old self) }

  links.check_known([child, parent], @size())
  if @is_a(parent, child) { fail :cycle(@path_up(parent, child)) }

  var changes = Changes {}
  if not @is_a(child, parent) {
    @link(child, parent, edit changes)
    @place_displaced(edit changes)
  } else if not @parents(child).has(parent) {
    @links.connect(child, parent)
  }

  changes
}

// Encodes everything again, as `of` would. An addition moves as little as it can, so after many of
// them this usually saves a word or more. Nearly every code changes.
pub fn Hierarchy.repack(edit self) -> Changes {
  order = @links.parents_first() catch _ { panic("no addition makes a cycle") }
  before = replace(edit self, encode(@links, order))

  var changes = Changes {}
  for category in 0..@size() {
    if @code(category) != before.code(category) { changes.codes.push(category) }
    if @seats[category] != before.seats[category] { changes.tests.push(category) }
  }

  changes
}

// Returns a path of parent links from a category to one of its ancestors, with both ends.
fn Hierarchy.path_up(self, category: Category, ancestor: Category) -> List<Category> {
  var path: List<Category> = [category], at = category
  while at != ancestor {
    at = @parents(at).first_where(parent => @is_a(parent, ancestor))
      else panic("a category inherits each ancestor from a parent")
    path.push(at)
  }

  path
}

// Makes a new link, which mustn't close a cycle. It adds to `changes.tests` the categories that
// lost their fields, for `place_displaced`.
fn Hierarchy.link(edit self, child: Category, parent: Category, edit changes: Changes) {
  @scratch.family.find_descendants(@links, child)
  @link_family(copy @scratch.family.result(), parent, edit changes)
}

// Like `link`, given the child and then all of its descendants.
fn Hierarchy.link_family(edit self, heirs: [Id], parent: Category, edit changes: Changes) {
  for word in 0..@word_count() {
    if @codes.word(parent, word) == 0 { continue }

    tops = @layout.tops[word]
    for heir in heirs {
      var clashes = bits.clashing(@codes.word(heir, word), @codes.word(parent, word), tops)
      while clashes != 0 {
        place = Place { word, top: clashes.trailing_zeros() }
        changes.tests.push(@displace_one(place, heir, parent))
        clashes &= clashes - 1
      }
    }
  }

  @links.connect(heirs[0], parent)
  for heir in heirs {
    if @codes.inherit(heir, parent) { changes.codes.push(heir) }
  }
}

// Two codes name different categories in a field. Takes the one that's in fewer codes out of them
// all, and returns it.
fn Hierarchy.displace_one(edit self, place: Place, a: Category, b: Category) -> Category {
  displaced = @scratch.family.smaller(
    edit @scratch.spare,
    @links,
    @layout.member(place, @codes.word(a, place.word)),
    @layout.member(place, @codes.word(b, place.word)),
  )
  for heir in @scratch.family.result() { @codes.clear(heir, @seats[displaced]) }
  displaced
}

// Gives a field to each category in `changes.tests`, and completes and sorts the changes.
fn Hierarchy.place_displaced(edit self, edit changes: Changes) {
  former_seats = changes.tests.map(category => @seats[category])
  for category in changes.tests { @place(category, edit changes.codes) }

  // The old values are released last. Otherwise a category could get its own back, and be reported
  // though it hadn't changed.
  for former in former_seats { @layout.release(former) }

  changes.tests.sort()
  links.sort_distinct(edit changes.codes)
}

// Puts a category that's in no code into those of all its descendants, and lists them. Its field
// is 0 in all of those, so no other member of the field has a descendant in common with it.
fn Hierarchy.place(edit self, category: Category, edit changed: List<Category>) {
  @scratch.family.find_descendants(@links, category)
  heirs = @scratch.family.result()
  field = @layout.find_room(@codes.union(heirs))
  @codes.widen(@word_count())
  @seats[category] = @layout.assign(field, category)
  for heir in heirs {
    @codes.set(heir, @seats[category])
    changed.push(heir)
  }
}
