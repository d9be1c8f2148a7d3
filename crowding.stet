// Clearing fields for the categories that need them.
//
// A category with a large family often fits in no field, and gets one of its own. If an edit then
// takes most of its family away, it keeps that field from every ancestor of those that are left.
// Left there, such categories would add up to a bit each, however shallow the hierarchy stayed.

part of encoding

// These numbers were chosen by measuring, from several settings that did about equally well, so
// that README.md's widths after long runs hold. Changing one changes the codes. Afterward, make the
// same change in NOTES.md and the slow encoder, run `stet test --thorough --scripts`, and compare
// what bench/edits.stet and bench/pins.stet print with README.md.

// No field is cleared for a family that's smaller than this.
const smallest_family = 6

// Clearing a field for a family may change one code for this many of its members.
const members_per_changed_code = 16

// However small the family, it may change this many, which is enough for an interface and a class.
const fewest_changed_codes = 2

// A wide field would be wasted on a family that's much of the hierarchy. So one is only cleared if
// the hierarchy is at least this many times the family's size.
const wide_field_ratio = 16

// A field that can't be cleared may take a pass over the family, and a deep one has thousands. So
// the search ends after this many. It starts from the last field, where the newest ones are.
const most_misses = 32

// Clears fields for the categories that are waiting for one, by displacing others. It comes between
// making a call's links and placing them. `added` is the call's new category, if it has children.
inline fn Encoding.relieve_crowding(edit self, added: Category?, start: ProofOnly<State>) {
  proved require @is_linking(start) and if added is some(category) { @is_numbered(category) }
  claim never panics
  claim @has_cleared_fields(old self, start)

  // Only an edit can leave a category in a field that its family no longer needs.
  if not @is_edited { return }

  if added is some(category) { @clear_for_family(category, start) }

  // The largest family has the least choice, and a deep addition can displace thousands of others.
  if not @scratch.displaced.is_empty() { @clear_for_family(@largest_displaced(start), start) }
}

// Returns the first of the displaced categories that have the most descendants. It counts them
// again, since the new links may have added to the families that were recorded.
fn Encoding.largest_displaced(edit self, start: ProofOnly<State>) -> Category {
  proved require @is_linking(start) and @scratch.displaced.size > 0
  claim never panics
  claim @has_cleared_fields(old self, start) and @is_numbered(result)

  var largest = @scratch.displaced[0].category
  for at in 1..@scratch.displaced.size {
    other = @scratch.displaced[at].category
    if @scratch.search.find_smaller(@links, other, largest) != other { largest = other }
  }

  largest
}

// If a category fits in no field, this clears those that its descendants make little use of.
fn Encoding.clear_for_family(edit self, top: Category, start: ProofOnly<State>) {
  proved require @is_linking(start) and @is_numbered(top)
  claim never panics
  claim @has_cleared_fields(old self, start)

  @scratch.search.find_descendants(@links, top)
  if @scratch.search.result().size < smallest_family { return }

  @find_taken(:searched)
  if @layout.has_room(@scratch.taken) { return }

  family = copy @scratch.search.result()
  var taken = copy @scratch.taken
  @clear_fields(top, family, edit taken, is_narrow: true, start: start)
  if @layout.has_room(taken) { return }

  if family.size <= (@size() - @removed.size) / wide_field_ratio {
    @clear_fields(top, family, edit taken, is_narrow: false, start: start)
  }
}

// Tries to clear each narrow field, or each other one, that's in `taken`, the bits of a family.
fn Encoding.clear_fields(
  edit self,
  top: Category,
  family: [Id],
  edit taken: [u64],
  is_narrow: Bool,
  start: ProofOnly<State>,
) {
  proved require @is_linking(start) and @is_numbered(top) and taken.size >= @word_count()
  proved require every heir in family { @is_numbered(heir) }
  claim never panics
  claim @has_cleared_fields(old self, start)

  var misses = 0
  for word in reverse 0..@word_count() {
    invariant @has_cleared_fields(old self, start) and misses < most_misses

    // The whole family needs the fields of its top's ancestors.
    tops = @layout.tops[word]
    var left = bits.occupied(taken[word] & ~@codes.word(top, word), tops)
    left &= if is_narrow { bits.narrow(tops) } else { ~bits.narrow(tops) }
    while left != 0 {
      place = Place { word, top: left.bit_width() - 1 }
      mask = bits.field_mask(bits.low_bit(tops, place.top), place.top)
      left &= ~mask
      if @layout.sole_member(place) is some(member) and @is_pinned(member) { continue }

      if @clear_field(place, family, start) { taken[word] &= ~mask } else { misses += 1 }
      if misses == most_misses { return }
    }
  }
}

// Displaces the categories that a family's codes name in a field, if it's cheap to move them all.
// Returns whether it was.
fn Encoding.clear_field(edit self, place: Place, family: [Id], start: ProofOnly<State>) -> Bool {
  proved require @is_linking(start) and place.word < @word_count()
  proved require every heir in family { @is_numbered(heir) }
  claim never panics
  claim @has_cleared_fields(old self, start)

  limit = max(family.size / members_per_changed_code, fewest_changed_codes)
  members = @members_named(place, family, limit) else return false
  if not @can_move_all(members, limit) { return false }

  for member in members {
    invariant @has_cleared_fields(old self, start)

    @scratch.search.find_descendants(@links, member)
    @displace(member, start)
  }

  true
}

// Returns the categories that a family's codes name in a field, unless more than `limit` codes
// name one.
fn Encoding.members_named(self, place: Place, family: [Id], limit: Size) -> List<Category>? {
  proved require @is_consistent() and place.word < @word_count()
  proved require every heir in family { @is_numbered(heir) }
  claim never panics
  claim if result is some(members) {
    sorting.is_ascending(members) and every member in members { @state().is_placed(member) }
  }

  var members = List<Category>()
  for heir in family {
    invariant every member in members { @state().is_placed(member) }

    word = @codes.word(heir, place.word)
    if (bits.occupied(word, @layout.tops[place.word]) >> place.top) & 1 == 0 { continue }
    if members.size == limit { return none }

    proof @state().reads_field(@layout, heir, heir, place.word, word, word, place.top)
    members.push(@layout.member(place, word))
  }

  sorting.sort_distinct(edit members)
  members
}

// Whether none of these is pinned, each could share another field, and their families have at most
// `limit` members in all.
fn Encoding.can_move_all(edit self, members: [Category], limit: Size) -> Bool {
  proved require @is_consistent() and every member in members { @is_numbered(member) }
  claim never panics
  claim @is_consistent()
  claim if result {
    every member in members { not @pins.has(member) }
  }

  var left = Int(limit)
  for member in members {
    if @is_pinned(member) or not @scratch.search.find_at_most(@links, member, left) { return false }

    left -= @scratch.search.result().size
    @find_taken(:searched)
    if not @layout.can_share(@scratch.taken) { return false }
  }

  true
}
