// Keeping the narrow fields for the categories that need them.
//
// A category with a large family often fits in no field, and gets a narrow one of its own. If an
// edit then takes its family away, it keeps that field from everything above it. Left there, such
// categories would add up to a bit each, however shallow the hierarchy stayed.

part of encoding

// Any wider field that an addition makes is the successor of one of these.
const narrow_width = 3

// A family is small if it's at most one part in this many of the family that it's in.
const small_share = 16

// Call this between making links and placing categories. Only the largest family that's waiting is
// looked at, since it has the least choice, and a deep addition can displace thousands.
inline fn Encoding.make_room(edit self, start: ProofOnly<State>) {
  proved require @is_linking(start)
  claim never panics
  claim @has_made_room(old self, start)

  if not @is_edited { return }

  largest = @scratch.displaced.max_by(each => each.end - each.start) else return
  @make_room_for(largest.category, start)
}

// If a category fits in no field, this displaces those of its descendants that are in a narrow one,
// aren't pinned, have a small family and could share another.
fn Encoding.make_room_for(edit self, category: Category, start: ProofOnly<State>) {
  proved require @is_linking(start) and @is_numbered(category)
  claim never panics
  claim @has_made_room(old self, start)

  @scratch.search.find_descendants(@links, category)
  @find_taken()
  if @layout.has_room(@scratch.taken) { return }

  family = copy @scratch.search.result()
  for heir in family {
    invariant @has_made_room(old self, start)

    if not 1 <= @tests[heir].mask.count_ones() <= narrow_width or @is_pinned(heir) { continue }
    if not @scratch.search.find_at_most(@links, heir, family.size / small_share) { continue }

    @find_taken()
    if @layout.can_share(@scratch.taken) { @displace(heir, start) }
  }
}

// Sets `Scratch.taken` to the bits of the family that was just found.
fn Encoding.find_taken(edit self) {
  proved require every heir in @scratch.search.result() { heir < @codes.count }
  claim never panics
  claim @scratch.taken.size == @codes.stride

  @scratch.taken.clear()
  @scratch.taken.grow_to(@codes.stride, 0)
  @codes.add_to_union(@scratch.search.result(), edit @scratch.taken)
}
