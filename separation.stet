// Making a link in a hierarchy that's already encoded.
//
// A new link can give a common descendant to two categories that share a field. One of them is
// then taken out of every code, and placed again once all of the call's links are made.

part of encoding

// Makes a new link, and lists the codes that gain ancestors by it.
fn Encoding.link(
  edit self,
  child: Category,
  parent: Category,
  edit changed: List<Category>,
  start: ProofOnly<State>,
) {
  proved require @is_linking(start) and @state().lists_changes(start, changed)
  proved require is_category(child, @rows(), @removed) and is_category(parent, @rows(), @removed)
  proved require not is_link(@rows(), child, parent) and not descends(@rows(), parent, child)
  claim never panics except [outgrown]
  claim @is_linking(start) and @state().lists_changes(start, changed)
  claim paths.adds_link(@rows(), (old self).rows(), child, parent)

  @scratch.search.find_descendants(@links, child)
  heirs = copy @scratch.search.result()
  @separate(heirs, parent, start)
  proof @state().lists_after_displacing((old self).state(), start, changed)

  spec before = self
  @links.connect(child, parent)
  @codes.inherit_all(heirs, parent, edit changed)
  proof @goes_on_after_linking(before, start, child, parent, heirs)
  proof @state().lists_after_linking(before.state(), start, @layout, changed, old changed)
}

// Displaces categories until none of these codes names a different one in a field than the
// parent's.
simd fn Encoding.separate(edit self, heirs: [Id], parent: Category, start: ProofOnly<State>) {
  proved require @is_linking(start)
    and @is_numbered(parent)
    and every heir in heirs { @is_numbered(heir) }
  claim never panics
  claim @is_linking(start) and @only_displaces(old self, heirs, parent)
  claim every heir in heirs { agreement.are_compatible(@rows(), @tests, heir, parent) }

  for first in 0..@word_count() by 8 {
    invariant every word in 0..first { @are_separate(heirs, parent, word) }

    var clashing = @clashing_in_block(heirs, parent, first)
    while clashing != 0 {
      invariant @is_linking(start) and @only_displaces(old self, heirs, parent)
      invariant every k in 0..64 { not has_bit(clashing, k) or first + k < @word_count() }
      invariant every word in 0..first + 8 {
        has_bit(clashing, word - first) or @are_separate(heirs, parent, word)
      }

      @separate_all_in_word(heirs, parent, first + clashing.trailing_zeros(), start)
      clashing &= clashing - 1
    }
  }

  proof @separate_is_compatible(heirs, parent)
}

// Returns a bit for each of the eight words from `first` in which any heir clashes with the parent.
inline fn Encoding.clashing_in_block(self, heirs: [Id], parent: Category, first: Size) -> u64 {
  proved require @is_consistent()
    and @is_numbered(parent)
    and every heir in heirs { @is_numbered(heir) }
  proved require first < @word_count()
  claim never panics
  claim every k in 0..64 { not has_bit(result, k) or first + k < @word_count() }
  claim every word in first..first + 8 {
    has_bit(result, word - first) or @are_separate(heirs, parent, word)
  }

  var clashing = u64(0)
  for heir in heirs {
    found = @clashing_words(heir, parent, first)
    clashing |= found
  }

  clashing
}

// Returns a bit for each of the eight words from `first` in which two codes clash.
inline fn Encoding.clashing_words(self, a: Category, b: Category, first: Size) -> u8 {
  proved require @is_consistent() and @is_numbered(a) and @is_numbered(b) and first < @word_count()
  claim never panics
  claim every k in 0..64 { has_bit(result, k) == (k < 8 and @clash_in(a, b, first + k)) }
  claim every k in 0..64 { not has_bit(result, k) or first + k < @word_count() }

  code_a = @codes.span(a, first, 8)
  code_b = @codes.span(b, first, 8)
  tops = @layout.tops[first..first + 8]

  var clashes = [u64(0); 8], found = u8(0)
  for k in 0..8 {
    invariant every j in 0..k { (clashes[j] != 0) == @clash_in(a, b, first + j) }
    invariant every j in 0..k { clashes[j] == 0 or first + j < @word_count() }

    proof @reads_clash_in(a, b, first + k, code_a[k], code_b[k])
    clashes[k] = bits.clashing(code_a[k], code_b[k], tops[k])
  }

  for k in 0..8 {
    found |= if clashes[k] != 0 { u8(1) << k } else { 0 }
  }

  found
}

inline fn Encoding.separate_all_in_word(
  edit self,
  heirs: [Id],
  parent: Category,
  word: Size,
  start: ProofOnly<State>,
) {
  proved require @is_linking(start)
    and @is_numbered(parent)
    and every heir in heirs { @is_numbered(heir) }
  proved require word < @word_count()
  claim never panics
  claim @is_linking(start) and @only_displaces(old self, heirs, parent)
  claim @are_separate(heirs, parent, word)
  claim every other: Size {
    if (old self).are_separate(heirs, parent, other) { @are_separate(heirs, parent, other) }
  }

  for heir in heirs {
    spec before = self
    @separate_in_word(heir, parent, word, start)
    proof @clashes_no_more(before)
  }
}

// Of two categories that these codes name in one field, the one that's in fewer codes is displaced.
fn Encoding.separate_in_word(edit self, a: Id, b: Category, word: Size, start: ProofOnly<State>) {
  proved require @is_linking(start) and @is_numbered(a) and @is_numbered(b) and word < @word_count()
  claim never panics
  claim @is_linking(start) and @only_displaces(old self, [a], b)
  claim not @clash_in(a, b, word)

  spec as_read = @state()
  (word_a, word_b) = (@codes.word(a, word), @codes.word(b, word))
  var clashes = bits.clashing(word_a, word_b, @layout.tops[word])
  proof @state().reads_clashes(@layout, a, b, word, word_a, word_b)
  while clashes != 0 {
    invariant @is_linking(start) and @only_displaces(old self, [a], b)
    invariant every top in 0..64 {
      if has_bit(clashes, top) {
        has_bit(bits.clashing(word_a, word_b, @layout.tops[word]), top)
      } else {
        not agreement.clash(@rows(), @tests, a, b, word, top)
      }
    }

    // The fields that are still to be dealt with are as they were when the words were read.
    invariant every x in 0..@size() {
      spec was = (old @tests)[x]
      @tests[x] == was or not has_bit(clashes, was.top())
    }

    proof bits.lowest_bit(clashes)
    place = Place { word, top: clashes.trailing_zeros() }
    proof as_read.reads_field(@layout, a, b, word, word_a, word_b, place.top)
    proof as_read.reads_field(@layout, b, a, word, word_b, word_a, place.top)
    (ours, theirs) = (@layout.member(place, word_a), @layout.member(place, word_b))
    proof @pins_share_no_field(ours, theirs)
    @displace_smaller(ours, theirs, start)
    proof as_read.finds_each_ancestor(a)
    proof as_read.finds_each_ancestor(b)
    prove not agreement.clash(@rows(), @tests, a, b, word, place.top)
    clashes &= clashes - 1
  }
}

// Takes whichever has fewer descendants out of every code.
inline fn Encoding.displace_smaller(edit self, a: Category, b: Category, start: ProofOnly<State>) {
  spec rows = (old self).rows()
  spec smaller = if paths.family_size(rows, a) <= paths.family_size(rows, b) { a } else { b }
  proved require @is_linking(start) and @state().is_placed(a) and @state().is_placed(b)
  proved require not @pins.has(a) and not @pins.has(b)
  claim never panics
  claim @is_linking(start) and @rows() == rows
  claim @tests == (old @tests).with_item_at(smaller, unplaced)

  category = @scratch.search.find_smaller(@links, a, b)
  @displace(category, start)
}

// Places the categories that new links between existing ones have displaced.
inline fn Encoding.finish_links(
  edit self,
  take codes: List<Category>,
  start: ProofOnly<State>,
) -> Changes {
  proved require @is_linking(start) and @state().lists_changes(start, codes)
  proved require @size() == start.rows.size
  claim never panics except [outgrown]
  claim @is_settled() and @rows() == (old self).rows() and @reports(result, start)

  @relieve_crowding(none, start)
  proof @knows_who_is_unplaced(start)
  @place_displaced(0, edit codes, start)
  @report(codes, start)
}
