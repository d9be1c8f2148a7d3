// Keeping a category's test as it is.
//
// Two categories that share a field may be given a common descendant, and then one has to move. So
// a pinned category gets a field of one bit, which has no room for another. The codes can't be
// packed into fewer words than reach that bit, so it's in the earliest word that can spare one.

part of encoding

// Where a pin can get a bit. Within a word, each of these is better than the next.
type BitSource = own | vacant | ended_pin | new

// A bit that a pin could have.
data BitChoice { word: Size, source: BitSource }

// The earlier word always wins.
inline fn BitChoice.beats(self, other: BitChoice) -> Bool {
  @word < other.word or (@word == other.word and Int(@source) < Int(other.source))
}

pub fn Encoding.is_pinned(self, category: Category) -> Bool { @pins.has(category) }

pub fn Encoding.pin(edit self, category: Category) -> Changes fails Refusal {
  proved require @is_settled()
  claim never panics except [outgrown]
  claim succeeds == is_category(category, (old self).rows(), @removed)
  claim if fails refusal { identical(self, old self) and refusal == :unknown(category) }
  claim if succeeds {
    @is_settled()
      and @rows() == (old self).rows()
      and @reports(result, (old self).state())
      and every a: Category {
        @pins.get(a) == if a == category { @tests.get(a) } else { (old @pins).get(a) }
      }
  }

  claim if succeeds and (old @pins).has(category) { result.is_none() }

  @check_known([category])
  proof @has_promised_tests()
  changes = if @is_pinned(category) { Changes {} } else { @give_bit(category) }
  @pins[category] = @tests[category]
  changes
}

pub fn Encoding.unpin(edit self, category: Category) fails Refusal {
  proved require @is_settled()
  claim never panics
  claim succeeds == is_category(category, @rows(), @removed)
  claim if fails refusal { identical(self, old self) and refusal == :unknown(category) }
  claim if succeeds { @is_settled() and @has_unpinned(old self, category) }

  @check_known([category])
  if @pins.swap_remove(category) is some(held) { @layout.mark_unpinned(held) }
}

// Gives a category the best bit that it can have to itself.
fn Encoding.give_bit(edit self, category: Category) -> Changes {
  proved require @is_settled() and @has(category) and not @pins.has(category)
  claim never panics except [outgrown]
  claim @is_settled() and @rows() == (old self).rows() and @reports(result, (old self).state())
  claim @tests[category].is_flag()

  proof bits.one_bit_is_flag(@layout.tops[@tests[category].word], @tests[category])
  best = @best_free_bit(category)
  if @use_up_marks(best) is some(holder) { return @take_bit_from(holder, category) }

  if best.source is :own { Changes {} } else { @change_field(category, :own_bit) }
}

// Returns the best bit that a category can have without moving another.
inline fn Encoding.best_free_bit(self, category: Category) -> BitChoice {
  proved require @is_numbered(category)
  claim never panics
  claim if result.source is :own { @tests[category].is_one_bit() }
  claim if @tests[category].is_one_bit() {
    not BitChoice { word: @tests[category].word, source: :own }.beats(result)
  }

  // The layout only offers a vacant bit that beats a new one.
  unused = match @layout.vacant_bit() {
    some(place) => BitChoice { word: place.word, source: :vacant }
    none => BitChoice { word: @layout.first_unfilled_word(), source: :new }
  }

  held = @tests[category]
  own = BitChoice { word: held.word, source: :own }
  if held.is_one_bit() and own.beats(unused) { own } else { unused }
}

// Looks for an ended pin's bit that beats `rival`, and returns the category that has to give it up.
// It removes each mark that it looks at, whether or not that leads to a bit, so no later pin looks
// there again. If such bits were never taken back, every pin there had ever been would keep one.
fn Encoding.use_up_marks(edit self, rival: BitChoice) -> Category? {
  proved require @is_settled()
  claim never panics
  claim @is_settled()
  claim if result is some(found) {
    @has(found)
      and not @pins.has(found)
      and @tests[found].is_one_bit()
      and BitChoice { word: @tests[found].word, source: :ended_pin }.beats(rival)
  }

  for word in 0..@word_count() {
    if not BitChoice { word, source: :ended_pin }.beats(rival) { break }

    loop {
      decreases @layout.marks_in(word)
      invariant @is_settled()

      // Since it was marked, the bit may have been left vacant, or pinned again.
      place = @layout.pop_mark(word) else break
      holder = @layout.sole_member(place) else continue
      if @is_pinned(holder) { continue }

      // The layout doesn't claim that a bit's member has it as its test, so that's checked here.
      if not @has(holder) or @tests[holder].word != word { continue }
      if not @tests[holder].is_one_bit() { continue }

      // A holder that can share no field would only take another bit.
      @scratch.search.find_descendants(@links, holder)
      @find_taken(:searched)
      if @layout.can_share(@scratch.taken) { return holder }
    }
  }

  none
}

// Moves the holder of a bit to a field that it can share, and the category to the bit that it left,
// which is then the first vacant one.
fn Encoding.take_bit_from(edit self, holder: Category, category: Category) -> Changes {
  proved require @is_settled() and holder != category
  proved require @has(holder) and not @pins.has(holder)
  proved require @has(category) and not @pins.has(category)
  claim never panics except [outgrown]
  claim @is_settled() and @rows() == (old self).rows() and @reports(result, (old self).state())
  claim @tests[category].is_flag()

  vacated = @change_field(holder, :shareable)
  moved = @change_field(category, :own_bit)

  // The second change can't undo the first, since these codes no longer pass the former test.
  prove every heir in moved.codes { not @codes.has_same_code(old @codes, heir) } by {
    (old self).tests_agree(heir, category)
  }

  var codes = vacated.codes + moved.codes
  sorting.sort_distinct(edit codes)
  Changes { codes, tests: [min(holder, category), max(holder, category)] }
}

// Moves a category to another field.
fn Encoding.change_field(edit self, category: Category, kind: FieldKind) -> Changes {
  proved require @is_settled() and @has(category) and not @pins.has(category)
  claim never panics except [outgrown]
  claim @has_reseated(old self, category) and @reports(result, (old self).state())
  claim if kind is :own_bit { @tests[category].is_flag() }
  claim every heir in result.codes {
    descends(@rows(), heir, category) and not @state().passes(heir, (old @tests)[category])
  }

  start: ProofOnly<State> = proof_only(@state())
  @scratch.search.find_descendants(@links, category)
  @displace(category, start)

  var codes = List<Category>()
  @place(category, :searched, kind, edit codes, start)
  prove every heir in 0..@size() { not @state().passes(heir, start.tests[category]) } by {
    start.has_fields(@layout)
    @state().passes_ancestors_tests(@layout, heir, start.tests[category])
  }

  @report(codes, start)
}
