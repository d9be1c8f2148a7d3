// Why the two searches find the nearest common ancestors.

part of encoding

// The ancestor that a and b both have in a field, or -1.
spec fn Encoding.common_at(self, a: Category, b: Category, word: Int, top: Int) -> Int {
  found = @state().ancestor_at(a, word, top)
  if found == @state().ancestor_at(b, word, top) { found } else { -1 }
}

spec fn is_above_any(rows: [List<Category>], picked: [Category], category: Category) -> Bool {
  any pick in picked { descends(rows, pick, category) }
}

spec fn is_above_two(rows: [List<Category>], picked: [Category], category: Category) -> Bool {
  any later in 0..picked.size {
    descends(rows, picked[later], category)
      and any earlier in 0..later { descends(rows, picked[earlier], category) }
  }
}

// These are common ancestors, and none is at or above an earlier one.
spec fn are_picks(picked: [Category], rows: [List<Category>], a: Category, b: Category) -> Bool {
  every later in 0..picked.size {
    paths.is_common(rows, a, b, picked[later])
      and every earlier in 0..later { not descends(rows, picked[earlier], picked[later]) }
  }
}

spec fn are_common(picked: [Category], rows: [List<Category>], a: Category, b: Category) -> Bool {
  every pick in picked { paths.is_common(rows, a, b, pick) }
}

// None of these is at or above any other.
spec fn are_unrelated(picked: [Category], rows: [List<Category>]) -> Bool {
  opaque
  picked.all_distinct(pick => pick) and every pick in picked {
    every other in picked { other == pick or not descends(rows, other, pick) }
  }
}

// Whether `tops` marks just the common ancestors in one word that no pick has ruled out.
spec fn Encoding.are_left(
  self,
  tops: u64,
  a: Category,
  b: Category,
  word: Int,
  picked: [Category],
) -> Bool {
  opaque
  every top in 0..64 {
    spec common = @common_at(a, b, word, top)
    has_bit(tops, top) == (common >= 0 and not is_above_any(@rows(), picked, common))
  }
}

// Whether, of the common ancestors in one word, `tops` marks those that are at or above two picks.
spec fn Encoding.are_farther(
  self,
  tops: u64,
  a: Category,
  b: Category,
  word: Int,
  picked: [Category],
) -> Bool {
  opaque
  every top in 0..64 {
    spec common = @common_at(a, b, word, top)
    if common >= 0 { has_bit(tops, top) == is_above_two(@rows(), picked, common) }
  }
}

proof fn Encoding.finds_common(
  self,
  a: Category,
  b: Category,
  word: Size,
  word_a: u64,
  word_b: u64,
) {
  require @is_settled()
  require @state().is_word(@layout, a, word, word_a), @state().is_word(@layout, b, word, word_b)
  claim @are_left(bits.agreeing(word_a, word_b, @layout.tops[word]), a, b, word, [])

  prove every top in 0..64 {
    has_bit(bits.agreeing(word_a, word_b, @layout.tops[word]), top)
      == (@common_at(a, b, word, top) >= 0)
  } by {
    @state().reads_field(@layout, a, b, word, word_a, word_b, top)
  }
}

proof fn Encoding.can_pick(
  self,
  a: Category,
  b: Category,
  place: Place,
  word_a: u64,
  left: u64,
  picked: [Category],
) {
  require @is_settled(), @state().is_word(@layout, a, place.word, word_a)
  require @are_left(left, a, b, place.word, picked), has_bit(left, place.top)

  spec found = @layout.owner(@layout.test_in(place, word_a))
  claim paths.is_common(@rows(), a, b, found) and not is_above_any(@rows(), picked, found)
  claim @tests[found].is_at(place.word, place.top)

  unfold @are_left(left, a, b, place.word, picked)
  @state().reads_field(@layout, a, a, place.word, word_a, word_a, place.top)
}

// A pick's code has a value in a common ancestor's field only if that one is above it.
proof fn Encoding.rules_out(
  self,
  a: Category,
  b: Category,
  pick: Category,
  word: Size,
  word_of_pick: u64,
  left: u64,
  farther: u64,
  picked: [Category],
) {
  require @is_settled(), @state().is_word(@layout, pick, word, word_of_pick)
  require descends(@rows(), a, pick), @are_left(left, a, b, word, picked)

  spec above = bits.occupied(word_of_pick, @layout.tops[word])
  claim @are_left(left & ~above, a, b, word, picked + [pick])
  claim if @are_farther(farther, a, b, word, picked) {
    @are_farther(farther | (above & ~left), a, b, word, picked + [pick])
  }

  prove every top in 0..64 {
    if @common_at(a, b, word, top) >= 0 {
      has_bit(above, top) == descends(@rows(), pick, @common_at(a, b, word, top))
    }
  } by {
    @state().reads_field(@layout, pick, pick, word, word_of_pick, word_of_pick, top)
    paths.through(@rows(), a, pick, @state().ancestor_at(pick, word, top))
    @state().finds_each_ancestor(a)
  }

  prove every x in 0..@size() {
    is_above_any(@rows(), picked + [pick], x)
      == (is_above_any(@rows(), picked, x) or descends(@rows(), pick, x))
  }

  prove every x in 0..@size() {
    is_above_two(@rows(), picked + [pick], x)
      == (is_above_two(@rows(), picked, x)
        or (is_above_any(@rows(), picked, x) and descends(@rows(), pick, x)))
  }
}

// Once every common ancestor is ruled out, the nearest are the picks with no other pick below them.
proof fn Encoding.has_picked_all(self, a: Category, b: Category, left: [u64], picked: [Category]) {
  require @is_settled(), @has(a), left.size >= @word_count()
  require every word in 0..left.size {
    left[word] == 0 and @are_left(left[word], a, b, word, picked)
  }

  require are_common(picked, @rows(), a, b)
  claim every x in 0..@size() {
    paths.is_nearest(@rows(), a, b, x)
      == (picked.has(x) and every pick in picked { pick == x or not descends(@rows(), pick, x) })
  } by {
    paths.is_transitive(@rows())
    prove every pick in picked {
      if descends(@rows(), x, pick) and descends(@rows(), pick, x) { pick == x }
    } by {
      paths.only_one_way(@rows(), x, pick)
    }

    prove every other in 0..@size() {
      if descends(@rows(), x, other) and descends(@rows(), other, x) { other == x }
    }
  }

  @relatives_remain(a)
  @state().finds_each_ancestor(a)
  @state().finds_each_ancestor(b)
  prove every x in 0..@size() {
    if paths.is_common(@rows(), a, b, x) { is_above_any(@rows(), picked, x) }
  }
}

proof fn Encoding.farther_is_not_nearest(
  self,
  a: Category,
  b: Category,
  farther: u64,
  picked: [Category],
  at: Int,
) {
  require @is_settled(), @has(a), are_picks(picked, @rows(), a, b), 0 <= at < picked.size
  require @are_farther(farther, a, b, @tests[picked[at]].word, picked)

  spec x = picked[at]
  claim has_bit(farther, @tests[x].top())
    == any pick in picked { pick != x and descends(@rows(), pick, x) }

  @relatives_remain(a)
  @state().finds_each_ancestor(a)
  @state().finds_each_ancestor(b)
}

// How many picks are less than this one.
spec fn rank(picks: [Id], pick: Id) -> Int { picks.count(other => other < pick) }

proof fn counts_lower(picks: [Id], pick: Id, lower: u32, count: Int) {
  require picks.size == 32, 0 <= count <= 32
  require every k in 0..32 { has_bit(lower, k) == (picks[k] < pick) }
  decreases count
  claim first_bits(lower, count).count_ones() == rank(picks[..count], pick)
  claim first_bits(lower, 32) == lower

  if count > 0 {
    counts_lower(picks, pick, lower, count - 1)
    one_more_bit(lower, count - 1)
  }
}

spec fn first_bits(word: u32, count: Int) -> u32 {
  require 0 <= count <= 32

  u32.wrap(u64(word) & ((u64(1) << count) - 1))
}

proof fn one_more_bit(word: u32, count: Int) {
  require 0 <= count < 32
  claim first_bits(word, count + 1).count_ones()
    == first_bits(word, count).count_ones() + Int(has_bit(word, count))
}

// The ranks of the picks are in their order, and are each of the numbers below `count`.
proof fn ranks_order(picks: [Id], count: Int) {
  require 0 <= count <= picks.size, picks[..count].all_distinct(pick => pick)
  require every at in count..picks.size { picks[at] == ruled_out }
  claim every at in 0..count { 0 <= rank(picks, picks[at]) < count }
  claim every a in 0..count {
    every b in 0..count {
      (picks[a] < picks[b]) == (rank(picks, picks[a]) < rank(picks, picks[b]))
    }
  }

  claim every place in 0..count {
    any at in 0..count { rank(picks, picks[at]) == place }
  }

  prove every at in 0..count { 0 <= rank(picks, picks[at]) < count } by {
    count_range(picks[count..], other => other < picks[at])
  }

  pigeonhole_in_range(picks[..count], pick => rank(picks, pick), 0, count)
}
