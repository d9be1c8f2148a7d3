// Finding nearest common ancestors from the codes.
//
// The common ancestors are in the fields where two codes agree. Each one that's picked rules out
// its own ancestors, whose values are in its code. Low categories tend to have the early fields, so
// few picks from the front turn out to have another common ancestor below them.

part of encoding

import masks

// The vector search gives up after this many picks, and leaves the pair to the general one.
const max_picks = 32

// Stands in for a pick that has been ruled out, and sorts after every category.
const ruled_out = Id.max_value()

// Whether these are the nearest common ancestors, in ascending order.
pub spec fn are_nearest(
  found: [Category],
  rows: [List<Category>],
  a: Category,
  b: Category,
) -> Bool {
  sorting.is_ascending(found)
    and (every ancestor in found { paths.is_nearest(rows, a, b, ancestor) })
    and every ancestor in 0..rows.size {
      if paths.is_nearest(rows, a, b, ancestor) { found.has(ancestor) }
    }
}

pub inline fn Encoding.nearest_common_ancestors(self, a: Category, b: Category) -> List<Category> {
  require @has(a), @has(b)
  proved require @is_settled() and @has(a) and @has(b)
  claim never panics
  claim are_nearest(result, @rows(), a, b)

  match @word_count() {
    0..=4 => @nearest_in_vectors<4>(a, b)
    5..=8 => @nearest_in_vectors<8>(a, b)
    9..=16 => @nearest_in_vectors<16>(a, b)
    17..=24 => @nearest_in_vectors<24>(a, b)
    25..=32 => @nearest_in_vectors<32>(a, b)
    else => @nearest_by_words(a, b)
  }
}

// Reads `n` words of each code. Those past its end have no fields, so nothing agrees there.
simd fn Encoding.nearest_in_vectors<n>(self, a: Category, b: Category) -> List<Category> {
  require n <= 32
  spec rows = @rows()
  proved require @is_settled() and @has(a) and @has(b)
  proved require @word_count() <= n <= @word_count() + layout.padding and n <= 32
  claim never panics
  claim are_nearest(result, rows, a, b)

  (code_a, code_b, tops) = (@codes.span(a, 0, n), @codes.span(b, 0, n), @layout.tops[..n])

  // `common` has the top bits of the fields that are still to be picked from. `farther` has those
  // that hold an ancestor of two picks, and so shows which picks are above another.
  var common = [u64(0); n], farther = [u64(0); n]
  for k in 0..n {
    invariant every j in 0..k { @are_left(common[j], a, b, j, []) }

    proof @finds_common(a, b, k, code_a[k], code_b[k])
    common[k] = bits.agreeing(code_a[k], code_b[k], tops[k])
  }

  var picks = [ruled_out; max_picks], places = [u32(0); max_picks], count = 0
  spec var picked = List<Category>()
  loop {
    decreases max_picks - count
    invariant picked.size == count <= max_picks and are_picks(picked, rows, a, b)
    invariant every at in 0..max_picks { picks[at] == (picked.get(at) else ruled_out) }
    invariant every at in 0..count {
      places[at] == @tests[picked[at]].word * 64 + @tests[picked[at]].top()
    }

    invariant every k in 0..n { @are_left(common[k], a, b, k, picked) }
    invariant every k in 0..n { @are_farther(farther[k], a, b, k, picked) }

    var nonzero = u32(0)
    for k in 0..n {
      invariant every j in 0..32 { has_bit32(nonzero, j) == (j < k and common[j] != 0) }

      proof set_bit_if32(nonzero, k, common[k] != 0)
      nonzero |= if common[k] != 0 { u32(1) << k } else { 0 }
    }

    if nonzero == 0 {
      prove every k in 0..n { common[k] == 0 }
      break
    }

    if count == max_picks { return @nearest_by_words(a, b) }

    word = nonzero.trailing_zeros()
    place = Place { word, top: common[word].trailing_zeros() }
    proof @can_pick(a, b, place, code_a[word], common[word], picked)
    found = @layout.member(place, code_a[word])
    code = @codes.span(found, 0, n)
    for k in 0..n {
      invariant every j in 0..n {
        spec so_far = if j < k { picked + [Int(found)] } else { picked }
        @are_left(common[j], a, b, j, so_far) and @are_farther(farther[j], a, b, j, so_far)
      }

      proof @rules_out(a, b, found, k, code[k], common[k], farther[k], picked)
      above = bits.occupied(code[k], tops[k])
      farther[k] |= above & ~common[k]
      common[k] &= ~above
    }

    picks[count] = found
    places[count] = u32(word * 64 + place.top)
    count += 1
    spec picked = picked + [Int(found)]
  }

  proof @has_picked_all(a, b, common, picked)
  proof @state().has_fields(@layout)
  prove every at in 0..count {
    has_bit(farther[places[at] / 64], places[at] % 64) != paths.is_nearest(rows, a, b, picked[at])
  } by {
    @farther_is_not_nearest(a, b, farther[places[at] / 64], picked, at)
  }

  if count == 1 { return [picks[0]] }

  // The picks that stay are moved to the front.
  var kept = 0
  for at in 0..count {
    invariant every k in at..max_picks { picks[k] == (picked.get(k) else ruled_out) }
    invariant every k in kept + 1..at { picks[k] == ruled_out }
    invariant every k in 0..kept {
      paths.is_nearest(rows, a, b, picks[k]) and picked[..at].has(picks[k])
    }

    invariant every k in 0..at {
      if paths.is_nearest(rows, a, b, picked[k]) { is_listed(picks, kept, picked[k]) }
    }

    pick = replace(edit picks[at], ruled_out)
    picks[kept] = pick
    kept += Int((farther[places[at] / 64] >> (places[at] % 64)) & 1 == 0)
  }

  if kept < count { picks[kept] = ruled_out }
  sort_picks(picks, kept)
}

// Each goes after as many as are less than it, which sorts them without a branch.
inline fn sort_picks(picks: [Id; max_picks], count: Size) -> List<Category> {
  proved require count <= max_picks and picks[..count].all_distinct(pick => pick)
  proved require every at in count..max_picks { picks[at] == ruled_out }
  claim never panics
  claim sorting.is_ascending(result)
  claim every pick in result { is_listed(picks, count, pick) }
  claim every at in 0..count { result.has(picks[at]) }

  proof ranks_order(picks, count)
  var sorted = [Id(0); max_picks]
  for at, pick in picks[..count] {
    invariant every k in 0..at { sorted[rank(picks, picks[k])] == picks[k] }

    lower = masks.bitmask_x32(k => picks[k] < pick)
    proof counts_lower(picks, pick, lower, max_picks)
    sorted[lower.count_ones()] = pick
  }

  sorted[..count].map(pick => Int(pick))
}

// Works for any number of words and picks.
fn Encoding.nearest_by_words(self, a: Category, b: Category) -> List<Category> {
  spec rows = @rows()
  proved require @is_settled() and @has(a) and @has(b)
  claim never panics
  claim are_nearest(result, rows, a, b)

  var nearest = List<Category>()
  for word in 0..@word_count() {
    invariant are_unrelated(nearest, rows) and are_common(nearest, rows, a, b)
    invariant every k in 0..word { @are_left(0, a, b, k, nearest) }

    tops = @layout.tops[word]
    proof @finds_common(a, b, word, @codes.stored(a, word), @codes.stored(b, word))
    var candidates = bits.agreeing(@codes.word(a, word), @codes.word(b, word), tops)
    if candidates == 0 { continue }

    for at, found in nearest {
      proof @rules_out(a, b, found, word, @codes.stored(found, word), candidates, 0, nearest[..at])
      candidates &= ~bits.occupied(@codes.word(found, word), tops)
    }

    while candidates != 0 {
      decreases candidates
      invariant are_unrelated(nearest, rows) and are_common(nearest, rows, a, b)
      invariant @are_left(candidates, a, b, word, nearest)
      invariant every k in 0..word { @are_left(0, a, b, k, nearest) }

      place = Place { word, top: candidates.trailing_zeros() }
      proof @can_pick(a, b, place, @codes.stored(a, word), candidates, nearest)
      found = @layout.member(place, @codes.word(a, word))
      proof @rules_out(a, b, found, word, @codes.stored(found, word), candidates, 0, nearest)

      @replace_ancestors(edit nearest, found)
      above = bits.occupied(@codes.word(found, word), tops)

      // The pick's own field is among those that it rules out.
      prove has_bit(above, place.top) by {
        @state().reads_field(
          @layout,
          found,
          found,
          word,
          @codes.stored(found, word),
          @codes.stored(found, word),
          place.top,
        )
      }

      proof bits.clearing_lowers(candidates, above, place.top)
      candidates &= ~above
    }
  }

  proof @has_picked_all(a, b, range_list(0, @word_count()).map(_ => u64(0)), nearest)
  nearest.sort()
  nearest
}

// Adds a category to a list, in place of any of its ancestors.
inline fn Encoding.replace_ancestors(self, edit nearest: List<Category>, found: Category) {
  spec rows = @rows()
  proved require @is_settled() and @has(found) and are_categories(nearest, rows, @removed)
  proved require are_unrelated(nearest, rows) and not is_above_any(rows, nearest, found)
  claim never panics
  claim are_unrelated(nearest, rows)
  claim every pick in nearest { pick == found or (old nearest).has(pick) }
  claim every x in 0..rows.size {
    is_above_any(rows, nearest, x) == is_above_any(rows, old nearest + [found], x)
  }

  code = @codes.row(found)
  prove every pick in nearest { @tests[pick].passes(code) == descends(rows, found, pick) } by {
    @tests_agree(found, pick)
  }

  nearest.retain(earlier => not @tests[earlier].passes(code))
  prove descends(rows, found, found) and not nearest.has(found)
  prove every pick in nearest { (old nearest).has(pick) and not descends(rows, found, pick) }
  prove every pick in old nearest { nearest.has(pick) or descends(rows, found, pick) }
  spec stayed = nearest
  nearest.push(found)
  prove every x in 0..rows.size {
    if is_above_any(rows, old nearest, x) {
      is_above_any(rows, stayed, x) or descends(rows, found, x)
    }
  } by {
    paths.is_transitive(rows)
  }
}
