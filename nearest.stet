// Finding nearest common ancestors from the codes.
//
// The common ancestors are in the fields where two codes agree. Each one that's picked rules out
// its own ancestors, whose values are in its code. Low categories tend to have the early fields, so
// few picks from the front turn out to have another common ancestor below them.

part of encoding

import masks

// The vector search gives up after this many picks, and leaves the pair to the general one.
const max_picks = 32

// Stands in for a pick that has been ruled out, and sorts after every category.
const ruled_out = Id.max_value()

pub inline fn Encoding.nearest_common_ancestors(self, a: Category, b: Category) -> List<Category> {
  require @has(a), @has(b)

  match @word_count() {
    0..=4 => @nearest_in_vectors<4>(a, b)
    5..=8 => @nearest_in_vectors<8>(a, b)
    9..=16 => @nearest_in_vectors<16>(a, b)
    17..=24 => @nearest_in_vectors<24>(a, b)
    25..=32 => @nearest_in_vectors<32>(a, b)
    else => @nearest_by_words(a, b)
  }
}

// Reads `n` words of each code. Those past its end have no fields, so nothing agrees there.
simd fn Encoding.nearest_in_vectors<n>(self, a: Category, b: Category) -> List<Category> {
  require n <= 32

  (code_a, code_b, tops) = (@codes.span(a, 0, n), @codes.span(b, 0, n), @layout.tops[..n])

  // `common` has the top bits of the fields that are still to be picked from. `farther` has those
  // that hold an ancestor of two picks, and so shows which picks are above another.
  var common = [u64(0); n], farther = [u64(0); n]
  for k in 0..n { common[k] = bits.agreeing(code_a[k], code_b[k], tops[k]) }

  var picks = [ruled_out; max_picks], places = [u32(0); max_picks], count = 0
  loop {
    var nonzero = u32(0)
    for k in 0..n {
      nonzero |= if common[k] != 0 { u32(1) << k } else { 0 }
    }

    if nonzero == 0 { break }
    if count == max_picks { return @nearest_by_words(a, b) }

    word = nonzero.trailing_zeros()
    place = Place { word, top: common[word].trailing_zeros() }
    found = @layout.member(place, code_a[word])
    code = @codes.span(found, 0, n)
    for k in 0..n {
      above = bits.occupied(code[k], tops[k])
      farther[k] |= above & ~common[k]
      common[k] &= ~above
    }

    picks[count] = found
    places[count] = u32(word * 64 + place.top)
    count += 1
  }

  if count == 1 { return [picks[0]] }

  // The picks that stay are moved to the front.
  var kept = 0
  for at in 0..count {
    pick = replace(edit picks[at], ruled_out)
    picks[kept] = pick
    kept += Int((farther[places[at] / 64] >> (places[at] % 64)) & 1 == 0)
  }

  if kept < count { picks[kept] = ruled_out }

  // Each goes after as many as are less than it, which sorts them without a branch.
  var sorted = [Id(0); max_picks]
  for pick in picks[..kept] {
    sorted[masks.bitmask_x32(k => picks[k] < pick).count_ones()] = pick
  }

  sorted[..kept].map(pick => Int(pick))
}

// Works for any number of words and picks.
fn Encoding.nearest_by_words(self, a: Category, b: Category) -> List<Category> {
  var nearest = List<Category>()
  for word in 0..@word_count() {
    tops = @layout.tops[word]
    var candidates = bits.agreeing(@codes.word(a, word), @codes.word(b, word), tops)
    if candidates == 0 { continue }

    for found in nearest { candidates &= ~bits.occupied(@codes.word(found, word), tops) }
    while candidates != 0 {
      found = @layout.member(Place { word, top: candidates.trailing_zeros() }, @codes.word(a, word))
      nearest.retain(earlier => not @is_a(found, earlier))
      nearest.push(found)
      candidates &= ~bits.occupied(@codes.word(found, word), tops)
    }
  }

  nearest.sort()
  nearest
}
