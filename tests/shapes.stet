// Hierarchies for the tests and the scripts, as lists of each category's parents.
import random

pub type Count = Int where 0 <= it <= 120

// Animal 0, mammal 1, flier 2, dog 3, crow 4, bat 5 and fruit bat 6.
pub const zoo_parents: List<List<Int>> = [[], [0], [0], [1], [2], [1, 2], [5]]

// A root, 0, with this many leaves below it.
pub fn star(leaf_count: Size) -> List<List<Int>> { [List<Int>()] + List.filled(leaf_count, [0]) }

// Each category descends from the one before it.
pub fn chain(count: Size) -> List<List<Int>> {
  List.filled_by(count, category => if category == 0 { List<Int>() } else { [category - 1] })
}

// Two chains side by side. Those at the same depth can share a field, so the codes take two bits
// for each, and a link from one chain to the other clashes in many words.
pub fn two_chains(depth: Size) -> List<List<Int>> {
  chain(depth) + chain(depth).map(parents => parents.map(parent => parent + depth))
}

// Each category has up to three parents, which may repeat, and may be numbered before or after it.
// They're at most `reach` steps back in a hidden order, so a short reach makes a deep hierarchy.
pub fn tangle(count: Size, seed: Int) -> List<List<Int>> {
  var rng = random.new(seed), order = List.filled_by(count, category => category)
  rng.shuffle(edit order)
  reach = 1 + rng.below(count + 1)

  var parents = List.filled(count, List<Int>())
  for at in 1..count {
    for _ in 0..rng.below(4) {
      parents[order[at]].push(order[at - 1 - rng.below(min(at, reach))])
    }
  }

  parents
}

// A few parts of up to 1,000 categories each, one after another: siblings, a chain, chains side by
// side or a random tree. Each stands alone, or hangs from an earlier category.
pub fn patchwork(seed: Int) -> List<List<Int>> {
  var rng = random.new(seed), parents = List<List<Int>>()
  for _ in 0..rng.between(2, 4) {
    first = parents.size
    above: List<Int> = if first > 0 and rng.chance(0.5) { [rng.below(first)] } else { [] }
    count = rng.between(1, 1000)
    (shape, depth) = (rng.below(4), rng.between(1, count))
    for at in 0..count {
      parents.push(match shape {
        0 => above
        1 => if at == 0 { above } else { [first + at - 1] }
        2 => if at % depth == 0 { above } else { [first + at - 1] }
        else => if at == 0 { above } else { [first + rng.below(at)] }
      })
    }
  }

  parents
}

// Returns up to `most` of the categories, perhaps with repeats.
pub fn pick(edit rng: random.Rng, count: Size, most: Size) -> List<Int> {
  List.filled_by(rng.below(min(count, most) + 1), _ => rng.below(count))
}
