// Calls that change a hierarchy, drawn at random. Checked and the slow encoder can each make them.
import random
import ./model { Model }
import ./shapes { pick }

pub type Call =
  | add(parents: List<Int>, children: List<Int>)
  | add_parent(child: Int, parent: Int)
  | remove_parent(child: Int, parent: Int)
  | move(category: Int, parents: List<Int>)
  | remove(Int)
  | pin(Int)
  | unpin(Int)
  | repack

// Draws an addition that names only numbers below `size`. It may make a cycle.
pub fn draw_addition(edit rng: random.Rng, size: Size) -> Call {
  if size > 0 and rng.chance(0.4) { return :add_parent(rng.below(size), rng.below(size)) }

  :add(pick(edit rng, size, 4), pick(edit rng, size, 2))
}

// Draws an addition, an edit or a repack, which may be refused for any reason.
pub fn draw_change(edit rng: random.Rng, model: Model) -> Call {
  size = model.parents.size
  (category, other) = (rng.below(size + 1), rng.below(size + 1))
  match rng.below(20) {
    0 => :repack
    1..=4 => :add(pick(edit rng, size, 3), pick(edit rng, size, 2))
    5..=7 => :add_parent(category, other)
    8..=10 => :remove(category)
    11..=14 if model.has(category) and rng.chance(0.8) =>
      :remove_parent(category, rng.choice(model.parents[category]) else other)
    11..=14 => :remove_parent(category, other)
    15..=17 if model.has(category) => {
      // This move keeps some of the category's ancestors.
      kept = model.ancestors(category).keys().filter(above => above != category and rng.chance(0.3))
      :move(category, pick(edit rng, size, 3) + kept)
    }
    else => :move(category, pick(edit rng, size, 3))
  }
}
