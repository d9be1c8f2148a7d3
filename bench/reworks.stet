// Long runs of edits that leave a tree or a class library about as shallow as it began.
import ancestry { Hierarchy }
import random
import ./samples

// `roles` starts as the categories in order, and a category's parents always have earlier roles
// than it has. So these edits make no cycle. `parents` has the links by role.
pub data Rework {
  hierarchy: Hierarchy,
  roles: List<Int>,
  parents: List<List<Int>>,
  rng: random.Rng,
  pinned_roles: List<Int> = [],
}

pub type Shape = tree | class_library

pub fn Shape.sample(self, count: Size) -> List<List<Int>> {
  if self is :tree { samples.taxonomy(count, 0.0) } else { samples.class_library(count) }
}

// Draws new parents in the way that the sample drew the first ones.
pub fn Shape.draw_parents(self, edit rng: random.Rng, role: Int) -> List<Int> {
  if self is :tree { return [rng.below(role)] }
  if role % 10 == 0 {
    return if rng.chance(0.5) { [samples.older_interface(edit rng, role)] } else { [] }
  }

  older = min(rng.below(role - 1), rng.below(role - 1))
  var parents: List<Int> = [if older % 10 == 0 { older + 1 } else { older }]
  while rng.chance(0.3) { parents.push(samples.older_interface(edit rng, role)) }
  parents
}

pub fn Rework.of(parents: [List<Int>]) -> Rework {
  roles = List.filled_by(parents.size, role => role)
  Rework { hierarchy: Hierarchy.of(parents), roles, parents, rng: random.new(7) }
}

// Gives one role new parents: by a move, a link at a time, or by replacing its category.
pub fn Rework.edit_one(edit self, shape: Shape) {
  role = @rng.between(2, @roles.size - 1)
  @parents[role] = shape.draw_parents(edit @rng, role)
  (category, above) = (@roles[role], @above(role))
  match @rng.below(3) {
    0 => _ = @hierarchy.move(category, above)
    1 => {
      for parent in copy @hierarchy.parents(category) {
        _ = @hierarchy.remove_parent(category, parent)
      }

      for parent in above { _ = @hierarchy.add_parent(category, parent) }
    }
    else => {
      children = @hierarchy.children(category)
      _ = @hierarchy.move(category, [])
      _ = @hierarchy.remove(category)
      @roles[role] = @hierarchy.add(above, children).category
      if @pinned_roles.has(role) { _ = @hierarchy.pin(@roles[role]) }
    }
  }
}

// Pins another role's category, and first unpins the earliest if there are `most` already.
pub fn Rework.pin_one(edit self, most: Size) {
  if @pinned_roles.size == most { @hierarchy.unpin(@roles[@pinned_roles.remove(0)]) }

  role = @rng.below(@roles.size)
  _ = @hierarchy.pin(@roles[role])
  @pinned_roles.push_unique(role)
}

// Puts a category above the first root, and then back where it was.
pub fn Rework.promote_briefly(edit self) {
  role = @rng.between(2, @roles.size - 1)
  (root, category) = (@roles[0], @roles[role])
  _ = @hierarchy.move(category, [])
  _ = @hierarchy.move(root, [category])
  _ = @hierarchy.move(root, [])
  _ = @hierarchy.move(category, @above(role))
}

// Moves every category into another's role.
pub fn Rework.shuffle(edit self) {
  @rng.shuffle(edit @roles)
  for role in 0..@roles.size { _ = @hierarchy.move(@roles[role], @above(role)) }
}

fn Rework.above(self, role: Int) -> List<Int> { @parents[role].map(parent => @roles[parent]) }
