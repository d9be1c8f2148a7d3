// Builds hierarchies of 5,000 categories in every way, and checks their sizes and all their tests.
import ancestry { Hierarchy, Test }
import random
import ../bench/reworks { Rework, Shape }
import ../bench/samples
import ../tests/model { Model }
import ../tests/shapes
import ./mistakes { Mistake, check_width }

const count = 5000

fn main() {
  check_each_build("class library", samples.class_library(count), 3, 4)
  check_each_build("tree", samples.taxonomy(count, 0.0), 2, 3)
  check_each_build("5% with two parents", samples.taxonomy(count, 0.05), 3, 4)
  check_each_build("20% with two parents", samples.taxonomy(count, 0.2), 4, 8)
  check_edited(:class_library, 3, 6)
  check_edited(:tree, 2, 3)
  check_pinned(:class_library, 6, 8)
  check_pinned(:tree, 5, 7)

  // The last of a chain has every category as an ancestor, so no code could be shorter than this.
  chain = shapes.chain(count)
  check("chain", Hierarchy.of(chain), chain, count.ceil_div(64))
  check("grown chain", samples.grown(chain), chain, count.ceil_div(64))
}

fn check_each_build(name: Str, parents: [List<Int>], packed_words: Int, grown_words: Int) {
  check(name, Hierarchy.of(parents), parents, packed_words)
  check("grown {name}", samples.grown(parents), parents, grown_words)

  var hierarchy = samples.linked(parents)
  check("linked {name}", hierarchy, parents, grown_words)
  _ = hierarchy.repack()
  check("repacked {name}", hierarchy, parents, packed_words)
}

fn check(name: Str, hierarchy: Hierarchy, parents: [List<Int>], most_words: Int) {
  check_roles(name, hierarchy, parents, List.filled_by(count, role => role), most_words)
}

fn check_edited(shape: Shape, packed_words: Int, edited_words: Int) {
  var rework = Rework.of(shape.sample(count))
  for step in 0..100_000 {
    rework.edit_one(shape)
    if step % 100 == 0 { rework.promote_briefly() }
  }

  check_roles("edited {shape.name}", rework.hierarchy, rework.parents, rework.roles, edited_words)
  _ = rework.hierarchy.repack()
  check_roles(
    "edited and repacked {shape.name}",
    rework.hierarchy,
    rework.parents,
    rework.roles,
    packed_words,
  )
}

// The oldest 200 categories have to keep their tests through moves and repacks.
fn check_pinned(shape: Shape, packed_words: Int, edited_words: Int) {
  var parents = shape.sample(count), hierarchy = Hierarchy.of(parents), rng = random.new(9)
  kept = List.filled_by(200, category => {
    _ = hierarchy.pin(category)
    hierarchy.test_for(category)
  })

  for _ in 0..100_000 {
    category = rng.between(2, count - 1)
    parents[category] = shape.draw_parents(edit rng, category)
    _ = hierarchy.move(category, parents[category])
  }

  check_kept("pinned {shape.name}", hierarchy, kept)
  check("pinned {shape.name}", hierarchy, parents, edited_words)
  _ = hierarchy.repack()
  check_kept("pinned and repacked {shape.name}", hierarchy, kept)
  check("pinned and repacked {shape.name}", hierarchy, parents, packed_words)
}

fn check_kept(name: Str, hierarchy: Hierarchy, kept: [Test]) {
  for category, held in kept {
    if hierarchy.test_for(category) != held {
      fail Mistake { what: "{name}: the test for {category} has changed" }
    }
  }
}

// The links are between roles, and `roles` has the category in each.
fn check_roles(
  name: Str,
  hierarchy: Hierarchy,
  parents: [List<Int>],
  roles: [Int],
  most_words: Int,
) {
  check_width(name, hierarchy, most_words)

  model = Model { parents }
  for role, category in roles {
    // A flag for each role is much faster than 25 million lookups in sets.
    var flags = List.filled(roles.size, false)
    for ancestor in model.ancestors(role) { flags[ancestor] = true }

    code = hierarchy.code(category)
    var used = List.filled(hierarchy.word_count(), u64(0))
    for other_role, is_ancestor in flags {
      other = roles[other_role]
      field = hierarchy.test_for(other)
      if hierarchy.is_a(category, other) != is_ancestor or field.passes(code) != is_ancestor {
        fail Mistake { what: "{name}: wrong about whether {category} is a kind of {other}" }
      }

      if not is_ancestor { continue }
      if (used[field.word] & field.mask) != 0 {
        fail Mistake { what: "{name}: two ancestors of {category} share a field" }
      }

      used[field.word] |= field.mask
    }
  }
}
