// Makes all the additions of the type checker and the rule engine. It checks their answers against
// the parent links, and every report, code and test against a digest, so none changes unnoticed.
import ancestry { Hierarchy }
import ../bench/plans { Plan }
import ../tests/model { Model }
import ./mistakes { Mistake }

fn main() {
  check("type checker", plans.type_checker(), 0x03b2_ce72_6096_b538)
  check("rule engine", plans.rule_engine(), 0xfe19_4a9b_d61f_ffe9)
}

fn check(name: Str, plan: Plan, expected_digest: u64) {
  var hierarchy = Hierarchy.of(plan.first), model = Model { parents: plan.first }, digest = u64(0)
  for step in plan.steps {
    changes = match step.addition {
      :category(row) => {
        model.add(row, [])
        hierarchy.add(row).changes
      }
      :link(child, parent) => {
        model.parents[child].push(parent)
        hierarchy.add_parent(child, parent)
      }
    }

    for category in changes.codes + changes.tests + [hierarchy.size() - 1] {
      mix_in(edit digest, hierarchy, category)
    }

    for (a, b) in step.joined {
      if not agrees(hierarchy, model, a, b) {
        fail Mistake { what: "{name}: wrong about the ancestors of {a} and {b}" }
      }
    }
  }

  for category in 0..hierarchy.size() { mix_in(edit digest, hierarchy, category) }
  for category in hierarchy.repack().codes { mix_in(edit digest, hierarchy, category) }
  if digest != expected_digest {
    fail Mistake { what: "{name}: the digest is 0x{digest.hex(16)}" }
  }
}

fn mix_in(edit digest: u64, hierarchy: Hierarchy, category: Int) {
  held = hierarchy.test_for(category)
  for n in [u64(category), u64(held.word), held.mask, held.value] + hierarchy.code(category) {
    digest = (digest.rotate_left(23) ^ n) *% 0x9e37_79b9_7f4a_7c15
  }
}

// Whether the hierarchy knows which ancestors of `a` are also those of `b`, and which are nearest.
fn agrees(hierarchy: Hierarchy, model: Model, a: Int, b: Int) -> Bool {
  above_b = model.ancestors(b)
  model.ancestors(a).all(other => hierarchy.is_a(b, other) == above_b.has(other))
    and hierarchy.nearest_common_ancestors(a, b) == model.nearest_common_ancestors(a, b)
}
