// Compares a hierarchy with the model, or with itself as it was before a call.
import ancestry { Changes, Hierarchy }
import ./model { Model }

// Checks every test on every code, and that no two ancestors of a category have a bit in common.
pub fn expect_agreement(hierarchy: Hierarchy, model: Model) {
  expect hierarchy.size() == model.parents.size
  expect hierarchy.remaining_count() == model.categories().size
  for number in -1..=model.parents.size { expect hierarchy.has(number) == model.has(number) }
  for category in model.categories() { expect_agreement_on(hierarchy, model, category) }
}

// Checks the same for one category's code.
pub fn expect_agreement_on(hierarchy: Hierarchy, model: Model, category: Int) {
  expect hierarchy.parents(category).sorted() == Set.of(model.parents[category]).keys().sorted()
  expect hierarchy.children(category) == model.children(category)
  expect hierarchy.is_pinned(category) == model.pinned.has(category)

  ancestors = model.ancestors(category)
  code = hierarchy.code(category)
  for other in model.categories() {
    expect hierarchy.is_a(category, other) == ancestors.has(other)
    expect hierarchy.test_for(other).passes(code) == ancestors.has(other)
  }

  var used = List.filled(hierarchy.word_count(), u64(0))
  for ancestor in ancestors {
    field = hierarchy.test_for(ancestor)
    expect (used[field.word] & field.mask) == 0
    used[field.word] |= field.mask
  }
}

// Finds what changed by comparing every remaining category's code and test.
pub fn differences(before: Hierarchy, after: Hierarchy) -> Changes {
  existing =
    List.filled_by(before.size(), category => category).filter(category => after.has(category))
  Changes {
    codes: existing.filter(category => before.code(category) != after.code(category)),
    tests: existing.filter(category => before.test_for(category) != after.test_for(category)),
  }
}
