// Lists of categories in ascending order, with no repeats.
import sorted/numbers
import ./layout { Category }

// Replaces `distinct` with these categories, in ascending order and once each.
pub fn copy_distinct(categories: [Category], edit distinct: List<Category>) {
  claim never panics
  claim is_ascending(distinct) and has_same_members(distinct, categories)

  distinct.clear()
  distinct.extend(categories)
  sort_distinct(edit distinct)
}

pub fn sort_distinct(edit categories: List<Category>) {
  claim never panics
  claim is_ascending(categories) and has_same_members(categories, old categories)

  if categories.size < 2 { return }

  numbers.sort_ints(edit categories)
  categories.dedup()
}

pub spec fn is_ascending(categories: [Category]) -> Bool {
  every later in 0..categories.size {
    every earlier in 0..later { categories[earlier] < categories[later] }
  }
}

pub spec fn has_same_members(a: [Category], b: [Category]) -> Bool {
  (every category in a { b.has(category) }) and every category in b { a.has(category) }
}
