// What the scripts in this folder share. It has no `main`, so it isn't run as one of them.
import ancestry { Hierarchy }

// A script fails with this, since only a test can use `expect`.
pub data Mistake { what: Text }

pub fn remaining(hierarchy: Hierarchy) -> List<Int> {
  List.filled_by(hierarchy.size(), number => number).filter(number => hierarchy.has(number))
}

pub fn check_width(name: Str, hierarchy: Hierarchy, most_words: Int) {
  if hierarchy.word_count() > most_words {
    fail Mistake { what: "{name}: {hierarchy.word_count()} words, and not {most_words}" }
  }
}

// Checks that a category is a kind of just these, which are in ascending order.
pub fn check_kinds(hierarchy: Hierarchy, category: Int, expected: [Int]) {
  kinds = remaining(hierarchy).filter(other => hierarchy.is_a(category, other))
  if kinds != expected { fail Mistake { what: "{category} is a kind of {kinds}" } }
}
