// Prints the size of the codes and the time of each call, for 5,000 categories or a given number.
import ancestry { Hierarchy }
import random
import extra/timing
import ./samples

const batch_size = 1000

fn main() -> u8 {
  count = match Env.args() {
    [] => 5000
    [arg] if arg.to_int() is some(n) and n >= 1 => n
    else => {
      Log.line("usage: bench [CATEGORIES]")
      return 2
    }
  }

  library = samples.class_library(count)
  print_builds("class library", library)
  print_builds("tree", samples.taxonomy(count, 0.0))
  print_builds("5% with two parents", samples.taxonomy(count, 0.05))
  print_builds("20% with two parents", samples.taxonomy(count, 0.2))
  print_queries(Hierarchy.of(library))
  0
}

fn print_builds(name: Str, parents: [List<Int>]) {
  Console.print(name)
  print_build("all at once", () => Hierarchy.of(parents))
  print_build("a category at a time", () => samples.grown(parents))
  print_build("a link at a time", () => samples.linked(parents))
}

fn print_build<E>(name: Str, build: fn() -> Hierarchy fails E) fails E {
  start = Clock.monotonic()
  hierarchy = build()
  elapsed = Clock.monotonic() - start
  Console.print("  {name.pad_end(22)}{hierarchy.word_count()} words in {elapsed}")
}

fn print_queries(hierarchy: Hierarchy) {
  var rng = random.new(4)
  count = hierarchy.size()
  batches = timing.inputs(List.filled_by(16, _ => {
    List.filled_by(batch_size, _ => (rng.below(count), rng.below(count)))
  }))

  codes = List.filled_by(count, category => copy hierarchy.code(category))
  tests = List.filled_by(count, category => hierarchy.test_for(category))
  var waiting = List<Int>()
  report = timing.run((edit bench) => {
    bench.time("follow the links", batches, pairs => {
      pairs.count(((a, b)) => follows_links(hierarchy, a, b, edit waiting))
    })

    bench.time("is_a", batches, pairs => pairs.count(((a, b)) => hierarchy.is_a(a, b)))
    bench.time("passes", batches, pairs => pairs.count(((a, b)) => tests[b].passes(codes[a])))
    bench.time("nearest_common_ancestors", batches, pairs => {
      pairs.sum(((a, b)) => hierarchy.nearest_common_ancestors(a, b).sum())
    })
  })

  Console.print("\n{batch_size} random pairs from the class library\n{report.text()}")
}

// This is what a program would do without codes.
fn follows_links(
  hierarchy: Hierarchy,
  category: Int,
  ancestor: Int,
  edit waiting: List<Int>,
) -> Bool {
  waiting.clear()
  waiting.push(category)
  while waiting.pop() is some(next) {
    if next == ancestor { return true }
    waiting.extend(hierarchy.parents(next))
  }

  false
}
