// Times the work of a type checker and of a rule engine. Each encodes 5,000 categories, adds 5,000
// more and 500 links, and asks questions between the additions.
import ancestry { Changes, Hierarchy, Test }
import ./plans { Plan }

// A caller's own copies of the codes and tests.
type Kept { codes: List<List<u64>>, tests: List<Test> }

// The time spent on each kind of work, and sums of the answers, so that builds can be compared.
type Totals {
  encode: Duration = 0s,
  add: Duration = 0s,
  refresh: Duration = 0s,
  is_a: Duration = 0s,
  passes: Duration = 0s,
  nearest: Duration = 0s,
  yes_count: Int = 0,
  nearest_sum: Int = 0,
  changed_codes: Int = 0,
  word_count: Int = 0,
}

fn main() -> u8 {
  rounds = match Env.args() {
    [] => 20
    [arg] if arg.to_int() is some(n) and n >= 1 => n
    else => {
      Log.line("usage: load [ROUNDS]")
      return 2
    }
  }

  report("type checker", plans.type_checker(), rounds)
  report("rule engine", plans.rule_engine(), rounds)
  0
}

// The answers go to standard output, and the times to the log.
fn report(name: Str, plan: Plan, rounds: Int) {
  var totals = Totals {}
  for _ in 0..rounds { run(plan, edit totals) }

  Console.print(
    "{name}: {totals.yes_count / rounds} yes, nearest sum {totals.nearest_sum / rounds}, "
      + "{totals.changed_codes / rounds} codes refreshed, {totals.word_count} words"
  )

  phases = [
    ("encode", totals.encode),
    ("add", totals.add),
    ("refresh", totals.refresh),
    ("is_a", totals.is_a),
    ("passes", totals.passes),
    ("nearest", totals.nearest),
  ]

  var total = 0s
  for (phase, elapsed) in phases {
    Log.line("  {phase} {milliseconds(elapsed / rounds)} ms")
    total += elapsed
  }

  Log.line("  a round {milliseconds(total / rounds)} ms")
}

fn milliseconds(elapsed: Duration) -> Text { (elapsed.float_seconds() * 1000.0).to_fixed(2) }

fn run(plan: Plan, edit totals: Totals) {
  var mark = Clock.monotonic()
  var hierarchy = Hierarchy.of(plan.first)
  totals.encode += lap(edit mark)

  var kept = Kept {
    codes: List.filled_by(hierarchy.size(), category => copy hierarchy.code(category)),
    tests: List.filled_by(hierarchy.size(), category => hierarchy.test_for(category)),
  }

  totals.refresh += lap(edit mark)
  for step in plan.steps {
    changes = match step.addition {
      :category(parents) => hierarchy.add(parents).changes
      :link(child, parent) => hierarchy.add_parent(child, parent)
    }

    totals.add += lap(edit mark)
    kept.refresh(hierarchy, changes)
    totals.changed_codes += changes.codes.size
    totals.refresh += lap(edit mark)

    for (category, ancestor) in plan.questions(step.asked) {
      totals.yes_count += Int(hierarchy.is_a(category, ancestor))
    }

    totals.is_a += lap(edit mark)
    for (category, ancestor) in plan.questions(step.tested) {
      totals.yes_count += Int(kept.tests[ancestor].passes(kept.codes[category]))
    }

    totals.passes += lap(edit mark)
    for (a, b) in step.joined {
      totals.nearest_sum += hierarchy.nearest_common_ancestors(a, b).sum()
    }

    totals.nearest += lap(edit mark)
  }

  totals.word_count = hierarchy.word_count()
}

fn Kept.refresh(edit self, hierarchy: Hierarchy, changes: Changes) {
  for category in changes.codes { @codes[category] = hierarchy.code(category) }
  for category in changes.tests { @tests[category] = hierarchy.test_for(category) }
  for category in @codes.size..hierarchy.size() {
    @codes.push(hierarchy.code(category))
    @tests.push(hierarchy.test_for(category))
  }
}

// Returns the time since `mark`, and moves it to now.
fn lap(edit mark: MonotonicTime) -> Duration {
  start = replace(edit mark, Clock.monotonic())
  mark - start
}
