// Checks that some calls don't slow down others. It compares the processor times of two runs, so
// it doesn't depend on how fast or how busy the machine is.
import ancestry { Hierarchy }
import unix { Process }

data Mistake { what: Text }

fn main() {
  compare("a chain after an idle move", 2, is_moved => grow_chain(is_moved))
}

fn grow_chain(is_moved: Bool) {
  var chain = Hierarchy.new()
  var top = chain.add([]).category
  if is_moved { _ = chain.move(top, []) }
  for _ in 1..5000 { top = chain.add([], [top]).category }

  for other in 0..5000 {
    if not chain.is_a(0, other) or chain.is_a(4999, other) != (other == 4999) {
      fail Mistake { what: "wrong about {other} in the chain" }
    }
  }

  if chain.word_count() != 79 {
    fail Mistake { what: "the chain has {chain.word_count()} words" }
  }
}

// `work(true)` may take `factor` times as long as `work(false)`, in the best of three tries.
fn compare<E>(name: Str, factor: Int, work: fn(Bool) fails E) fails E | Mistake {
  var plain = 1h, other = 1h
  for _ in 0..3 {
    start = processor_time()
    work(false)
    middle = processor_time()
    work(true)
    (plain, other) = (min(plain, middle - start), min(other, processor_time() - middle))
    if other <= plain * factor { return }
  }

  fail Mistake { what: "{name} took {other}, against {plain}" }
}

fn processor_time() -> Duration {
  :ok(user, system, _) = Process.resource_usage() else panic("a process can ask for its own time")
  1us * (user + system)
}
