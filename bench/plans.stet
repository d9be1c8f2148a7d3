// What a type checker and a rule engine do in the load, drawn before any of it is timed.
import random
import ./samples { Family }

const first_count = 5000
const added_count = 5000
const link_count = 500
const step_count = added_count + link_count

// These are for each step, and come to 10 million questions and 200,000 searches.
const questions_in_batch = (5_000_000).ceil_div(step_count)
const joins_in_batch = (200_000).ceil_div(step_count)

// Ten million questions would take far more memory than the hierarchy does. So each step adds this
// many to a pool, and asks two runs of those that are in it so far.
const fresh_questions = 40

pub type Pair = (u16, u16)
pub type Addition = category(List<Int>) | link(Int, Int)

// `asked` and `tested` are where the questions start for the hierarchy and for the kept codes.
pub data Step { addition: Addition, asked: Size, tested: Size, joined: List<Pair> }

pub data Plan { first: List<List<Int>>, steps: List<Step>, pool: List<Pair> }

pub fn Plan.questions(self, start: Size) -> [Pair] { @pool[start..start + questions_in_batch] }

// A late link makes a class or an interface implement an older interface.
pub fn type_checker() -> Plan {
  plan(samples.class_library(first_count + added_count), (edit rng, _, child) => {
    samples.older_interface(edit rng, child)
  })
}

// A late link gives a category another parent near one that it has.
pub fn rule_engine() -> Plan {
  plan(samples.ontology(first_count + added_count), (edit rng, family, child) => {
    family.near(edit rng, family.parents[child][0])
  })
}

fn plan(parents: [List<Int>], late_parent: fn(edit random.Rng, Family, Int) -> Int) -> Plan {
  var rng = random.new(5), family = Family {}, steps = List<Step>(), pool = List<Pair>()
  for row in parents[..first_count] { family.add(row) }
  for _ in 0..fresh_questions * step_count / 4 { pool.push(question(edit rng, family)) }

  while steps.size < step_count {
    size = family.parents.size
    addition: Addition = if steps.size % (step_count / link_count) == 0 {
      // A parent that's older than its child can't close a cycle.
      child = rng.between(2, size - 1)
      parent = late_parent(edit rng, family, child)
      if parent >= child or family.parents[child].has(parent) { continue }

      family.link(child, parent)
      :link(child, parent)
    } else {
      family.add(parents[size])
      :category(parents[size])
    }

    for _ in 0..fresh_questions { pool.push(question(edit rng, family)) }
    steps.push(Step {
      addition,
      asked: rng.below(pool.size - questions_in_batch),
      tested: rng.below(pool.size - questions_in_batch),
      joined: List.filled_by(joins_in_batch, _ => join(edit rng, family)),
    })
  }

  Plan { first: parents[..first_count], steps, pool }
}

// A third of the questions are about one of the category's ancestors, and the rest about any other.
fn question(edit rng: random.Rng, family: Family) -> Pair {
  category = rng.below(family.parents.size)
  other = if rng.below(3) == 0 {
    family.above(edit rng, category, rng.between(1, 8))
  } else {
    rng.below(family.parents.size)
  }

  (u16(category), u16(other))
}

// Half of the searches are for close relatives, and half for any two categories.
fn join(edit rng: random.Rng, family: Family) -> Pair {
  a = rng.below(family.parents.size)
  b = if rng.chance(0.5) { family.near(edit rng, a) } else { rng.below(family.parents.size) }
  (u16(a), u16(b))
}
