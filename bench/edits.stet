// Times each edit against encoding afresh, for 5,000 categories or a given number, and prints how
// wide long runs of edits leave the codes.
import ancestry { Changes, Hierarchy }
import random
import ./reworks { Rework, Shape }

fn main() -> u8 {
  count = match Env.args() {
    [] => 5000
    [arg] if arg.to_int() is some(n) and n >= 10 => n
    else => {
      Log.line("usage: edits [CATEGORIES]")
      return 2
    }
  }

  for shape in Shape.all {
    Console.print(shape.name)
    print_times(shape, count)
    print_widths(shape)
  }

  0
}

fn print_times(shape: Shape, count: Size) {
  parents = shape.sample(count)
  start = Clock.monotonic()
  packed = Hierarchy.of(parents)
  Console.print("  encoding afresh           {Clock.monotonic() - start}")

  var rng = random.new(8)
  var chosen = List.filled_by(count - 2, at => at + 2).filter(each => not parents[each].is_empty())
  rng.shuffle(edit chosen)
  chosen.truncate(count / 10)
  moves = chosen.map(category => shape.draw_parents(edit rng, category))
  print_time("remove a link", packed, chosen.size, (edit hierarchy, at) => {
    hierarchy.remove_parent(chosen[at], parents[chosen[at]][0])
  })

  print_time(
    "move",
    packed,
    chosen.size,
    (edit hierarchy, at) => hierarchy.move(chosen[at], moves[at]),
  )
  print_time("remove", packed, chosen.size, (edit hierarchy, at) => hierarchy.remove(chosen[at]))

  // These change nearly every code.
  root = if shape is :tree { 0 } else { 1 }
  var topped = copy packed
  (top, other) = (topped.add([], [root]).category, topped.add([]).category)
  print_time(
    "remove the root's link",
    topped,
    1,
    (edit hierarchy, _) => hierarchy.remove_parent(root, top),
  )
  print_time("move the root", topped, 1, (edit hierarchy, _) => hierarchy.move(root, [other]))
  print_time("remove the root", topped, 1, (edit hierarchy, _) => hierarchy.remove(root))
}

// Prints the mean of `count` edits, in the fastest of five rounds.
fn print_time<E>(
  name: Str,
  first: Hierarchy,
  count: Size,
  change: fn(edit Hierarchy, Int) -> Changes fails E,
) fails E {
  var fastest = 1h, codes = 0
  for _ in 0..5 {
    var hierarchy = copy first
    codes = 0
    start = Clock.monotonic()
    for at in 0..count { codes += change(edit hierarchy, at).codes.size }
    fastest = min(fastest, Clock.monotonic() - start)
  }

  micros = fastest.float_seconds() * 1e6 / F64(count)
  Console.print("  {name.pad_end(26)}{micros.to_fixed(2)}us for {codes / count} codes")
}

fn print_widths(shape: Shape) {
  var edited = Rework.of(shape.sample(5000))
  var shuffled = copy edited
  for _ in 0..1_000_000 { edited.edit_one(shape) }
  for _ in 0..200 { shuffled.shuffle() }
  Console.print("  5,000 after a million edits: {edited.hierarchy.word_count()} words")
  Console.print("  5,000 after 200 shuffles: {shuffled.hierarchy.word_count()} words")
}
