// Times pinning, and repacking around the pins, for 5,000 categories or a given number. It also
// prints how wide the codes get as pins come and go.
import ancestry { Hierarchy }
import ./reworks { Rework, Shape }

const pin_count = 200

fn main() -> u8 {
  count = match Env.args() {
    [] => 5000
    [arg] if arg.to_int() is some(n) and n >= pin_count => n
    else => {
      Log.line("usage: pins [CATEGORIES]")
      return 2
    }
  }

  for shape in Shape.all {
    Console.print(shape.name)
    print_times(shape, count)
    print_widths(shape)
  }

  0
}

// The oldest categories tend to have the largest families.
fn print_times(shape: Shape, count: Size) {
  var hierarchy = Hierarchy.of(shape.sample(count))
  print_time("repacking with no pins", edit hierarchy, (edit each) => { _ = each.repack() })
  print_time("pinning the oldest {pin_count}", edit hierarchy, (edit each) => {
    for category in 0..pin_count { _ = each.pin(category) }
  })

  print_time("repacking around them", edit hierarchy, (edit each) => { _ = each.repack() })
}

fn print_time<E>(name: Str, edit hierarchy: Hierarchy, work: fn(edit Hierarchy) fails E) fails E {
  start = Clock.monotonic()
  work(edit hierarchy)
  elapsed = Clock.monotonic() - start
  Console.print("  {name.pad_end(26)}{elapsed}, {hierarchy.word_count()} words")
}

fn print_widths(shape: Shape) {
  for period in [100, 1] {
    var rework = Rework.of(shape.sample(5000))
    for _ in 0..pin_count { rework.pin_one(pin_count) }
    for step in 0..1_000_000 {
      rework.edit_one(shape)
      if step % period == 0 { rework.pin_one(pin_count) }
    }

    edited = rework.hierarchy.word_count()
    _ = rework.hierarchy.repack()
    Console.print(
      "  5,000 after a million edits, with a pin replaced every {period}: "
        + "{edited} words, and {rework.hierarchy.word_count()} repacked"
    )
  }
}
