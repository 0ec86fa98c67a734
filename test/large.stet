// Runs every call on a million items, in shapes that would take a quadratic search hours, and
// prints how long each check took.
import falls { High, Series }
import random
import /tests/helpers { daily }

const size = 1_000_000

type Shape = climbing | sinking | sawtooth | narrowing | widening | noise

fn values_of(shape: Shape) -> List<Int> {
  var rng = random.new(1)
  List.filled_by(size, at => match shape {
    :climbing => at
    :sinking => -at
    :sawtooth => at % 2
    :narrowing => (size - at) * (at % 2 * 2 - 1)
    :widening => at * (at % 2 * 2 - 1)
    :noise => rng.below(1000)
  })
}

fn check_amounts(values: [Int]) {
  series = daily(values)

  // With no limit, the best rises take in every step up.
  var climbed = 0
  for at in 1..size { climbed += max(values[at] - values[at - 1], 0) }
  rises = series.best_rises(size)
  if rises.sum(rise => Int(rise.amount())) != climbed { panic("a step was missed") }

  // A limit is used in full, unless there are fewer rises than that.
  if series.best_rises(size / 10).size != min(size / 10, rises.size) {
    panic("a rise was left out")
  }

  // The deepest episode and the one worst fall are found in different ways, and have to agree.
  depth = falls.deepest_first(series.episodes()).first().map(episode => episode.depth())
  if depth != series.best_falls(1).first().map(fall => fall.amount()) { panic("the depths differ") }

  // A span that covers the whole series is no limit.
  if series.episodes(:within(size)) != series.episodes() { panic("the episodes differ") }
  _ = falls.longest_first(series.episodes(:last(size / 10)))
}

// The same shape, stretched and lifted above zero, so that a product of two values needs 128 bits.
// Here all the items have the same time.
fn check_percentages(values: [Int]) {
  series = Series.of(values, _ => 0, value => (value + size + 1) * (1 << 42))

  // With no limit, both kinds of rise take in every step up.
  rises = series.best_rises_by_percentage(Int.max_value())
  if rises != series.best_rises(size) { panic("the rises differ") }
  if series.best_rises_by_percentage(size / 10).size != min(size / 10, rises.size) {
    panic("a rise was left out")
  }

  deepest = falls.deepest_first_by_percentage(series.episodes())
  worst = series.best_falls_by_percentage(1)
  if deepest.first_items(1).map(it => it.basis_points()) != worst.map(it => it.basis_points()) {
    panic("the percentages differ")
  }

  // This high gives the most episodes. Those that a sifting keeps are the ones that rank first.
  ranked = falls.deepest_first_by_percentage(series.episodes(:last(1)))
  kept = falls.sift_by_percentage(ranked, 5)
  if kept != ranked.first_items(kept.size) { panic("a deeper episode was dropped") }
}

fn check_periods(values: [Int]) {
  series = daily(values)

  // This period stops an item early, so an episode that's cut short has the most to look through.
  earlier = daily(values[..size - 1])
  for high in [High.all_time, :within(size / 10), :last(1)] {
    report = series.episodes_between(0, size - 2, high)
    if report != earlier.episodes(high) { panic("a later item changed the report") }
    if series.history(high).episodes_between(0, size - 2) != report { panic("the reports differ") }
  }
}

fn print_time<E>(title: Str, check: fn() fails E) {
  start = Clock.monotonic()
  check()
  Console.print("{title}: {Clock.monotonic() - start}")
}

fn main() {
  for shape in Shape.all {
    values = values_of(shape)
    print_time("{shape.name}, by amount", () => check_amounts(values))
    print_time("{shape.name}, by percentage", () => check_percentages(values))
    print_time("{shape.name}, by period", () => check_periods(values))
  }
}
