import big { Integer }
import falls { Move, NoPercentage }
import random
import ./helpers { Choice, all_choices, all_lists, daily, positions }

const most = Int.max_value()

fn readings(moves: [Move]) -> List<i128?> { moves.map(move => move.basis_points()) }

test "the best move by percentage needn't be the largest by amount" {
  expect positions(daily([100, 50, 1000, 900, 1000]).best_falls_by_percentage(1)) == [(0, 1)]

  rises = daily([1000, 1500, 10, 20]).best_rises_by_percentage(1)
  expect positions(rises) == [(2, 3)] and readings(rises) == [10000]
}

test "a fall that's whole by amount may be cut in two by percentage" {
  series = daily([100, 50, 60, 30, 1000, 900])
  expect positions(series.best_falls(2)) == [(0, 3), (4, 5)]
  expect positions(series.best_falls_by_percentage(2)) == [(0, 1), (2, 3)]
}

test "a higher limit cuts a rise at its dip, and stops when there's no more to gain" {
  series = daily([100, 200, 180, 400])
  whole = series.best_rises_by_percentage(1)
  expect positions(whole) == [(0, 3)] and readings(whole) == [30000]

  cut = series.best_rises_by_percentage(each(2, 5, most))
  expect positions(cut) == [(0, 1), (2, 3)] and readings(cut) == [10000, 12222]
}

test "of equal percentages the earliest is chosen, with no flat stretch at either end" {
  series = daily([20, 20, 10, 10, 60, 30])
  expect positions(series.best_falls_by_percentage(1)) == [(1, 2)]
  expect positions(series.best_falls_by_percentage(2)) == [(1, 2), (4, 5)]
  expect series.best_falls_by_percentage(0).is_empty()
}

test "the least difference between the largest values decides" {
  series = daily([most - 1, most, most - 2, most - 1])
  rises = series.best_rises_by_percentage(1)
  expect positions(rises) == [(2, 3)] and readings(rises) == [0]
  expect positions(series.best_rises(1)) == [(0, 1)]
  expect readings(daily([1, most]).best_rises_by_percentage(1)) == [92233720368547758060000]
}

test "the first value of zero or less is refused, whatever the limit" {
  series = daily(each([10, 0, 10, -5], [1, Int.min_value(), 0, most]))
  limit = each(0, 1, most)
  expect series.best_rises_by_percentage(limit) fails NoPercentage { index: 1 }
  expect series.best_falls_by_percentage(limit) fails NoPercentage { index: 1 }
  expect daily([0]).best_rises_by_percentage(limit) fails NoPercentage { index: 0 }
}

test "an empty series has no moves" {
  expect daily([]).best_rises_by_percentage(3).is_empty()
  expect daily([]).best_falls_by_percentage(3).is_empty()
}

// What a choice compounds to is `ends / starts`.
data Compounded { choice: Choice, ends: Integer, starts: Integer }

fn compounded(values: [Int], choice: Choice) -> Compounded {
  var ends = Integer.from_int(1), starts = Integer.from_int(1)
  for (start, end) in choice {
    ends = ends.mul_int(values[end])
    starts = starts.mul_int(values[start])
  }

  Compounded { choice, ends, starts }
}

fn is_greater(a: Compounded, b: Compounded) -> Bool {
  a.ends.mul(b.starts).compare(b.ends.mul(a.starts)) > 0
}

// Every choice, in the order that README.md prefers them if they tie.
fn choices_by_preference(size: Size) -> List<Choice> {
  all_choices(size).sorted_by(
    choice => (choice.size, choice.map(((_, end)) => end), choice.map(((start, _)) => -start))
  )
}

// A slow version, which multiplies out every choice.
fn expect_best(values: [Int], choices: [Choice]) {
  totals = choices.map(choice => compounded(values, choice))
  for limit in 0..=values.size / 2 {
    var greatest = totals[0], least = totals[0]
    for total in totals {
      if total.choice.size > limit { break }
      if is_greater(total, greatest) { greatest = total }
      if is_greater(least, total) { least = total }
    }

    expect positions(daily(values).best_rises_by_percentage(limit)) == greatest.choice
    expect positions(daily(values).best_falls_by_percentage(limit)) == least.choice
  }
}

test "every short series gets the slow version's choice" {
  size = each(0..=6)
  choices = choices_by_preference(size)
  for values in all_lists(size, 4) { expect_best(values.map(value => value + 1), choices) }
}

type Spread = with_equal_ratios | near_the_largest | of_any_size

test "longer series get the slow version's choice" (seed: u64, spread: Spread) {
  var rng = random.new(seed)
  values = List.filled_by(10, _ => match spread {
    :with_equal_ratios => [1, 2, 3, 4, 6, 12][rng.below(6)]
    :near_the_largest => most - rng.below(6)
    :of_any_size => 1 + rng.below(most >> rng.below(63))
  })

  expect_best(values, choices_by_preference(10))
}
