// Which of several equally good choices of moves is returned.
import random
import ./helpers { Choice, all_choices, all_lists, daily, positions }

test "of equal moves to the same end, the one that starts last is chosen" {
  expect positions(daily([0, 5, 0, 6]).best_rises(1)) == [(2, 3)]
  expect positions(daily([6, 1, 6, 0]).best_falls(1)) == [(2, 3)]
}

test "the move that ends first is chosen, even if it's the longer one" {
  expect positions(daily([0, 1, 2, 5, 0, 5]).best_rises(1)) == [(0, 3)]
}

test "if cutting a rise gains as much as adding one, the earlier ends decide" {
  expect positions(daily([0, 5, 3, 9, 0, 2]).best_rises(2)) == [(0, 1), (2, 3)]
  expect positions(daily([0, 2, 0, 5, 3, 9]).best_rises(2)) == [(0, 1), (2, 5)]
}

// Sorts every choice by README.md's rule, and expects the first that keeps to each limit.
fn expect_preferred(values: [Int], choices: [Choice]) {
  ranked = choices.sorted_by(
    choice => (
      -choice.sum(((start, end)) => values[end] - values[start]),
      choice.size,
      choice.map(((_, end)) => end),
      choice.map(((start, _)) => -start),
    )
  )

  for limit in 0..=values.size / 2 {
    preferred = ranked.first_where(choice => choice.size <= limit) else panic("one is empty")
    expect positions(daily(values).best_rises(limit)) == preferred
    expect positions(daily(values.map(value => -value)).best_falls(limit)) == preferred
  }
}

test "every short series gets the preferred choice" {
  size = each(0..=6)
  choices = all_choices(size)
  for values in all_lists(size, 4) { expect_preferred(values, choices) }
}

test "longer series with few levels get the preferred choice" (seed: u64) {
  var rng = random.new(seed)
  levels = 2 + rng.below(5)
  expect_preferred(List.filled_by(11, _ => rng.below(levels)), all_choices(11))
}
