import falls { Series }
import ./helpers { all_lists, daily, positions, random_walk, timed }

test "a higher limit cuts a rise at its dips, and stops when there's no more to gain" {
  series = daily([1, 6, 3, 9, 2, 4])
  expect positions(series.best_rises(0)) == []
  expect positions(series.best_rises(1)) == [(0, 3)]
  expect positions(series.best_rises(2)) == [(0, 1), (2, 3)]
  expect positions(series.best_rises(3)) == [(0, 1), (2, 3), (4, 5)]
  expect series.best_rises(1 << 56) == series.best_rises(3)
}

test "the largest Int is as good as no limit" {
  series = daily([1, 6, 3, 9, 2, 4])
  limit = each((1 << 56) + 1, Int.max_value())
  expect positions(series.best_rises(limit)) == [(0, 1), (2, 3), (4, 5)]
  expect positions(series.best_falls(limit)) == [(1, 2), (3, 4)]
}

test "a fall has a positive amount, and a length in time" {
  fall = timed([(2, 5), (3, 9), (5, 4), (8, 6), (13, -1)]).best_falls(1)[0]
  expect positions([fall]) == [(1, 4)] and fall.amount() == 10 and fall.length() == 10
}

test "a move between items with the same time has no length" {
  rises = timed([(7, 5), (7, 3), (7, 5), (7, 2)]).best_rises(1)
  expect positions(rises) == [(1, 2)] and rises[0].amount() == 2 and rises[0].length() == 0
}

test "a series that never goes that way has no moves" {
  expect daily([]).best_rises(3).is_empty() and daily([7]).best_falls(3).is_empty()
  expect daily([5, 5, 2, 2]).best_rises(3).is_empty()
  expect daily([2, 2, 5, 5]).best_falls(3).is_empty()
}

test "a rise has no flat stretch at either end, and isn't cut at one in its middle" {
  expect positions(daily([1, 1, 2, 2, 3, 3]).best_rises(5)) == [(1, 4)]
}

test "of equal rises, the earliest is chosen" {
  expect positions(daily([0, 5, 0, 5, 0, 5]).best_rises(1)) == [(0, 1)]
}

test "a rise that's as large as the dip around it isn't chosen first" {
  expect positions(daily([0, 5, 3, 5, 3, 9]).best_rises(2)) == [(0, 1), (4, 5)]
}

test "the widest moves are exact" {
  series = daily([Int.min_value(), Int.max_value(), Int.min_value(), Int.max_value()])
  widest = i128(u64.max_value())
  expect series.best_rises(2).map(move => move.amount()) == [widest, widest]
  expect series.best_falls(2).map(move => move.amount()) == [widest]
  expect timed([(Int.min_value(), 0), (Int.max_value(), 1)]).best_rises(1)[0].length() == widest
}

// A slow version, which tries every start and end for each number of moves. The sign is 1 for
// rises, and -1 for falls.
fn plain_total(series: Series, sign: Int, limit: Size) -> i128 {
  values = series.points.map(point => i128(point.value) * sign)
  var best = List.filled(values.size + 1, i128(0))  // For each number of items from the start.
  for _ in 0..limit {
    var with_one_more = List.filled(values.size + 1, i128(0))
    for end in 0..values.size {
      var total = with_one_more[end]
      for start in 0..end {
        total = max(total, best[start] + values[end] - values[start])
      }

      with_one_more[end + 1] = total
    }

    best = with_one_more
  }

  best[values.size]
}

fn expect_best(series: Series, limit: Size) {
  for sign in [1, -1] {
    moves = if sign == 1 { series.best_rises(limit) } else { series.best_falls(limit) }
    var total = i128(0), last_end = -1
    for move in moves {
      expect last_end < move.start.index < move.end.index
      expect move.start == series.points[move.start.index]
        and move.end == series.points[move.end.index]
      expect move.amount() == (i128(move.end.value) - move.start.value) * sign

      // It has no flat stretch at either end.
      expect series.points[move.start.index + 1].value != move.start.value
      expect series.points[move.end.index - 1].value != move.end.value
      total += move.amount()
      last_end = move.end.index
    }

    expect moves.size <= limit and total == plain_total(series, sign, limit)

    // None of them is needless.
    expect moves.is_empty() or total > plain_total(series, sign, moves.size - 1)
  }
}

test "every short series gets the greatest total" {
  limit = each(1..=3)
  for values in all_lists(each(0..=6), 4) { expect_best(daily(values), limit) }
}

type SmallLimit = Int where 0 <= it <= 12

test "any series gets the greatest total" (values: List<Int>, limit: SmallLimit) {
  expect_best(daily(values), limit)
}

test "long series with many ties get the greatest total" {
  expect_best(random_walk(seed: each(0..10), size: 80), each(1, 2, 5, 11, 18, 40))
}
