// Confirms, in linear time, that no other choice of moves has a greater total.
//
// Suppose that there's no limit on the number of moves, but each costs a fee. One pass finds the
// most that can then be made. A choice of up to `limit` moves pays at most `limit` fees, so its
// total is no more than that amount plus those fees. That ceiling holds for any fee, and the best
// choice reaches it when the fee is what one more move would have added.

part of falls

// Whether every move gains something, and together they reach the ceiling for this fee.
fn confirm_best(
  points: [Point],
  direction: Direction,
  limit: Size,
  moves: [Move],
  fee: u64,
) -> Bool {
  claim if result {
    every move in moves { gain(move, direction) > 0 }
  }

  claim if result { is_best(points, direction, limit, moves) }

  var total = i128(0)
  for at, move in moves {
    invariant every i in 0..at { gain(moves[i], direction) > 0 }

    amount = i128(direction.height(move.end.value)) - direction.height(move.start.value)
    if amount <= 0 { return false }
    total += amount
  }

  ceiling = most_after_fees(points, direction, fee) + i128(fee) * limit
  prove every rival: List<Move> {
    if rival.size <= limit and are_separate(points, rival) {
      total_gain(rival, direction) <= ceiling
    }
  } by {
    no_choice_makes_more(points, direction, fee, rival, points.size)
  }

  total >= ceiling
}

// The most that any number of separate moves can gain, if each costs `fee`.
fn most_after_fees(points: [Point], direction: Direction, fee: u64) -> i128 {
  claim result == earnings(points, direction, fee, points.size).finished
  claim 0 <= result <= points.size * (1 << 64)

  // `started` begins as low as any move's start could make it, so that it promises nothing.
  var finished = i128(0), started = -i128(Int.max_value())
  for at, point in points {
    // The two variables are the two parts of Earnings, for the points so far.
    invariant finished == earnings(points, direction, fee, at).finished
    invariant started == earnings(points, direction, fee, at).started

    height = direction.height(point.value)
    finished = max(finished, started + height - fee)
    started = max(started, finished - height)
  }

  finished
}

// The most that can be made with every move finished, and with one more that has started, whose
// starting height has been taken off.
spec data Earnings { finished: Int, started: Int }

// What can be made from the first `count` points.
spec fn earnings(points: [Point], direction: Direction, fee: u64, count: Int) -> Earnings {
  require 0 <= count <= points.size

  if count == 0 { return Earnings { finished: 0, started: -Int.max_value() } }
  before = earnings(points, direction, fee, count - 1)
  height = direction.height(points[count - 1].value)
  finished = max(before.finished, before.started + height - fee)
  Earnings { finished, started: max(before.started, finished - height) }
}

proof fn earnings_only_grow(
  points: [Point],
  direction: Direction,
  fee: u64,
  fewer: Int,
  more: Int,
) {
  require 0 <= fewer <= more <= points.size
  claim earnings(points, direction, fee, fewer).finished
    <= earnings(points, direction, fee, more).finished
  claim earnings(points, direction, fee, fewer).started
    <= earnings(points, direction, fee, more).started
  decreases more

  if fewer < more { earnings_only_grow(points, direction, fee, fewer, more - 1) }
}

// After their fees, no moves within the first `count` points make more than `earnings` says.
proof fn no_choice_makes_more(
  points: [Point],
  direction: Direction,
  fee: u64,
  moves: [Move],
  count: Int,
) {
  require 0 <= count <= points.size and are_separate(points, moves)
  require if moves.last() is some(last) { last.end.index < count }
  claim total_gain(moves, direction) - fee * moves.size
    <= earnings(points, direction, fee, count).finished
  decreases moves.size

  if moves.last() is some(last) {
    no_choice_makes_more(points, direction, fee, moves[..moves.size - 1], last.start.index)
    earnings_only_grow(points, direction, fee, last.start.index + 1, last.end.index)
  }
}
