// The rises that the first swings make score as much as those swings are worth. That reaches the
// ceiling, when the fee is the worth of the first swing that's left out.

part of swings

// The turns are the two ends of each of these swings.
spec fn are_turns(is_turn: [Bool], swings: [Swing]) -> Bool {
  every at in 0..is_turn.size {
    is_turn[at] == any swing in swings { swing.turns_at(at) }
  }
}

spec fn Swing.turns_at(self, at: Int) -> Bool { at == @span.start or at == @span.end }

spec data Tally { score: Int, is_rising: Bool }

// The score of the turns before `at`, if they're by turns a start and an end.
spec fn tally(heights: [Int], is_turn: [Bool], at: Int) -> Tally {
  if at <= 0 { return Tally { score: 0, is_rising: false } }
  before = tally(heights, is_turn, at - 1)
  if is_turn.get(at - 1) != true { return before }
  added = if before.is_rising { end_score(heights, at - 1) } else { start_score(heights, at - 1) }
  Tally { score: before.score + added, is_rising: not before.is_rising }
}

// The score of the feet and tops before `at`, of the swings that are worth the fee.
spec fn total_worth_before(heights: [Int], swings: [Swing], fee: Fee, at: Int) -> Int {
  swings.sum(swing => if swing.worth(heights) > fee.amount {
    swing.worth_before(heights, at)
  } else {
    0
  })
}

spec fn Swing.worth_before(self, heights: [Int], at: Int) -> Int {
  (if @foot(heights) < at { start_score(heights, @foot(heights)) } else { 0 })
    + (if @top(heights) < at { end_score(heights, @top(heights)) } else { 0 })
}

// A position is the foot of just one swing, or the top of just one, or else no turn at all.
proof fn one_turn_at_most(heights: [Int], swings: [Swing], fee: Fee, at: Int) {
  require are_swings(heights, swings)

  spec opened = under_way(heights, swings, fee, at + 1) - under_way(heights, swings, fee, at)
  spec added =
    total_worth_before(heights, swings, fee, at + 1) - total_worth_before(heights, swings, fee, at)
  claim if any swing in swings { swing.worth(heights) > fee.amount and swing.turns_at(at) } {
    (opened == 1 and added == start_score(heights, at))
      or (opened == -1 and added == end_score(heights, at))
  } else {
    opened == 0 and added == 0
  }

  decreases swings.size

  if swings.size > 0 {
    one_turn_at_most(heights, swings[..swings.size - 1], fee, at)
  }
}

proof fn tally_is_worth(heights: [Int], swings: [Swing], fee: Fee, is_turn: [Bool], at: Int) {
  require 0 <= at <= heights.size, are_swings(heights, swings), take_turns(heights, swings)
  require is_turn.size == heights.size,
    every i in 0..is_turn.size {
      is_turn[i] == any swing in swings { swing.worth(heights) > fee.amount and swing.turns_at(i) }
    }

  claim tally(heights, is_turn, at).score == total_worth_before(heights, swings, fee, at)
  claim Int(tally(heights, is_turn, at).is_rising) == under_way(heights, swings, fee, at)
  decreases at

  if at > 0 {
    tally_is_worth(heights, swings, fee, is_turn, at - 1)
    one_turn_at_most(heights, swings, fee, at - 1)
  }
}

// If just the first `count` swings are worth the fee, they're worth the surplus plus their fees.
proof fn worth_in_all(heights: [Int], swings: [Swing], fee: Fee, count: Int) {
  require 0 <= count, every swing in swings { is_swing(heights, swing) }
  require every i, swing in swings { (swing.worth(heights) > fee.amount) == (i < count) }
  claim under_way(heights, swings, fee, heights.size) == 0
  claim total_worth_before(heights, swings, fee, heights.size)
    == surplus(heights, swings, fee) + fee.amount * min(count, swings.size)
  decreases swings.size

  if swings.size > 0 { worth_in_all(heights, swings[..swings.size - 1], fee, count) }
}

proof fn first_swings_score_most(heights: [Int], swings: [Swing], limit: Limit, is_turn: [Bool]) {
  require are_swings(heights, swings), are_ranked(heights, swings)
  require take_turns(heights, swings), are_ceiling(heights, swings)
  require is_turn.size == heights.size, are_turns(is_turn, swings.first_items(limit))

  spec whole = tally(heights, is_turn, heights.size)
  claim not whole.is_rising and is_top_score(heights, limit, whole.score)

  fee = Fee { amount: if limit < swings.size { swings[limit].worth(heights) } else { 0 } }
  tally_is_worth(heights, swings, fee, is_turn, heights.size)
  worth_in_all(heights, swings, fee, limit)

  // A rival makes no more than the surplus after its fees, and it pays at most `limit` of them.
  prove whole.score == surplus(heights, swings, fee) + fee.amount * limit
  prove every rival: List<Span> {
    if rival.size <= limit and are_separate_spans(rival, heights.size) {
      score(heights, rival) <= whole.score
    }
  } by {
    no_choice_makes_more(heights, fee, rival, heights.size)
  }
}
