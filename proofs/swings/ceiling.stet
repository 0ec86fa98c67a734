// If each rise costs a fee, no choice makes more than the swings that are worth that fee do.

part of swings

spec fn are_ceiling(heights: [Int], swings: [Swing]) -> Bool {
  every fee: Fee {
    earnings(heights, fee, heights.size).finished <= surplus(heights, swings, fee)
  }
}

// What's left after their fees, if each swing that's worth the fee is chosen.
spec fn surplus(heights: [Int], swings: [Swing], fee: Fee) -> Int {
  swings.sum(swing => max(swing.worth(heights) - fee.amount, 0))
}

// What these rises will add to the surplus once they're swings.
spec fn surplus_to_come(heights: [Int], rises: [Span], fee: Fee) -> Int {
  rises.sum(rise => max(rise_score(heights, rise.start, rise.end) - fee.amount, 0))
}

// The most that can be made with every rise finished, and with one more that has started.
spec data Earnings { finished: Int, started: Int }

// What can be made from the first `count` heights.
spec fn earnings(heights: [Int], fee: Fee, count: Int) -> Earnings {
  if count <= 0 {
    return Earnings { finished: 0, started: start_score(heights, 0) }
  }

  before = earnings(heights, fee, count - 1)
  Earnings {
    finished: max(before.finished, before.started + end_score(heights, count - 1) - fee.amount),
    started: max(before.started, before.finished + start_score(heights, count - 1)),
  }
}

proof fn earnings_only_grow(heights: [Int], fee: Fee, fewer: Int, more: Int) {
  require 0 <= fewer <= more
  claim earnings(heights, fee, fewer).finished <= earnings(heights, fee, more).finished
  claim earnings(heights, fee, fewer).started <= earnings(heights, fee, more).started
  decreases more

  if fewer < more { earnings_only_grow(heights, fee, fewer, more - 1) }
}

// After their fees, no rises within the first `count` heights make more than `earnings` says.
proof fn no_choice_makes_more(heights: [Int], fee: Fee, rises: [Span], count: Int) {
  require 0 <= count and are_separate_spans(rises, heights.size)
  require if rises.last() is some(last) { last.end < count }
  claim score(heights, rises) - fee.amount * rises.size <= earnings(heights, fee, count).finished
  decreases rises.size

  if rises.last() is some(last) {
    no_choice_makes_more(heights, fee, rises[..rises.size - 1], last.start)
    earnings_only_grow(heights, fee, last.start + 1, last.end)
    earnings_only_grow(heights, fee, last.end + 1, count)
  }
}

// The swings so far and the growing rises account for all that can be made before `now`.
spec fn cover_earnings(heights: [Int], swings: [Swing], growing: [Span], now: Int) -> Bool {
  every fee: Fee {
    earnings(heights, fee, now).finished
        <= surplus(heights, swings, fee) + surplus_to_come(heights, growing, fee)
      and earnings(heights, fee, now).started
        <= surplus(heights, swings, fee) + best_start(heights, growing, now, fee)
  }
}

// The most that the growing rises make with one more started, at `now` or in place of the last few.
spec fn best_start(heights: [Int], growing: [Span], now: Int, fee: Fee) -> Int {
  here = surplus_to_come(heights, growing, fee) + start_score(heights, now)
  rise = growing.last() else return here
  max(here, best_start(heights, growing[..growing.size - 1], rise.start, fee))
}

// Nothing more is made by a rise to `end`, if each growing rise already ends at least as high.
proof fn no_better_end(heights: [Int], growing: [Span], now: Int, end: Int) {
  require every rise in growing { end_score(heights, end) <= end_score(heights, rise.end) }
  claim every fee: Fee {
    best_start(heights, growing, now, fee) + end_score(heights, end) - fee.amount
      <= surplus_to_come(heights, growing, fee) + max(rise_score(heights, now, end) - fee.amount, 0)
  }

  decreases growing.size

  if growing.last() is some(rise) {
    no_better_end(heights, growing[..growing.size - 1], rise.start, end)
  }
}

// The swings will be a ceiling once these rises are among them.
spec fn will_be_ceiling(heights: [Int], swings: [Swing], rises: [Span]) -> Bool {
  every fee: Fee {
    earnings(heights, fee, heights.size).finished
      <= surplus(heights, swings, fee) + surplus_to_come(heights, rises, fee)
  }
}
