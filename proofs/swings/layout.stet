// Where the swings lie: no two share a position, and sorting them puts them in order of worth.

part of swings

spec fn is_swing(heights: [Int], swing: Swing) -> Bool {
  swing.span.start < swing.span.end < heights.size and swing.extent(heights) > 0
}

// They share no position. If they're the same size, the one that starts first has the first top.
spec fn are_distinct(heights: [Int], a: Swing, b: Swing) -> Bool {
  a.span.start != b.span.start
    and a.span.start != b.span.end
    and a.span.end != b.span.start
    and a.span.end != b.span.end
    and if a.extent(heights) == b.extent(heights) {
      (a.span.start < b.span.start) == (a.top(heights) < b.top(heights))
    }
}

spec fn are_swings(heights: [Int], swings: [Swing]) -> Bool {
  (every swing in swings { is_swing(heights, swing) }) and every j in 0..swings.size {
    every i in 0..j { are_distinct(heights, swings[i], swings[j]) }
  }
}

// Each rise comes after the one before it, starts above it, and ends no higher.
spec fn are_narrowing(heights: [Int], rises: [Span]) -> Bool {
  every j in 0..rises.size {
    every i in 0..j {
      rises[i].end < rises[j].start
        and climb(heights, rises[i].start, rises[j].start) > 0
        and climb(heights, rises[i].end, rises[j].end) <= 0
    }
  }
}

// The heights go up from `start` to `end`. Each swing is before that, or else is smaller, and
// inside or after it.
spec fn is_free_rise(heights: [Int], swings: [Swing], start: Int, end: Int) -> Bool {
  start < end and climb(heights, start, end) > 0 and every swing in swings {
    if start <= swing.span.end {
      swing.extent(heights) < climb(heights, start, end)
        and start < swing.span.start
        and (swing.span.end < end or end < swing.span.start)
    }
  }
}

// The growing rises end by `now`, and no lower than the height there.
spec fn is_laid_out(heights: [Int], swings: [Swing], growing: [Span], now: Int) -> Bool {
  are_swings(heights, swings) and are_narrowing(heights, growing) and every rise in growing {
    is_free_rise(heights, swings, rise.start, rise.end)
      and rise.end <= now
      and climb(heights, rise.end, now) <= 0
  }
}

// Each swing is worth more than all those after it.
spec fn are_ranked(heights: [Int], swings: [Swing]) -> Bool {
  every j in 0..swings.size {
    every i in 0..j { swings[i].worth(heights) > swings[j].worth(heights) }
  }
}
