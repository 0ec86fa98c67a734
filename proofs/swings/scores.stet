// Gives each choice of rises a score, so that the proofs have just one number to compare.
//
// A score counts the total first, then how few rises there are, then how early they end, and last
// how late they start.

part of swings

// The score of `count` rises with this total, whose ends' and starts' positions have these sums.
// Each part weighs 2^128 times as much as the next. That's more than the lesser parts can make up,
// as `score_in_parts` shows in proofs/falls/moves.stet.
pub spec fn weigh(total: Int, count: Int, ends: Int, starts: Int) -> Int {
  total * (1 << 384) - count * (1 << 256) - ends * (1 << 128) + starts
}

// No choice of up to `limit` separate rises scores more than `top`.
pub spec fn is_top_score(heights: [Int], limit: Int, top: Int) -> Bool {
  every rival: List<Span> {
    if rival.size <= limit and are_separate_spans(rival, heights.size) {
      score(heights, rival) <= top
    }
  }
}

pub spec fn score(heights: [Int], rises: [Span]) -> Int {
  rises.sum(rise => rise_score(heights, rise.start, rise.end))
}

pub spec fn rise_score(heights: [Int], start: Int, end: Int) -> Int {
  end_score(heights, end) + start_score(heights, start)
}

spec fn end_score(heights: [Int], at: Int) -> Int {
  weigh(total: height_at(heights, at), count: 1, ends: at, starts: 0)
}

spec fn start_score(heights: [Int], at: Int) -> Int {
  weigh(total: -height_at(heights, at), count: 0, ends: 0, starts: at)
}

spec fn height_at(heights: [Int], at: Int) -> Int { heights.get(at) else 0 }

// How far the heights go up from one position to another.
spec fn climb(heights: [Int], from: Int, to: Int) -> Int {
  height_at(heights, to) - height_at(heights, from)
}

// The size that `add_swing` gives this span.
spec fn distance(heights: [Int], span: Span) -> u64 {
  u64.of(climb(heights, span.start, span.end).abs()) else u64.max_value()
}

// Its size, on the scale of these heights.
spec fn Swing.extent(self, heights: [Int]) -> Int { climb(heights, @span.start, @span.end).abs() }

// Choosing a swing makes its top the end of a rise, and its foot the start of one.
spec fn Swing.top(self, heights: [Int]) -> Int {
  if climb(heights, @span.start, @span.end) > 0 { @span.end } else { @span.start }
}

spec fn Swing.foot(self, heights: [Int]) -> Int {
  if climb(heights, @span.start, @span.end) > 0 { @span.start } else { @span.end }
}

// What choosing the swing adds to the score.
spec fn Swing.worth(self, heights: [Int]) -> Int {
  rise_score(heights, @foot(heights), @top(heights))
}
