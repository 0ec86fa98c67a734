// Gives each choice of rises a score, so that the proofs have just one number to compare.
//
// A score counts the total first, then how few rises there are, then how early they end, and last
// how late they start. Each weighs 2^128 times as much as the next, which is more than any sum of
// positions can make up.

part of swings

// No choice of up to `limit` separate rises scores more than `top`.
pub spec fn is_top_score(heights: [Int], limit: Int, top: Int) -> Bool {
  every rival: List<Span> {
    if rival.size <= limit and are_separate_spans(rival, heights.size) {
      score(heights, rival) <= top
    }
  }
}

pub spec fn score(heights: [Int], rises: [Span]) -> Int {
  rises.sum(rise => rise_score(heights, rise.start, rise.end))
}

pub spec fn rise_score(heights: [Int], start: Int, end: Int) -> Int {
  end_score(heights, end) + start_score(heights, start)
}

spec fn end_score(heights: [Int], at: Int) -> Int {
  height_at(heights, at) * (1 << 384) - (1 << 256) - at * (1 << 128)
}

spec fn start_score(heights: [Int], at: Int) -> Int { at - height_at(heights, at) * (1 << 384) }

spec fn height_at(heights: [Int], at: Int) -> Int { heights.get(at) else 0 }

// How far the heights go up from one position to another.
spec fn climb(heights: [Int], from: Int, to: Int) -> Int {
  height_at(heights, to) - height_at(heights, from)
}

// The size that `add_swing` gives this span.
spec fn distance(heights: [Int], span: Span) -> u64 {
  u64.of(climb(heights, span.start, span.end).abs()) else u64.max_value()
}

// Its size, on the scale of these heights.
spec fn Swing.extent(self, heights: [Int]) -> Int { climb(heights, @span.start, @span.end).abs() }

// Choosing a swing makes its top the end of a rise, and its foot the start of one.
spec fn Swing.top(self, heights: [Int]) -> Int {
  if climb(heights, @span.start, @span.end) > 0 { @span.end } else { @span.start }
}

spec fn Swing.foot(self, heights: [Int]) -> Int {
  if climb(heights, @span.start, @span.end) > 0 { @span.start } else { @span.end }
}

// What choosing the swing adds to the score.
spec fn Swing.worth(self, heights: [Int]) -> Int {
  rise_score(heights, @foot(heights), @top(heights))
}
