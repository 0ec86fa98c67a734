// Finds the rises with the greatest product, by ranking the swings by their ratios.
//
// The greatest product of values is the greatest total of their logarithms. Those are in the same
// order as the values, so they have the same swings, and only the ranking of the swings differs.

part of swings

// Chooses at most `limit` rises, whose ratios have the greatest product. It needs the one series in
// three forms:
// - `heights` is what's searched for swings. The search only looks for rises, so for falls, these
//   are the values turned upside down.
// - `values` is the series as it was given, and is what the swings are ranked by. Turning it upside
//   down keeps each swing's size, but not its ratio.
// - `scale` is the values' logarithms, the same way up as `heights`. The claims are about totals of
//   these, which are far too large to work out, so only the proofs have them.
pub fn find_rises_by_ratio(
  heights: [Int],
  values: [Int],
  limit: Limit,
  scale: ProofOnly<Scale>,
) -> List<Span> {
  proved require every value in values { value > 0 }
  proved require have_same_gaps(heights, values), have_same_gaps(scale.heights, logs_of(values))
  proved require have_same_order(heights, scale.heights)
  claim result.size <= limit and are_separate_spans(result, heights.size)
  claim is_top_score(scale.heights, limit, score(scale.heights, result))

  swings = find_swings(heights, scale)
  proof ratios_rank_as_logs(heights, values, scale.heights, swings)
  choose_first(rank_by_ratio(swings, values, scale), heights.size, limit, scale)
}

// Sorts the swings by their ratios, which is the order of their sizes on the scale.
fn rank_by_ratio(swings: [Swing], values: [Int], scale: ProofOnly<Scale>) -> List<Swing> {
  proved require values.size == scale.heights.size, are_swings(scale.heights, swings)
  proved require every a in swings {
    every b in swings { ratios_match_logs(values, scale.heights, a, b) }
  }

  claim is_permutation(result, swings) and are_ranked(scale.heights, result)

  var ratios = swings.map(swing => SwingRatio {
    swing,
    low: min(values[swing.span.start], values[swing.span.end]),
  })

  prove every a in ratios {
    every b in ratios {
      a.ranks_before(b) == ranks_before_on_logs(scale.heights, a.swing, b.swing)
    }
  }

  ratios.sort_with((a, b) => a.ranks_before(b))
  ranked = ratios.map(ratio => ratio.swing)
  prove is_permutation(ranked, swings)
  prove are_swings(scale.heights, ranked)
  prove every j in 0..ranked.size {
    every i in 0..j {
      not ranks_before_on_logs(scale.heights, ranked[j], ranked[i])
    }
  }

  ranked
}

// A swing's size over `low`, which is the lower of the values at its ends.
type SwingRatio { swing: Swing, low: Int }

// The greater ratio goes first. As with amounts, the first to start wins a tie.
fn SwingRatio.ranks_before(self, other: SwingRatio) -> Bool {
  ours = i128(@swing.size) * other.low
  theirs = i128(other.swing.size) * @low
  ours > theirs or (ours == theirs and @swing.span.start < other.swing.span.start)
}
