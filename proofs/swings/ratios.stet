// Ranking swings by their ratios is ranking them by their sizes on a logarithmic scale.

part of swings

import ../logarithm

// No product of up to `count` Ints is greater.
pub spec fn largest_product(count: Int) -> Int { Int.max_value().power(count) }

// These are precise enough to compare any products of the values.
pub spec fn logs_of(values: [Int]) -> [Int] {
  values.map(value => logarithm.log(value, largest_product(values.size)))
}

// Any two positions are as far apart in one list as in the other, though it may be upside down.
pub spec fn have_same_gaps(a: [Int], b: [Int]) -> Bool {
  a.size == b.size and every i in 0..a.size {
    every j in 0..a.size { (a[j] - a[i]).abs() == (b[j] - b[i]).abs() }
  }
}

spec fn Swing.low(self, values: [Int]) -> Int {
  min(height_at(values, @span.start), height_at(values, @span.end))
}

proof fn extent_is_log_ratio(heights: [Int], values: [Int], logs: [Int], swing: Swing) {
  require every value in values { 0 < value <= Int.max_value() }
  require have_same_gaps(heights, values), have_same_gaps(logs, logs_of(values))
  require is_swing(logs, swing), swing.size == distance(heights, swing.span)

  spec most = largest_product(values.size)
  spec low = swing.low(values)
  claim 1 <= low and low + swing.size <= most
  claim swing.extent(logs) == logarithm.log(low + swing.size, most) - logarithm.log(low, most)

  logarithm.ratios_compare(values[swing.span.start], 1, values[swing.span.end], 1, most)
}

// The two swings' sizes over their lower values compare as their extents do.
spec fn ratios_match_logs(values: [Int], logs: [Int], a: Swing, b: Swing) -> Bool {
  (a.size * b.low(values) > b.size * a.low(values)) == (a.extent(logs) > b.extent(logs))
    and (a.size * b.low(values) == b.size * a.low(values)) == (a.extent(logs) == b.extent(logs))
}

proof fn ratios_rank_as_logs(heights: [Int], values: [Int], logs: [Int], swings: [Swing]) {
  require every value in values { 0 < value <= Int.max_value() }
  require have_same_gaps(heights, values), have_same_gaps(logs, logs_of(values))
  require every swing in swings {
    is_swing(logs, swing) and swing.size == distance(heights, swing.span)
  }

  claim every a in swings {
    every b in swings { ratios_match_logs(values, logs, a, b) }
  } by {
    extent_is_log_ratio(heights, values, logs, a)
    extent_is_log_ratio(heights, values, logs, b)
    (a_low, b_low) = (a.low(values), b.low(values))
    logarithm.ratios_compare(
      b_low + b.size,
      b_low,
      a_low + a.size,
      a_low,
      largest_product(values.size),
    )
  }
}

// The order that `find_rises` would sort the swings into, if it could be given the logarithms.
spec fn ranks_before_on_logs(logs: [Int], a: Swing, b: Swing) -> Bool {
  a.extent(logs) > b.extent(logs)
    or (a.extent(logs) == b.extent(logs) and a.span.start < b.span.start)
}
