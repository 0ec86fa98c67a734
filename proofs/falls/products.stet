// The moves whose logarithms climb the most are those that compound to the most.

part of falls

import ../logarithm

// The logarithms of the values, which are upside down for falls.
spec fn log_heights(points: [Point], direction: Direction) -> [Int] {
  points.map(point => log_height(point.value, direction, points.size))
}

spec fn log_height(value: Int, direction: Direction, count: Int) -> Int {
  log = logarithm.log(value, swings.largest_product(count))
  match direction {
    :up => log
    :down => -log
  }
}

proof fn logs_keep_order(points: [Point], direction: Direction, heights: [Int]) {
  require are_above_zero(points), heights.size == points.size
  require every at, point in points { heights[at] == direction.height(point.value) }

  spec logs = log_heights(points, direction)
  claim swings.have_same_order(heights, logs)

  prove every i in 0..points.size {
    every j in 0..points.size { (heights[i] < heights[j]) == (logs[i] < logs[j]) }
  } by {
    logarithm.ratios_compare(
      points[i].value,
      1,
      points[j].value,
      1,
      swings.largest_product(points.size),
    )
  }
}

proof fn climb_is_log_of_product(points: [Point], direction: Direction, moves: [Move]) {
  require are_above_zero(points), are_separate(points, moves)
  claim if moves.last() is some(last) { moves.size <= last.end.index }
  claim 1 <= product_of_ends(moves) <= swings.largest_product(moves.size)
  claim 1 <= product_of_starts(moves) <= swings.largest_product(moves.size)
  claim total_climb(moves, log_heights(points, direction))
    == log_height(product_of_ends(moves), direction, points.size)
      - log_height(product_of_starts(moves), direction, points.size)
  decreases moves.size

  if moves.last() is some(last) {
    rest = moves[..moves.size - 1]
    climb_is_log_of_product(points, direction, rest)

    most = swings.largest_product(points.size)
    logarithm.log_of_product(product_of_ends(rest), last.end.value, most)
    logarithm.log_of_product(product_of_starts(rest), last.start.value, most)
  }
}

proof fn climbs_compare_as_products(points: [Point], direction: Direction, a: [Move], b: [Move]) {
  require are_above_zero(points), are_separate(points, a), are_separate(points, b)

  spec logs = log_heights(points, direction)
  claim compounds_to_less(a, b) == match direction {
    :up => total_climb(a, logs) < total_climb(b, logs)
    :down => total_climb(a, logs) > total_climb(b, logs)
  }

  climb_is_log_of_product(points, direction, a)
  climb_is_log_of_product(points, direction, b)
  power_grows_with_exponent(Int.max_value(), a.size, points.size)
  power_grows_with_exponent(Int.max_value(), b.size, points.size)
  logarithm.ratios_compare(
    product_of_ends(a),
    product_of_starts(a),
    product_of_ends(b),
    product_of_starts(b),
    swings.largest_product(points.size),
  )
}

proof fn best_logs_compound_most(
  points: [Point],
  direction: Direction,
  limit: Limit,
  moves: [Move],
) {
  require are_above_zero(points), are_separate(points, moves)
  require climbs_most(points, log_heights(points, direction), limit, moves)
  require wins_equal_climbs(points, log_heights(points, direction), limit, moves)
  claim compounds_most(points, direction, limit, moves)
  claim wins_compounded_ties(points, limit, moves)

  logs = log_heights(points, direction)
  prove every rival: List<Move> {
    if are_separate(points, rival) {
      lead = total_climb(moves, logs) - total_climb(rival, logs)
      compounds_to_less(rival, moves) == (if direction is :up { lead > 0 } else { lead < 0 })
        and compounds_to_less(moves, rival) == (if direction is :up { lead < 0 } else { lead > 0 })
    }
  } by {
    climbs_compare_as_products(points, direction, moves, rival)

    // The same holds the other way around, so equal products have equal climbs.
    climbs_compare_as_products(points, direction, rival, moves)
  }
}
