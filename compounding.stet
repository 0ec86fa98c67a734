// Picks the few separate rises or falls that compound to the most.

part of falls

// Returns at most `limit` separate rises that compound to the greatest gain, in order of time.
// There are fewer only if another would add nothing. Every value has to be above zero.
pub fn Series.best_rises_by_percentage(self, limit: Limit) -> List<Move> fails NoPercentage {
  claim never panics
  claim terminates
  claim succeeds == are_above_zero(@points)
  claim if fails NoPercentage { index } { is_first_refused_item(@points, index) }
  claim if succeeds { result.size <= limit and are_separate(@points, result) }
  claim if succeeds {
    every move in result { gain(move, :up) > 0 and has_no_flat_end(@points, move) }
  }

  claim if succeeds { compounds_most(@points, :up, limit, result) }
  claim if succeeds { wins_compounded_ties(@points, limit, result) }

  @best_moves_by_percentage(:up, limit)
}

// Returns at most `limit` separate falls that compound to the greatest loss, in order of time.
// There are fewer only if another would add nothing. Every value has to be above zero.
pub fn Series.best_falls_by_percentage(self, limit: Limit) -> List<Move> fails NoPercentage {
  claim never panics
  claim terminates
  claim succeeds == are_above_zero(@points)
  claim if fails NoPercentage { index } { is_first_refused_item(@points, index) }
  claim if succeeds { result.size <= limit and are_separate(@points, result) }
  claim if succeeds {
    every move in result { gain(move, :down) > 0 and has_no_flat_end(@points, move) }
  }

  claim if succeeds { compounds_most(@points, :down, limit, result) }
  claim if succeeds { wins_compounded_ties(@points, limit, result) }

  @best_moves_by_percentage(:down, limit)
}

fn Series.best_moves_by_percentage(self, direction: Direction, limit: Limit) -> List<Move> {
  claim succeeds == are_above_zero(@points)
  claim if fails NoPercentage { index } { is_first_refused_item(@points, index) }
  claim if succeeds { result.size <= limit and are_separate(@points, result) }
  claim if succeeds {
    every move in result { gain(move, direction) > 0 and has_no_flat_end(@points, move) }
  }

  claim if succeeds { compounds_most(@points, direction, limit, result) }
  claim if succeeds { wins_compounded_ties(@points, limit, result) }

  values = @points.map(point => point.value)
  if values.find_where(value => value <= 0) is some(index) { fail NoPercentage { index } }

  heights = values.map(value => direction.height(value))
  spec logs = log_heights(@points, direction)
  proof logs_keep_order(@points, direction, heights)
  rises =
    swings.find_rises_by_ratio(heights, values, limit, proof_only(swings.Scale { heights: logs }))
  moves = rises.map(rise => Move { start: @points[rise.start], end: @points[rise.end] })
  proof {
    top_spans_are_best(@points, logs, limit, moves)
    best_logs_compound_most(@points, direction, limit, moves)
  }

  moves
}

// The claims above are written in terms of these definitions, which are never compiled.

pub spec fn are_above_zero(points: [Point]) -> Bool {
  every point in points { point.value > 0 }
}

// The item is the first whose value is zero or less.
pub spec fn is_first_refused_item(points: [Point], index: Int) -> Bool {
  0 <= index < points.size and points[index].value <= 0 and are_above_zero(points[..index])
}

// Moves compound to the product of their ends' values over that of their starts'.
pub spec fn product_of_ends(moves: [Move]) -> Int {
  last = moves.last() else return 1
  product_of_ends(moves[..moves.size - 1]) * last.end.value
}

pub spec fn product_of_starts(moves: [Move]) -> Int {
  last = moves.last() else return 1
  product_of_starts(moves[..moves.size - 1]) * last.start.value
}

// The first moves compound to the smaller fraction, if all the values are above zero.
pub spec fn compounds_to_less(a: [Move], b: [Move]) -> Bool {
  product_of_ends(a) * product_of_starts(b) < product_of_ends(b) * product_of_starts(a)
}

// No choice of up to `limit` separate moves compounds to a greater gain, or loss, than these.
pub spec fn compounds_most(
  points: [Point],
  direction: Direction,
  limit: Limit,
  moves: [Move],
) -> Bool {
  every rival: List<Move> {
    if rival.size <= limit and are_separate(points, rival) {
      match direction {
        :up => not compounds_to_less(moves, rival)
        :down => not compounds_to_less(rival, moves)
      }
    }
  }
}

// These moves are preferred to any other choice that compounds to exactly as much.
pub spec fn wins_compounded_ties(points: [Point], limit: Limit, moves: [Move]) -> Bool {
  every rival: List<Move> {
    if rival.size <= limit and are_separate(points, rival) {
      compounds_to_less(moves, rival)
        or compounds_to_less(rival, moves)
        or is_preferred(moves, rival)
    }
  }
}
