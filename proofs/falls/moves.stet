// The choice with the top score has the greatest total, and each of its moves gains something.
//
// There's a height for each point. They may be on any scale, so this serves amounts and
// percentages.

part of falls

// A proof's own lists may be any size, but no list in a Stet program is longer than this.
const longest_list = 1 << 48

// A Point's index is a Size, and no Size is larger than this.
const largest_index = 1 << 56

spec fn move_climb(move: Move, heights: [Int]) -> Int {
  (heights.get(move.end.index) else 0) - (heights.get(move.start.index) else 0)
}

spec fn total_climb(moves: [Move], heights: [Int]) -> Int {
  moves.sum(move => move_climb(move, heights))
}

spec fn climbs_most(points: [Point], heights: [Int], limit: Limit, moves: [Move]) -> Bool {
  every rival: List<Move> {
    if rival.size <= limit and are_separate(points, rival) {
      total_climb(rival, heights) <= total_climb(moves, heights)
    }
  }
}

// The same as `swings.rise_score`, for a move.
spec fn move_score(move: Move, heights: [Int]) -> Int {
  swings.weigh(move_climb(move, heights), count: 1, ends: move.end.index, starts: move.start.index)
}

spec fn total_score(moves: [Move], heights: [Int]) -> Int {
  moves.sum(move => move_score(move, heights))
}

spec fn scores_most(points: [Point], heights: [Int], limit: Limit, moves: [Move]) -> Bool {
  moves.size <= min(limit, longest_list)
    and are_separate(points, moves)
    and every rival: List<Move> {
      if rival.size <= limit and are_separate(points, rival) {
        total_score(rival, heights) <= total_score(moves, heights)
      }
    }
}

spec fn spans_of(moves: [Move]) -> [swings.Span] {
  moves.map(move => swings.Span { start: move.start.index, end: move.end.index })
}

proof fn scores_agree(heights: [Int], moves: [Move]) {
  claim total_score(moves, heights) == swings.score(heights, spans_of(moves))
  decreases moves.size

  if moves.size > 0 { scores_agree(heights, moves[..moves.size - 1]) }
}

proof fn top_spans_are_top_moves(points: [Point], heights: [Int], limit: Limit, moves: [Move]) {
  require heights.size == points.size,
    are_separate(points, moves),
    moves.size <= min(limit, longest_list)
  require swings.is_top_score(heights, limit, swings.score(heights, spans_of(moves)))
  claim scores_most(points, heights, limit, moves)

  scores_agree(heights, moves)

  // Any rival moves are rival spans too.
  prove every rival: List<Move> {
    if rival.size <= limit and are_separate(points, rival) {
      total_score(rival, heights) <= total_score(moves, heights)
    }
  }
}

spec fn sum_of_ends(moves: [Move]) -> Int { moves.sum(move => move.end.index) }
spec fn sum_of_starts(moves: [Move]) -> Int { moves.sum(move => move.start.index) }

// No part of a score can make up for the part before it. A choice has at most `longest_list`
// moves, each with positions up to `largest_index`, so no sum of positions is over 2^104, and the
// weights are 2^128 apart.
proof fn score_in_parts(moves: [Move], heights: [Int]) {
  claim total_score(moves, heights) == swings.weigh(
    total_climb(moves, heights),
    moves.size,
    sum_of_ends(moves),
    sum_of_starts(moves),
  )
  claim 0 <= sum_of_ends(moves) <= moves.size * largest_index
  claim 0 <= sum_of_starts(moves) <= moves.size * largest_index
  decreases moves.size

  if moves.size > 0 { score_in_parts(moves[..moves.size - 1], heights) }
}

proof fn top_score_is_best(points: [Point], heights: [Int], limit: Limit, moves: [Move]) {
  require scores_most(points, heights, limit, moves)
  claim climbs_most(points, heights, limit, moves)

  score_in_parts(moves, heights)
  prove every rival: List<Move> {
    if rival.size <= limit and are_separate(points, rival) {
      total_climb(rival, heights) <= total_climb(moves, heights)
    }
  } by {
    score_in_parts(rival, heights)
  }
}

// Leaving out a move that gains nothing would raise the score.
proof fn top_moves_all_gain(points: [Point], heights: [Int], limit: Limit, moves: [Move]) {
  require scores_most(points, heights, limit, moves)
  claim every at in 0..moves.size { move_climb(moves[at], heights) > 0 } by {
    prove are_separate(points, moves.without(at))
  }
}

// All that follows from the top score.
proof fn top_spans_are_best(points: [Point], heights: [Int], limit: Limit, moves: [Move]) {
  require heights.size == points.size,
    are_separate(points, moves),
    moves.size <= min(limit, longest_list)
  require every at, point in points { point.index == at }
  require keeps_flats(points, heights)
  require swings.is_top_score(heights, limit, swings.score(heights, spans_of(moves)))
  claim every move in moves {
    move_climb(move, heights) > 0 and has_no_flat_end(points, move)
  }

  claim climbs_most(points, heights, limit, moves)
  claim wins_equal_climbs(points, heights, limit, moves)

  top_spans_are_top_moves(points, heights, limit, moves)
  top_score_is_best(points, heights, limit, moves)
  top_score_wins_ties(points, heights, limit, moves)
  top_moves_all_gain(points, heights, limit, moves)
  prove every at, move in moves { has_no_flat_end(points, move) } by {
    top_move_is_trim(points, heights, limit, moves, at)
  }
}
