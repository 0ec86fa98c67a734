// The choice with the top score has the greatest total, and each of its moves gains something.

part of falls

spec fn move_score(move: Move, direction: Direction) -> Int {
  gain(move, direction) * (1 << 384) - (1 << 256) - move.end.index * (1 << 128) + move.start.index
}

spec fn score(moves: [Move], direction: Direction) -> Int {
  moves.sum(move => move_score(move, direction))
}

spec fn scores_most(points: [Point], direction: Direction, limit: Limit, moves: [Move]) -> Bool {
  moves.size <= min(limit, 1 << 48) and are_separate(points, moves) and every rival: List<Move> {
    if rival.size <= limit and are_separate(points, rival) {
      score(rival, direction) <= score(moves, direction)
    }
  }
}

spec fn spans_of(moves: [Move]) -> [swings.Span] {
  moves.map(move => swings.Span { start: move.start.index, end: move.end.index })
}

spec fn are_heights(points: [Point], direction: Direction, heights: [Int]) -> Bool {
  heights.size == points.size
    and every at, point in points { heights[at] == direction.height(point.value) }
}

proof fn scores_agree(points: [Point], direction: Direction, heights: [Int], moves: [Move]) {
  require are_heights(points, direction, heights), are_separate(points, moves)
  claim score(moves, direction) == swings.score(heights, spans_of(moves))
  decreases moves.size

  if moves.size > 0 {
    scores_agree(points, direction, heights, moves[..moves.size - 1])
  }
}

proof fn top_spans_are_top_moves(
  points: [Point],
  direction: Direction,
  limit: Limit,
  heights: [Int],
  moves: [Move],
) {
  require are_heights(points, direction, heights),
    are_separate(points, moves),
    moves.size <= min(limit, 1 << 48)
  require swings.is_top_score(heights, limit, swings.score(heights, spans_of(moves)))
  claim scores_most(points, direction, limit, moves)

  scores_agree(points, direction, heights, moves)

  // Any rival moves are rival spans too.
  prove every rival: List<Move> {
    if rival.size <= limit and are_separate(points, rival) {
      score(rival, direction) <= score(moves, direction)
    }
  } by {
    prove swings.are_separate(spans_of(rival), heights.size)
  }
}

spec fn sum_of_ends(moves: [Move]) -> Int { moves.sum(move => move.end.index) }
spec fn sum_of_starts(moves: [Move]) -> Int { moves.sum(move => move.start.index) }

// No part of a score can make up for the part before it.
proof fn score_in_parts(moves: [Move], direction: Direction) {
  claim score(moves, direction)
    == total_gain(moves, direction) * (1 << 384)
      - moves.size * (1 << 256)
      - sum_of_ends(moves) * (1 << 128)
      + sum_of_starts(moves)
  claim 0 <= sum_of_ends(moves) <= moves.size * (1 << 56)
  claim 0 <= sum_of_starts(moves) <= moves.size * (1 << 56)
  decreases moves.size

  if moves.size > 0 { score_in_parts(moves[..moves.size - 1], direction) }
}

proof fn top_score_is_best(points: [Point], direction: Direction, limit: Limit, moves: [Move]) {
  require scores_most(points, direction, limit, moves)
  claim is_best(points, direction, limit, moves)

  score_in_parts(moves, direction)
  prove every rival: List<Move> {
    if rival.size <= limit and are_separate(points, rival) {
      total_gain(rival, direction) <= total_gain(moves, direction)
    }
  } by {
    score_in_parts(rival, direction)
  }
}

// Leaving out a move that gains nothing would raise the score.
proof fn top_moves_all_gain(points: [Point], direction: Direction, limit: Limit, moves: [Move]) {
  require scores_most(points, direction, limit, moves)
  claim every at in 0..moves.size { gain(moves[at], direction) > 0 } by {
    prove are_separate(points, moves.without(at))
  }
}
