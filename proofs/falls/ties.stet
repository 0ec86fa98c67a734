// The choice with the top score is the preferred one of those with its total, and has no flat ends.
//
// A score only compares sums of positions. But take the earlier start and end of each two matching
// moves, and then the later ones. That gives two more choices, with the same total between them.
// So if the first two were best, these are too, and neither can have a better sum.

part of falls

spec fn wins_equal_climbs(points: [Point], heights: [Int], limit: Limit, moves: [Move]) -> Bool {
  every rival: List<Move> {
    if rival.size <= limit
        and are_separate(points, rival)
        and total_climb(rival, heights) == total_climb(moves, heights) {
      is_preferred(moves, rival)
    }
  }
}

spec fn earlier_point(a: Point, b: Point) -> Point {
  if a.index <= b.index { a } else { b }
}

spec fn later_point(a: Point, b: Point) -> Point {
  if a.index <= b.index { b } else { a }
}

spec fn earlier_moves(a: [Move], b: [Move]) -> [Move] {
  require a.size == b.size
  claim result.size == a.size and every at, move in result {
    move.start == earlier_point(a[at].start, b[at].start)
      and move.end == earlier_point(a[at].end, b[at].end)
  }

  last = a.size - 1
  if last < 0 { return [] }
  move = Move {
    start: earlier_point(a[last].start, b[last].start),
    end: earlier_point(a[last].end, b[last].end),
  }

  earlier_moves(a[..last], b[..last]) + [move]
}

spec fn later_moves(a: [Move], b: [Move]) -> [Move] {
  require a.size == b.size
  claim result.size == a.size and every at, move in result {
    move.start == later_point(a[at].start, b[at].start)
      and move.end == later_point(a[at].end, b[at].end)
  }

  last = a.size - 1
  if last < 0 { return [] }
  move = Move {
    start: later_point(a[last].start, b[last].start),
    end: later_point(a[last].end, b[last].end),
  }

  later_moves(a[..last], b[..last]) + [move]
}

proof fn sums_after_trading(a: [Move], b: [Move], heights: [Int]) {
  require a.size == b.size

  spec earlier = earlier_moves(a, b)
  spec later = later_moves(a, b)
  claim total_climb(earlier, heights) + total_climb(later, heights)
    == total_climb(a, heights) + total_climb(b, heights)
  claim sum_of_ends(earlier) + Int(not end_no_later(a, b)) <= sum_of_ends(a)
  claim sum_of_starts(later) >= sum_of_starts(a) + Int(not start_no_earlier(a, b))
  claim if end_no_later(b, a) { sum_of_ends(later) == sum_of_ends(a) }

  decreases a.size

  if a.size > 0 {
    sums_after_trading(a[..a.size - 1], b[..a.size - 1], heights)
  }
}

proof fn top_score_wins_tie(
  points: [Point],
  heights: [Int],
  limit: Limit,
  moves: [Move],
  rival: [Move],
) {
  require scores_most(points, heights, limit, moves)
  require rival.size <= limit, are_separate(points, rival)
  require total_climb(rival, heights) == total_climb(moves, heights)
  claim is_preferred(moves, rival)

  score_in_parts(moves, heights)
  score_in_parts(rival, heights)
  if rival.size == moves.size {
    earlier = earlier_moves(moves, rival)
    later = later_moves(moves, rival)
    prove are_separate(points, earlier) and are_separate(points, later)
    score_in_parts(earlier, heights)
    score_in_parts(later, heights)
    sums_after_trading(moves, rival, heights)
  }
}

proof fn top_score_wins_ties(points: [Point], heights: [Int], limit: Limit, moves: [Move]) {
  require scores_most(points, heights, limit, moves)
  claim wins_equal_climbs(points, heights, limit, moves)

  prove every rival: List<Move> {
    if rival.size <= limit
        and are_separate(points, rival)
        and total_climb(rival, heights) == total_climb(moves, heights) {
      is_preferred(moves, rival)
    }
  } by {
    top_score_wins_tie(points, heights, limit, moves, rival)
  }
}

// Where the values are flat, so are the heights.
spec fn keeps_flats(points: [Point], heights: [Int]) -> Bool {
  heights.size == points.size and every at in 1..points.size {
    if points[at - 1].value == points[at].value { heights[at - 1] == heights[at] }
  }
}

// Trimming a flat end off a move would raise the score.
proof fn top_move_is_trim(points: [Point], heights: [Int], limit: Limit, moves: [Move], at: Int) {
  require scores_most(points, heights, limit, moves), every i, point in points { point.index == i }
  require keeps_flats(points, heights), 0 <= at < moves.size, move_climb(moves[at], heights) > 0
  claim has_no_flat_end(points, moves[at])

  Move { start, end } = moves[at]
  starts_later = moves.with_item_at(at, Move { start: points[start.index + 1], end })
  ends_sooner = moves.with_item_at(at, Move { start, end: points[end.index - 1] })
  if start.index + 1 < end.index {
    prove are_separate(points, starts_later) and are_separate(points, ends_sooner)

    // Neither of those scores more, so neither step that they leave out was flat.
    prove total_score(starts_later, heights) <= total_score(moves, heights)
    prove total_score(ends_sooner, heights) <= total_score(moves, heights)
  }
}
