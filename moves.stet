// Picks the best few separate rises or falls.

part of falls

import ./swings

// The most moves to return: any Int that's at least 0.
pub type Limit = swings.Limit

// A rise or a fall, from one item to a later one. It may go the other way for a while in between.
pub data Move { start: Point, end: Point }

// How far it rose or fell, which is never negative.
pub fn Move.amount(self) -> i128 {
  claim never panics
  claim result == max(gain(self, :up), gain(self, :down))

  (i128(@end.value) - @start.value).abs()
}

// The time from its start to its end.
pub fn Move.length(self) -> i128 {
  claim never panics
  claim @start.time + result == @end.time

  i128(@end.time) - @start.time
}

// Returns at most `limit` separate rises with the greatest total gain, in order of time. There are
// fewer only if another would add nothing.
pub fn Series.best_rises(self, limit: Limit) -> List<Move> {
  claim never panics
  claim terminates
  claim result.size <= limit and are_separate(@points, result)
  claim every move in result { gain(move, :up) > 0 and has_no_flat_end(@points, move) }
  claim is_best(@points, :up, limit, result)
  claim wins_ties(@points, :up, limit, result)

  @best_moves(:up, limit)
}

// Returns at most `limit` separate falls with the greatest total loss, in order of time. There are
// fewer only if another would add nothing.
pub fn Series.best_falls(self, limit: Limit) -> List<Move> {
  claim never panics
  claim terminates
  claim result.size <= limit and are_separate(@points, result)
  claim every move in result { gain(move, :down) > 0 and has_no_flat_end(@points, move) }
  claim is_best(@points, :down, limit, result)
  claim wins_ties(@points, :down, limit, result)

  @best_moves(:down, limit)
}

type Direction = up | down

// A fall is a rise in the series turned upside down. The least Int has no negation, so the flip is
// off by one, which changes no difference.
fn Direction.height(self, value: Int) -> Int {
  match self {
    :up => value
    :down => -1 - value
  }
}

fn Series.best_moves(self, direction: Direction, limit: Limit) -> List<Move> {
  claim result.size <= limit and are_separate(@points, result)
  claim every move in result { gain(move, direction) > 0 and has_no_flat_end(@points, move) }
  claim is_best(@points, direction, limit, result)
  claim wins_ties(@points, direction, limit, result)

  heights = @points.map(point => direction.height(point.value))
  rises = swings.find_rises(heights, limit)
  moves = rises.map(rise => Move { start: @points[rise.start], end: @points[rise.end] })
  proof top_spans_are_best(@points, heights, limit, moves)
  moves
}

// The claims above are written in terms of these definitions, which are never compiled.

// Each move goes from one of the points to a later one, and ends before the next move starts.
pub spec fn are_separate(points: [Point], moves: [Move]) -> Bool {
  every at, move in moves {
    move.start.index < move.end.index < points.size
      and move.start == points[move.start.index]
      and move.end == points[move.end.index]
      and (at == 0 or moves[at - 1].end.index < move.start.index)
  }
}

// How far the move goes in this direction. It's negative if the move goes the other way.
pub spec fn gain(move: Move, direction: Direction) -> Int {
  match direction {
    :up => move.end.value - move.start.value
    :down => move.start.value - move.end.value
  }
}

pub spec fn total_gain(moves: [Move], direction: Direction) -> Int {
  moves.sum(move => gain(move, direction))
}

// No choice of up to `limit` separate moves has a greater total than these.
pub spec fn is_best(points: [Point], direction: Direction, limit: Limit, moves: [Move]) -> Bool {
  every rival: List<Move> {
    if rival.size <= limit and are_separate(points, rival) {
      total_gain(rival, direction) <= total_gain(moves, direction)
    }
  }
}

// These moves are preferred to any other choice with the same total.
pub spec fn wins_ties(points: [Point], direction: Direction, limit: Limit, moves: [Move]) -> Bool {
  every rival: List<Move> {
    if rival.size <= limit
        and are_separate(points, rival)
        and total_gain(rival, direction) == total_gain(moves, direction) {
      is_preferred(moves, rival)
    }
  }
}

// There are fewer moves. Or there are as many and none ends later, and if they all end at the same
// items, none starts earlier.
pub spec fn is_preferred(moves: [Move], rival: [Move]) -> Bool {
  moves.size < rival.size
    or (end_no_later(moves, rival)
      and if end_no_later(rival, moves) { start_no_earlier(moves, rival) })
}

pub spec fn end_no_later(moves: [Move], others: [Move]) -> Bool {
  moves.size == others.size and every at, move in moves { move.end.index <= others[at].end.index }
}

pub spec fn start_no_earlier(moves: [Move], others: [Move]) -> Bool {
  moves.size == others.size
    and every at, move in moves { move.start.index >= others[at].start.index }
}

// The value changes in the move's first step, and in its last.
pub spec fn has_no_flat_end(points: [Point], move: Move) -> Bool {
  move.start.index < move.end.index < points.size
    and points[move.start.index + 1].value != move.start.value
    and points[move.end.index - 1].value != move.end.value
}
