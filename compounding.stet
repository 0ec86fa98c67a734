// Picks the few separate rises or falls that compound to the most.

part of falls

// Returns at most `limit` separate rises that compound to the greatest gain, in order of time.
// There are fewer only if another would add nothing. Every value has to be above zero.
pub fn Series.best_rises_by_percentage(self, limit: Limit) -> List<Move> fails NoPercentage {
  @best_moves_by_percentage(:up, limit)
}

// Returns at most `limit` separate falls that compound to the greatest loss, in order of time.
// There are fewer only if another would add nothing. Every value has to be above zero.
pub fn Series.best_falls_by_percentage(self, limit: Limit) -> List<Move> fails NoPercentage {
  @best_moves_by_percentage(:down, limit)
}

fn Series.best_moves_by_percentage(self, direction: Direction, limit: Limit) -> List<Move> {
  values = @points.map(point => point.value)
  if values.find_where(value => value <= 0) is some(index) { fail NoPercentage { index } }

  heights = values.map(value => direction.height(value))
  rises = swings.find_rises_by_ratio(heights, values, limit)
  rises.map(rise => Move { start: @points[rise.start], end: @points[rise.end] })
}
