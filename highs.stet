// Works out which items are at the high.

part of falls

pub type Positive = Int where it >= 1

// Which earlier items an item has to match to be at the high. The one just before it always counts,
// however old it is, so that a drop across a gap in the series isn't taken for a new high.
pub type High =
  | all_time
  | within(Positive)  // Those that are at most this much older, in the series' unit of time.
  | last(Positive)    // This many items before it.

// Whether `earlier` is recent enough to count toward the high at `point`.
fn High.reaches(self, earlier: Point, point: Point) -> Bool {
  earlier.index + 1 == point.index or match self {
    :all_time => true
    :within(span) => i128(point.time) - earlier.time <= span
    :last(count) => point.index - earlier.index <= count
  }
}

// Says of each item whether it's at the high. Only the nearest higher item matters, since if that
// one is too old to count, so are all the others.
fn Series.mark_highs(self, high: High) -> List<Bool> {
  claim result.size == @points.size
  claim every at in 0..@points.size { result[at] == is_at_high(@points, high, at) }

  // Item i is as high as all those from matched_from[i] up to it, and lower than the one before
  // them. The search skips each such run whole, so it takes linear time in all.
  var matched_from = List<Size>(), at_high = List<Bool>()
  for at, point in @points {
    invariant every i in 0..at { matched_from[i] <= i }
    invariant every i in 0..at {
      every j in matched_from[i]..i { @points[j].value <= @points[i].value }
    }

    var from: Size = at
    while from > 0 and @points[from - 1].value <= point.value {
      decreases from

      from = matched_from[from - 1]
    }

    matched_from.push(from)
    at_high.push(from == 0 or not high.reaches(@points[from - 1], point))
  }

  at_high
}

// For claims: no earlier item that counts is higher than this one.
pub spec fn is_at_high(points: [Point], high: High, at: Int) -> Bool {
  0 <= at < points.size and every earlier in 0..at {
    if counts(points, high, earlier, at) { points[earlier].value <= points[at].value }
  }
}

// For claims: the earlier item counts toward the high at the later one.
pub spec fn counts(points: [Point], high: High, earlier: Int, later: Int) -> Bool {
  0 <= earlier < later < points.size
    and (earlier == later - 1 or match high {
      :all_time => true
      :within(span) => points[earlier].time >= points[later].time - span
      :last(count) => earlier >= later - count
    })
}
