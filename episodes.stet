// Breaks a series into episodes, measures them, and ranks them by depth or length.

part of falls

// A fall below the high, and the climb back to it. An open one hasn't recovered by the last item of
// the series, or of the period if it's in a period's report.
pub data Episode {
  peak: Point,    // The last item before the fall.
  bottom: Point,  // The lowest item, or the first of them if there's a tie.
  end: Point,     // The recovery, or if it's open, the last item of the series or the period.
  is_open: Bool,
}

// The item at which the episode recovered, or none if it's still open.
pub fn Episode.recovery(self) -> Point? {
  claim never panics
  claim (result is none) == @is_open and if result is some(point) { point == @end }

  if @is_open { none } else { @end }
}

// Whether the series was all the way back at the peak by the episode's end. Against a recent high,
// an episode can recover without that, once the peak is too old to count.
pub fn Episode.regained_peak(self) -> Bool {
  claim never panics
  claim result == not (@end.value < @peak.value)

  @end.value >= @peak.value
}

// How far the bottom is below the peak. It's an i128 because the gap between two Ints may not fit
// in an Int.
pub fn Episode.depth(self) -> i128 {
  claim never panics
  claim @bottom.value + result == @peak.value

  i128(@peak.value) - @bottom.value
}

// The time from the peak to the recovery. If the episode is open, it's the time so far, up to the
// last item of the series or the period.
pub fn Episode.length(self) -> i128 {
  claim never panics
  claim @peak.time + result == @end.time

  i128(@end.time) - @peak.time
}

// The time from the peak to the bottom.
pub fn Episode.time_to_bottom(self) -> i128 {
  claim never panics
  claim @peak.time + result == @bottom.time

  i128(@bottom.time) - @peak.time
}

// The time from the bottom to the recovery, or none if the episode is open.
pub fn Episode.time_to_recover(self) -> i128? {
  claim never panics
  claim (result is none) == @is_open
    and if result is some(time) { @bottom.time + time == @end.time }

  if @is_open { none } else { i128(@end.time) - @bottom.time }
}

// Returns every episode, in order of time.
pub fn Series.episodes(self, high: High = :all_time) -> List<Episode> {
  claim never panics
  claim terminates
  claim every episode in result { is_episode(@points, high, episode) }

  // An episode never goes on after the series is back at its peak. Against the all-time high, it
  // never recovers before that either.
  claim every episode in result { stays_below_peak(@points, episode) }
  claim every episode in result {
    if high is :all_time { episode.is_open == (episode.end.value < episode.peak.value) }
  }

  // Episodes never overlap, though one's recovery may be the next one's peak.
  claim follow_one_another(result)

  // No fall is missed.
  claim every at in 0..@points.size { is_at_high(@points, high, at) or is_covered(result, at) }

  // Every episode has some depth, and none of its durations is negative.
  claim every episode in result {
    episode.depth() > 0
      and 0 <= episode.time_to_bottom() <= episode.length()
      and if episode.time_to_recover() is some(time) {
        episode.time_to_bottom() + time == episode.length()
      }
  }

  // An episode has regained its peak exactly when one of its later items is at least as high.
  claim every episode in result {
    episode.regained_peak() == any at, point in @points {
      episode.peak.index < at <= episode.end.index and point.value >= episode.peak.value
    }
  }

  at_high = @mark_highs(high)
  var episodes = List<Episode>(), done: Size = 0
  for at in 1..@points.size {
    // The items up to `done` are dealt with. That one is at the high, so a fall starts from a peak.
    invariant at - 1 <= done and (done + 1 >= @points.size or is_at_high(@points, high, done))
    invariant every episode in episodes {
      is_episode(@points, high, episode) and episode.end.index <= done
    }

    invariant every i in 0..min(done + 1, @points.size) {
      is_at_high(@points, high, i) or is_covered(episodes, i)
    }

    if at <= done { continue }
    if at_high[at] {
      done = at
    } else {
      episode = @episode_from(at - 1, at_high, proof_only(high))
      episodes.push(episode)
      done = episode.end.index
    }
  }

  episodes
}

// Follows the fall that begins after the item `peak_at`, until it recovers or the series ends.
fn Series.episode_from(self, peak_at: Size, at_high: [Bool], high: ProofOnly<High>) -> Episode {
  require peak_at + 1 < @points.size, at_high.size == @points.size
  proved require every at in 0..@points.size { at_high[at] == is_at_high(@points, high, at) }
  proved require at_high[peak_at] and not at_high[peak_at + 1]
  claim result.end.index > peak_at
  claim result.peak.index == peak_at and is_episode(@points, high, result)
  claim stays_below_peak(@points, result)

  peak = @points[peak_at]
  var bottom = @points[peak_at + 1]
  for at in peak_at + 2..@points.size {
    invariant peak_at < bottom.index < at and bottom == @points[bottom.index]
    invariant is_first_lowest(@points, peak_at, at - 1, bottom)
    invariant every i in peak_at + 1..at { not is_recovery(@points, high, peak_at, i) }

    point = @points[at]

    // A recent high sinks to meet a series that stays at its bottom, but that's no recovery.
    if at_high[at] and point.value > bottom.value {
      return Episode { peak, bottom, end: point, is_open: false }
    }

    if point.value < bottom.value { bottom = point }
  }

  Episode { peak, bottom, end: @points[@points.size - 1], is_open: true }
}

// Ranks episodes by depth. Those that tie stay in the order that they were given in.
pub fn deepest_first(episodes: [Episode]) -> List<Episode> {
  claim never panics
  claim is_permutation(result, episodes)
  claim every at in 1..result.size {
    result[at - 1].peak.value - result[at - 1].bottom.value
      >= result[at].peak.value - result[at].bottom.value
  }

  claim keeps_ties(result, episodes, (a, b) => a.depth() > b.depth())

  episodes.sorted_by(episode => -episode.depth())
}

// Ranks episodes by length, counting an open one's length so far. Those that tie stay in the order
// that they were given in.
pub fn longest_first(episodes: [Episode]) -> List<Episode> {
  claim never panics
  claim is_permutation(result, episodes)
  claim every at in 1..result.size {
    result[at - 1].end.time - result[at - 1].peak.time >= result[at].end.time - result[at].peak.time
  }

  claim keeps_ties(result, episodes, (a, b) => a.length() > b.length())

  episodes.sorted_by(episode => -episode.length())
}

// The claims above are written in terms of these definitions, which are never compiled.

// The item is back at the high, having climbed from a lower one that came after the peak.
pub spec fn is_recovery(points: [Point], high: High, peak: Size, at: Int) -> Bool {
  is_at_high(points, high, at) and any low in peak + 1..at { points[low].value < points[at].value }
}

// The episode falls from a high, has its lowest item as its bottom, and ends at its first recovery.
// If it has none, it's open, and runs to the series' last item, so this isn't for one that's cut
// short.
pub spec fn is_episode(points: [Point], high: High, episode: Episode) -> Bool {
  Episode { peak, bottom, end, is_open } = episode
  peak.index < bottom.index <= end.index < points.size
    and peak == points[peak.index]
    and bottom == points[bottom.index]
    and end == points[end.index]
    and is_at_high(points, high, peak.index)
    and not is_at_high(points, high, peak.index + 1)
    and is_first_lowest(points, peak.index, end.index, bottom)
    and (every at in peak.index + 1..end.index { not is_recovery(points, high, peak.index, at) })
    and is_open == not is_recovery(points, high, peak.index, end.index)
    and if is_open { end.index == points.size - 1 }
}

// Every item after the peak is lower than it, apart from a recovery.
pub spec fn stays_below_peak(points: [Point], episode: Episode) -> Bool {
  every at, point in points {
    if episode.peak.index < at and (at < episode.end.index or episode.is_open) {
      point.value < episode.peak.value
    }
  }
}

// From `first` to `last`, nothing is lower than `bottom`, and all that's before it is higher.
pub spec fn is_first_lowest(points: [Point], first: Int, last: Int, bottom: Point) -> Bool {
  0 <= first and last < points.size and every at in first..last + 1 {
    bottom.value <= points[at].value and if at < bottom.index { bottom.value < points[at].value }
  }
}

// The episodes are in order and don't overlap: each ends no later than the next one's peak.
pub spec fn follow_one_another(episodes: [Episode]) -> Bool {
  every later in 0..episodes.size {
    every earlier in 0..later { episodes[earlier].end.index <= episodes[later].peak.index }
  }
}

// The item is in one of the episodes, after its peak.
pub spec fn is_covered(episodes: [Episode], at: Int) -> Bool {
  any episode in episodes { episode.peak.index < at <= episode.end.index }
}
