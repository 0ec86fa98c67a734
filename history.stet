// Reports many periods of one series, by doing once the work that periods.stet does for each. Every
// report is proved to be the one that `Series.episodes_between` gives.

part of falls

// A series' past against one high, from which any number of periods can be reported.
pub type History {
  series: Series,
  episodes: List<Episode>,

  // Only the claims read this, to say which high the episodes go by.
  high: ProofOnly<High>,

  // For each item of an episode after its peak, the index of the episode's bottom up to that item.
  // Without these, cutting a long episode short would mean reading all of it, for every period.
  bottoms: List<Size>,
}
  claim @episodes == @series.episodes(@high)
  claim every episode in @episodes { has_bottoms(@series.points, episode, @bottoms) }

// Finds the episodes once, in linear time, and returns a History to ask for many periods. It has
// its own copy of the series.
pub fn Series.history(self, high: High = :all_time) -> History {
  claim never panics
  claim terminates
  claim result.series.points == @points and result.high == high

  episodes = @episodes(high)
  var bottoms = List.filled(@points.size, Size(0))
  for episode in episodes {
    after_peak = episode.peak.index + 1
    var bottom = after_peak
    for at in after_peak..episode.end.index + 1 {
      invariant after_peak <= bottom <= at and bottom <= episode.end.index
      invariant is_first_lowest(@points, after_peak, at - 1, @points[bottom])
      invariant every i in after_peak..at { is_bottom_at(@points, episode, i, bottoms[i]) }

      if @points[at].value < @points[bottom].value { bottom = at }
      bottoms[at] = bottom
    }
  }

  History { series: self, episodes, high: proof_only(high), bottoms }
}

// Returns the same report as `Series.episodes_between`, for the history's series and high. It takes
// O(log n + k) time for k episodes, however long they or the period are.
pub fn History.episodes_between(self, first: Int, last: Int) -> List<Episode> {
  claim never panics
  claim terminates
  claim result == @series.episodes_between(first, last, @high)

  (start, stop) = @series.items_between(first, last)
  if start >= stop { return [] }

  episodes_among(@episodes, start, stop).map(episode => @look_up_as_of(episode, stop - 1))
}

// Returns the same as `Series.as_of`, but looks the bottom up instead of searching for it.
fn History.look_up_as_of(self, episode: Episode, at: Size) -> Episode {
  require episode.peak.index < at < @series.points.size
  proved require @episodes.has(episode)
  claim result == @series.as_of(episode, at)

  if episode.end.index <= at { return episode }

  points = @series.points
  Episode { peak: episode.peak, bottom: points[@bottoms[at]], end: points[at], is_open: true }
}

// The claims above are written in terms of these definitions, which are never compiled.

// `bottoms` is right for each of the episode's items after its peak.
spec fn has_bottoms(points: [Point], episode: Episode, bottoms: [Size]) -> Bool {
  episode.end.index < bottoms.size and every at in episode.peak.index + 1..episode.end.index + 1 {
    is_bottom_at(points, episode, at, bottoms[at])
  }
}

// The item `bottom` is the first of the episode's lowest, up to the item `at`.
spec fn is_bottom_at(points: [Point], episode: Episode, at: Int, bottom: Int) -> Bool {
  episode.peak.index < bottom <= at < points.size
    and is_first_lowest(points, episode.peak.index + 1, at, points[bottom])
}
