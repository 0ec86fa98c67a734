// Reports the episodes of one period.

part of falls

// Returns the episodes that have an item after their peak in the period from `first` to `last`,
// which includes both times. They're in order of time, and the high goes by the whole history. One
// that runs on past the period is as it stood at the period's last item.
pub fn Series.episodes_between(
  self,
  first: Int,
  last: Int,
  high: High = :all_time,
) -> List<Episode> {
  // The period's items are those in start..stop.
  start = @points.partition_point(point => point.time < first)
  stop = @points.partition_point(point => point.time <= last)
  if start >= stop { return [] }

  @episodes(high)
    .filter(episode => episode.peak.index + 1 < stop and episode.end.index >= start)
    .map(episode => @as_of(episode, stop - 1))
}

// The episode as it stood at the item `at`.
fn Series.as_of(self, episode: Episode, at: Size) -> Episode {
  require episode.peak.index < at < @points.size

  if episode.end.index <= at { return episode }

  // It may have fallen further since, and a bottom has to be one of its own items.
  var bottom = @points[episode.peak.index + 1]
  for point in @points[episode.peak.index + 1..=at] {
    if point.value < bottom.value { bottom = point }
  }

  Episode { peak: episode.peak, bottom, end: @points[at], is_open: true }
}
