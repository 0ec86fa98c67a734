// Reports the episodes of one period, straight from the series.
//
// history.stet gives the same reports faster, when there are many. A single report doesn't make a
// History, because copying the series and noting a bottom for every item would slow it down. This
// is also the version that a History is proved against, so the two each cut an episode short in
// their own way, and should stay apart.

part of falls

// Returns the episodes that have an item after their peak in the period from `first` to `last`,
// which includes both times. They're in order of time, and the high goes by the whole history. One
// that runs on past the period is as it stood at the period's last item.
//
// Each call reads the whole series, so for many periods, use `history`.
pub fn Series.episodes_between(
  self,
  first: Int,
  last: Int,
  high: High = :all_time,
) -> List<Episode> {
  spec belonging = @episodes(high).filter(episode => belongs(@points, episode, first, last))

  claim never panics
  claim terminates

  // Each episode that belongs is reported once, in its order, and no other is. It's the same as in
  // the whole series, unless it runs on past the period.
  claim result.size == belonging.size and every at, whole in belonging {
    if whole.end.time <= last {
      result[at] == whole
    } else {
      is_last_by(@points, last, result[at].end.index)
        and is_cut_short(@points, whole, result[at].end.index, result[at])
    }
  }

  // Nothing from after the period shows in the report.
  claim every episode in result {
    episode.peak.time <= episode.bottom.time <= episode.end.time
      and first <= episode.end.time <= last
  }

  // Cutting an episode short leaves it with its lowest item as its bottom, and open only if none of
  // its items is a recovery.
  claim every episode in result {
    episode.peak.index < episode.bottom.index <= episode.end.index
      and is_first_lowest(@points, episode.peak.index, episode.end.index, episode.bottom)
      and episode.is_open == every at in episode.peak.index + 1..episode.end.index + 1 {
        not is_recovery(@points, high, episode.peak.index, at)
      }
  }

  // Every episode has some depth, and an open one hasn't regained its peak.
  claim every episode in result {
    episode.depth() > 0 and not (episode.is_open and episode.regained_peak())
  }

  // Episodes never overlap, and no fall in the period is missed.
  claim follow_one_another(result)
  claim every at, point in @points {
    if first <= point.time <= last { is_at_high(@points, high, at) or is_covered(result, at) }
  }

  (start, stop) = @items_between(first, last)
  if start >= stop { return [] }

  episodes = @episodes(high)
  kept = episodes_among(episodes, start, stop)

  // The period's items are just those in start..stop, so these two filters keep the same episodes.
  proof filter_same(
    episodes,
    episode => belongs(@points, episode, first, last),
    episode => has_item_in(episode, start, stop),
  )
  kept.map(episode => @as_of(episode, stop - 1))
}

// Returns `(start, stop)`, where the period's items are those in start..stop.
fn Series.items_between(self, first: Int, last: Int) -> (Size, Size) {
  start = @points.partition_point(point => point.time < first)
  stop = @points.partition_point(point => point.time <= last)
  (start, stop)
}

// The episodes that have an item after their peak in start..stop. They're in order, so those are
// all together.
fn episodes_among(episodes: [Episode], start: Size, stop: Size) -> [Episode] {
  require start < stop
  proved require every episode in episodes { episode.peak.index < episode.end.index }
  proved require follow_one_another(episodes)
  claim result == episodes.filter(episode => has_item_in(episode, start, stop))

  from = episodes.partition_point(episode => episode.end.index < start)
  to = episodes.partition_point(episode => episode.peak.index + 1 < stop)
  proof filter_run(episodes, episode => has_item_in(episode, start, stop), from, to)
  episodes[from..to]
}

// The episode as it stood at the item `at`. This searches its items for the bottom.
fn Series.as_of(self, episode: Episode, at: Size) -> Episode {
  require episode.peak.index < at < @points.size
  claim if episode.end.index <= at {
    result == episode
  } else {
    is_cut_short(@points, episode, at, result)
  }

  if episode.end.index <= at { return episode }

  // It may have fallen further since, and a bottom has to be one of its own items.
  var bottom = @points[episode.peak.index + 1]
  for i in episode.peak.index + 2..at + 1 {
    if @points[i].value < bottom.value { bottom = @points[i] }
  }

  Episode { peak: episode.peak, bottom, end: @points[at], is_open: true }
}

// The claims above are written in terms of these definitions, which are never compiled.

// One of the episode's items after its peak is in the period.
pub spec fn belongs(points: [Point], episode: Episode, first: Int, last: Int) -> Bool {
  any at, point in points {
    episode.peak.index < at <= episode.end.index and first <= point.time <= last
  }
}

// One of the episode's items after its peak is in start..stop, if that isn't empty. Both are runs
// of items, so their ends show whether they meet.
spec fn has_item_in(episode: Episode, start: Int, stop: Int) -> Bool {
  episode.peak.index + 1 < stop and episode.end.index >= start
}

// The item is the last one that's no later than `time`.
pub spec fn is_last_by(points: [Point], time: Int, item: Int) -> Bool {
  every at, point in points { (point.time <= time) == (at <= item) }
}

// `cut` has the peak of `whole`, ends at the item `at`, and is open. Its bottom is the first of its
// lowest items.
pub spec fn is_cut_short(points: [Point], whole: Episode, at: Int, cut: Episode) -> Bool {
  Episode { peak, bottom, end, is_open } = cut
  peak == whole.peak
    and is_open
    and peak.index < bottom.index <= at < points.size
    and bottom == points[bottom.index]
    and end == points[at]
    and is_first_lowest(points, peak.index + 1, at, bottom)
}
