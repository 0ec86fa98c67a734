import falls { Episode, Point }
import ./helpers { all_lists, daily, timed }

// The positions of each episode's peak, bottom and recovery.
fn outline(episodes: [Episode]) -> List<(Int, Int, Int?)> {
  episodes.map(
    it => (Int(it.peak.index), Int(it.bottom.index), it.recovery().map(p => Int(p.index)))
  )
}

test "an episode has a depth, and takes time to fall and to recover" {
  [closed, open] = timed([(10, 50), (12, 40), (15, 20), (21, 55), (22, 51), (30, 54)]).episodes()
    else panic("there are two")
  expect closed.depth() == 30 and closed.length() == 11
  expect closed.time_to_bottom() == 5 and closed.time_to_recover() == 6
  expect not closed.is_open and closed.recovery() == Point { index: 3, time: 21, value: 55 }
  expect open.depth() == 4 and open.length() == 9
  expect open.time_to_bottom() == 1 and open.time_to_recover() is none
  expect open.is_open and open.recovery() is none
}

test "a series that never falls has no episodes" {
  expect daily([]).episodes().is_empty()
  expect daily([4]).episodes().is_empty()
  expect daily([-3, -3, 0, 7, 7]).episodes().is_empty()
}

test "the peak is the last of equal highs, and the bottom is the first of equal lows" {
  expect outline(daily([5, 5, 1, 3, 1, 5, 5]).episodes()) == [(1, 2, 5)]
}

test "a recovery may be the next peak" {
  expect outline(daily([5, 1, 5, 2]).episodes()) == [(0, 1, 2), (2, 3, none)]
}

test "the widest gaps in value and time are exact" {
  low = Int.min_value()
  high = Int.max_value()
  episode = timed([(low, high), (high, low)]).episodes()[0]
  expect episode.depth() == u64.max_value() and episode.length() == u64.max_value()
}

// A slow version, which compares each item with all of those before it.
fn plain_episodes(points: [Point]) -> List<Episode> {
  var episodes = List<Episode>()
  for at, point in points {
    is_below = points[..at].any(earlier => earlier.value > point.value)
    if edit episodes.last() is some(episode) and episode.is_open {
      if point.value < episode.bottom.value { episode.bottom = point }
      episode.end = point
      episode.is_open = is_below
    } else if is_below {
      episodes.push(Episode { peak: points[at - 1], bottom: point, end: point, is_open: true })
    }
  }

  episodes
}

test "every short series has the slow version's episodes" {
  for values in all_lists(each(0..=6), 4) {
    series = daily(values)
    expect series.episodes() == plain_episodes(series.points)
  }
}

test "any series has the slow version's episodes" (values: List<Int>) {
  series = daily(values)
  expect series.episodes() == plain_episodes(series.points)
}
