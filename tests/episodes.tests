import falls { Episode, High, Point }
import ./helpers { all_lists, daily, outline, random_walk, timed }

test "an episode has a depth, and takes time to fall and to recover" {
  [closed, open] = timed([(10, 50), (12, 40), (15, 20), (21, 55), (22, 51), (30, 54)]).episodes()
    else panic("there are two")
  expect closed.depth() == 30 and closed.length() == 11
  expect closed.time_to_bottom() == 5 and closed.time_to_recover() == 6
  expect not closed.is_open and closed.recovery() == Point { index: 3, time: 21, value: 55 }
  expect open.depth() == 4 and open.length() == 9
  expect open.time_to_bottom() == 1 and open.time_to_recover() is none
  expect open.is_open and open.recovery() is none
}

test "a series that never falls has no episodes" {
  expect daily([]).episodes().is_empty()
  expect daily([4]).episodes().is_empty()
  expect daily([-3, -3, 0, 7, 7]).episodes().is_empty()
}

test "the peak is the last of equal highs, and the bottom is the first of equal lows" {
  expect outline(daily([5, 5, 1, 3, 1, 5, 5]).episodes()) == ["1 2 5 recovered"]
}

test "a recovery may be the next peak" {
  expect outline(daily([5, 1, 5, 2]).episodes()) == ["0 1 2 recovered", "2 3 3 open"]
}

test "a series that comes back to exactly its peak has regained it" {
  expect daily([5, 1, 5]).episodes()[0].regained_peak()
  expect daily([5, 1, 6]).episodes()[0].regained_peak()
  expect not daily([5, 1, 4]).episodes()[0].regained_peak()
}

test "the widest gaps in value and time are exact" {
  low = Int.min_value()
  high = Int.max_value()
  episode = timed([(low, high), (high, low)]).episodes()[0]
  expect episode.depth() == u64.max_value() and episode.length() == u64.max_value()
  expect episode.time_to_bottom() == u64.max_value()
  expect timed([(low, 1), (low, 0), (high, 1)]).episodes()[0].time_to_recover() == episode.length()
}

test "an episode recovers below its peak once the peak is no longer recent" {
  series = daily([100, 40, 50, 60, 55, 70])
  expect outline(series.episodes()) == ["0 1 5 open"]
  expect outline(series.episodes(:within(2))) == ["0 1 3 recovered", "3 4 5 recovered"]
  expect series.episodes(:within(2)).map(it => it.regained_peak()) == [false, true]
}

test "a high that's exactly as old as the limit still counts" {
  series = timed([(0, 9), (10, 1), (20, 5)])
  expect series.episodes(:within(20))[0].is_open and not series.episodes(:within(19))[0].is_open
  expect series.episodes(:last(2))[0].is_open and not series.episodes(:last(1))[0].is_open
}

test "a drop across a long gap is still a fall" {
  expect outline(timed([(0, 9), (500, 4), (1000, 2)]).episodes(:within(7))) == ["0 2 2 open"]
}

test "a series that stays at its bottom never recovers" {
  expect outline(daily([9, 0, 0, 0, 0, 0]).episodes(:within(2))) == ["0 1 5 open"]
}

test "a series that levels off above its bottom recovers once the high has sunk to it" {
  expect outline(daily([100, 10, 90, 20, 20, 20]).episodes(:last(2))) == ["0 1 5 recovered"]
}

test "a long fall is measured from its peak, even once that's no longer recent" {
  expect daily([100, 90, 80, 70, 60, 50]).episodes(:last(2)).map(it => it.depth()) == [50]
}

test "a span of time may be as long as any Int" {
  series = timed([(Int.min_value(), 9), (-2, 1), (-1, 2), (0, 3)])
  expect outline(series.episodes(:within(Int.max_value()))) == ["0 1 3 recovered"]
  expect outline(series.episodes()) == ["0 1 3 open"]  // The default reaches further still.
}

test "episodes rank by depth or by time, and the earlier one wins a tie" {
  // The depths are 2, 5, 2 and 7, and the lengths are 10, 3, 20 and 10.
  episodes = timed([(0, 9), (1, 7), (10, 9), (11, 4), (12, 5), (13, 9), (14, 7), (33, 9), (43, 2)])
    .episodes()
  expect falls.deepest_first(episodes).map(it => it.peak.time) == [33, 10, 0, 13]
  expect falls.longest_first(episodes).map(it => it.peak.time) == [13, 0, 33, 10]
  expect falls.deepest_first([]).is_empty() and falls.longest_first([]).is_empty()
}

test "ties keep the order that they were given in, so one ranking can break another's ties" {
  // The depths are 2, 2, 5 and 5, and the lengths are 2, 3, 2 and 3.
  episodes = daily([9, 7, 9, 7, 7, 9, 4, 9, 4, 4, 9]).episodes()
  expect falls.deepest_first(falls.longest_first(episodes)).map(it => it.peak.time) == [7, 5, 2, 0]
  expect falls.longest_first(falls.deepest_first(episodes)).map(it => it.peak.time) == [7, 2, 5, 0]
}

// A slow version, which compares each item with all of those before it.
fn plain_episodes(points: [Point], high: High) -> List<Episode> {
  var episodes = List<Episode>()
  for at, point in points {
    before = points[..at]
    recent = match high {
      :all_time => copy before
      :within(span) => before.filter(earlier => i128(earlier.time) + span >= point.time)
      :last(count) => copy before.last_items(count)
    }

    is_below = (recent + before.last_items(1)).any(earlier => earlier.value > point.value)
    if edit episodes.last() is some(episode) and episode.is_open {
      if point.value < episode.bottom.value { episode.bottom = point }
      episode.end = point
      episode.is_open = is_below or point.value == episode.bottom.value
    } else if is_below {
      episodes.push(Episode { peak: points[at - 1], bottom: point, end: point, is_open: true })
    }
  }

  episodes
}

test "every short series has the slow version's episodes" {
  high: High = each(High.all_time, :within(1), :within(3), :last(1), :last(2))
  for values in all_lists(each(0..=6), 4) {
    series = daily(values)
    expect series.episodes(high) == plain_episodes(series.points, high)
  }
}

test "any series has the slow version's episodes" (items: List<(Int, Int)>, high: High) {
  series = timed(items.sorted_by(item => item.0))
  expect series.episodes(high) == plain_episodes(series.points, high)
}

test "long series with gaps and ties have the slow version's episodes" {
  series = random_walk(seed: each(0..10), size: 200)
  high: High = each(High.all_time, :within(1), :within(12), :last(12))
  expect series.episodes(high) == plain_episodes(series.points, high)
}
