import falls { Episode, High, NoPercentage, Series }
import ./helpers { all_lists, daily, outline, peaks, random_walk, timed }

const three_dips: [Int] = [100, 80, 100, 90, 110, 105, 110]
const slow_climb: [Int] = [100, 70, 80, 90, 95, 100]
const tied_times: [(Int, Int)] = [(10, 50), (20, 40), (20, 45), (30, 48), (40, 50)]
const long_slide: [Int] = [100, 90, 80, 70, 60, 50, 70, 28, 30]

test "an episode belongs to a period by its recovery, but not by its peak" {
  series = daily(three_dips)
  expect outline(series.episodes_between(3, 4)) == ["2 3 4 recovered"]
  expect outline(series.episodes_between(2, 4)) == ["0 1 2 recovered", "2 3 4 recovered"]
  expect series.episodes_between(0, 0).is_empty()
  expect series.episodes_between(0, 6).map(it => it.peak.index) == [0, 2, 4]
}

test "an episode that began before the period keeps its peak and its bottom" {
  report = daily(slow_climb).episodes_between(3, 5)
  expect outline(report) == ["0 1 5 recovered"]
  expect report[0].depth() == 30 and report[0].basis_points() == 3000 and report[0].length() == 5
}

test "an episode that runs on past the period is cut short, and open" {
  report = daily(slow_climb).episodes_between(2, 3)
  expect outline(report) == ["0 1 3 open"]
  expect report[0].depth() == 30 and report[0].length() == 3
  expect report[0].recovery() is none and report[0].time_to_recover() is none
  expect not report[0].regained_peak()
}

test "an episode that's cut short has its lowest item so far as its bottom" {
  report = daily([100, 90, 50, 100]).episodes_between(0, 1)
  expect outline(report) == ["0 1 1 open"]
  expect report[0].depth() == 10 and report[0].time_to_bottom() == 1

  // It's the first of equal lows, even if that's before the period.
  expect outline(daily([100, 90, 80, 80, 85, 50]).episodes_between(3, 4)) == ["0 2 4 open"]
}

test "a period may begin in one episode, and end in another that later falls further" {
  report = daily([100, 70, 80, 110, 99, 60, 115]).episodes_between(2, 4)
  expect outline(report) == ["0 1 3 recovered", "3 4 4 open"]
  expect report.map(it => it.depth()) == [30, 11]
}

test "a period takes in every item at its first and last times" {
  report = timed(tied_times).episodes_between(each(15, 20), each(20, 25))
  expect outline(report) == ["0 1 2 open"] and report[0].length() == 10
}

test "a period with no item has no episodes, even in the middle of one" {
  (first, last) = each((21, 29), (41, 50), (30, 20), (0, 9), (Int.max_value(), Int.min_value()))
  expect timed(tied_times).episodes_between(first, last).is_empty()
}

test "a period's episodes go by either kind of high, and can be ranked and sifted" {
  recent = daily(long_slide).episodes_between(6, 7, :last(2))
  expect outline(recent) == ["0 5 6 recovered", "6 7 7 open"]
  expect recent.map(it => it.basis_points()) == [5000, 6000]
  expect outline(falls.sift_by_percentage(recent, 5500)) == ["6 7 7 open"]
  expect falls.deepest_first_by_percentage(recent) == recent.reversed()

  all_time = daily(long_slide).episodes_between(6, 7)
  expect outline(all_time) == ["0 7 7 open"] and all_time[0].basis_points() == 7200
}

test "the widest period has the whole series' episodes" {
  widest = timed([(Int.min_value(), 9), (Int.min_value(), 1), (Int.max_value(), 9)])
  series = each(daily(three_dips), daily(slow_climb), timed(tied_times), daily(long_slide), widest)
  high: High = each(High.all_time, :within(2), :last(2))
  expect series.episodes_between(Int.min_value(), Int.max_value(), high) == series.episodes(high)
}

test "a period's default high reaches further than any span" {
  series = timed([(Int.min_value(), 9), (-2, 1), (-1, 2), (0, 3)])
  expect outline(series.episodes_between(0, 0)) == ["0 1 3 open"]
  expect outline(series.history().episodes_between(0, 0)) == ["0 1 3 open"]
}

test "an empty series has no episodes in any period" (first: Int, last: Int, high: High) {
  expect daily([]).episodes_between(first, last, high).is_empty()
}

test "a history reports periods that overlap, repeat or come in any order" {
  periods = [(0, 3), (0, 1), (4, 4), (3, 2), (0, 1)]
  history = daily([100, 90, 50, 50, 100]).history()
  reports = periods.map(((first, last)) => history.episodes_between(first, last))
  expect reports.map(outline)
    == [["0 2 3 open"], ["0 1 1 open"], ["0 2 4 recovered"], [], ["0 1 1 open"]]
  expect reports[1][0].depth() == 10 and reports[4] == reports[1]

  empty = daily([]).history()
  expect periods.all(((first, last)) => empty.episodes_between(first, last).is_empty())
}

// The period's report, which has to be the same alone and from a History.
fn report_of(series: Series, first: Int, last: Int, high: High = :all_time) -> List<Episode> {
  alone = series.episodes_between(first, last, high)
  expect series.history(high).episodes_between(first, last) == alone
  alone
}

test "a recovery across a gap belongs to the period after the gap" {
  series = timed([(0, 100), (1, 10), (40, 11)])
  episodes = series.episodes(:within(39))
  expect outline(episodes) == ["0 1 2 recovered"] and not episodes[0].regained_peak()
  expect outline(series.episodes(:within(40))) == ["0 1 2 open"]
  expect report_of(series, 40, 40, :within(39)) == episodes
  expect report_of(series, 2, 39, :within(39)).is_empty()
}

test "an episode that's cut short is sifted by its depth so far" {
  series = daily([100, 95, 50, 100])
  shallow = report_of(series, 0, 1)
  expect outline(shallow) == ["0 1 1 open"] and shallow[0].basis_points() == 500
  expect falls.sift_by_percentage(shallow, 1000).is_empty()

  deep = report_of(series, 0, 2)
  expect outline(deep) == ["0 2 2 open"] and deep[0].basis_points() == 5000
  expect falls.sift_by_percentage(deep, 1000) == deep
}

test "an episode that's cut short is ranked by its length so far" {
  series = daily([10, 9, 9, 10, 8, 8, 8, 8, 10])
  ranked = [5, 6, 7].map(last => falls.longest_first(report_of(series, 0, last)))
  expect ranked.map(peaks) == [[0, 3], [0, 3], [3, 0]]
  expect ranked.map(episodes => episodes.map(it => it.length())) == [[3, 2], [3, 3], [4, 3]]
}

test "a period's ranking by percentage is only refused for one of its own episodes" {
  series = daily([0, -5, 10, 8, 10])
  ranked = falls.deepest_first_by_percentage(report_of(series, 3, 4))
  expect ranked.map(it => it.basis_points()) == [2000]
  expect falls.deepest_first_by_percentage(report_of(series, 2, 4)) fails NoPercentage { index: 0 }
}

test "items that all have the same time still make episodes" {
  series = timed([(7, 5), (7, 3), (7, 5), (7, 2)])
  high: High = each(High.all_time, :within(1))
  episodes = series.episodes(high)
  expect outline(episodes) == ["0 1 2 recovered", "2 3 3 open"]
  expect episodes.map(it => it.length()) == [0, 0]
  expect report_of(series, 7, 7, high) == episodes
}

test "two histories of one series each keep to their own high" {
  series = daily([100, 40, 50, 60, 55, 70])
  all_time = series.history()
  recent = series.history(:last(2))
  for _ in 0..3 {
    expect outline(all_time.episodes_between(4, 4)) == ["0 1 4 open"]
    expect outline(recent.episodes_between(4, 4)) == ["3 4 4 open"]
  }

  expect outline(series.episodes_between(4, 4)) == ["0 1 4 open"]
  expect outline(series.episodes_between(4, 4, :last(2))) == ["3 4 4 open"]
}

// A slow version, which cuts nothing short. It finds the episodes as they'd have been found at the
// period's end, before the later items were known.
fn plain_report(series: Series, first: Int, last: Int, high: High) -> List<Episode> {
  known = timed(series.points.filter(it => it.time <= last).map(it => (it.time, it.value)))
  known.episodes(high).filter(
    episode => known.points[episode.peak.index + 1..=episode.end.index].any(it => it.time >= first)
  )
}

// Each period has to have the slow version's episodes, both alone and from one History, which is
// asked for them in this order.
fn expect_plain_reports(series: Series, high: High, periods: [(Int, Int)]) {
  history = series.history(high)
  for (first, last) in periods {
    expected = plain_report(series, first, last, high)
    expect series.episodes_between(first, last, high) == expected
    expect history.episodes_between(first, last) == expected
  }
}

test "every period of every short series has the slow version's episodes" {
  times = [0, 1, 1, 3, 4, 4]  // These have ties, and a gap.
  var periods = List<(Int, Int)>()
  for first in -1..=5 {
    for last in -1..=5 { periods.push((first, last)) }
  }

  high: High = each(High.all_time, :within(2), :last(1), :last(2))
  for values in all_lists(each(0..=6), 3) {
    series = timed(List.filled_by(values.size, at => (times[at], values[at])))
    expect_plain_reports(series, high, periods)
  }
}

test "any periods have the slow version's episodes" (
  items: List<(Int, Int)>,
  periods: List<(Int, Int)>,
  high: High,
) {
  expect_plain_reports(timed(items.sorted_by(item => item.0)), high, periods)
}

test "a long series' periods have the slow version's episodes, in a row or overlapping" {
  var periods = List<(Int, Int)>()
  for last in reverse 0..320 { periods.push((last - last % 50, last)) }
  for first in 0..320 by 20 { periods.push((first, first + 19)) }

  series = random_walk(seed: each(0..10), size: 200)
  expect_plain_reports(series, each(High.all_time, :within(12), :last(12)), periods)
}
