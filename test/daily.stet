// Reports each day of 30 years of readings, 15 minutes apart. All the days together have to take no
// more than two seconds.
import falls { Episode, High, Series }
import random
import /tests/helpers { outline, series_of }

const per_day = 96
const day_count = 10_957
const size = per_day * day_count
const time_limit = 2s

fn last_item(day: Int) -> Int { day * per_day + per_day - 1 }

// Asks for the days in the order given, and returns each day's report at that day's number.
fn daily_reports(series: Series, high: High, days: [Int]) -> List<List<Episode>> {
  start = Clock.monotonic()
  history = series.history(high)
  var reports = List.filled(day_count, List<Episode>())
  for day in days {
    reports[day] = history.episodes_between(day * per_day, last_item(day))
    if Clock.monotonic() - start > time_limit { panic("the reports took too long") }
  }

  reports
}

fn every_day() -> List<Int> { List.filled_by(day_count, day => Int(day)) }

fn check_one_long_fall() {
  series = series_of(size, at => 2_000_000 - at)
  for high in [High.all_time, :last(2), :within(96)] {
    for days in [every_day(), every_day().reversed()] {
      for day, report in daily_reports(series, high, days) {
        if outline(report) != ["0 {last_item(day)} {last_item(day)} open"] {
          panic("a day of the long fall is wrong")
        }
      }
    }
  }
}

fn check_sawtooth() {
  reports = daily_reports(series_of(size, at => 100 - at % 2 * 10), :all_time, every_day())
  for day, report in reports {
    first_recovery = if day == 0 { 2 } else { day * per_day }
    is_right = report.size == (if day == 0 { 48 } else { 49 })
      and report[0].recovery()?.index == first_recovery
      and report.find_where(episode => episode.is_open) == report.size - 1
    if not is_right { panic("a day of the sawtooth is wrong") }
  }

  if reports.sum(report => Int(report.size)) != 536_892 { panic("the sawtooth's total is wrong") }
}

fn check_early_bottom() {
  series = series_of(size, at => match at {
    0 => 100
    1 => 10
    else => 50
  })

  for day, report in daily_reports(series, :all_time, every_day()) {
    if outline(report) != ["0 1 {last_item(day)} open"] or report[0].depth() != 90 {
      panic("a day after the early bottom is wrong")
    }
  }

  recent = daily_reports(series, :last(2), every_day())
  if outline(recent[0]) != ["0 1 3 recovered"] or recent[1..].any(report => not report.is_empty()) {
    panic("the early bottom is wrong against a recent high")
  }
}

// Each step is up to 4 either way, plus the drift. With a drift, there are many short episodes or
// one long one. The days come in any order, and some of them twice.
fn check_wandering(drift: Int) {
  var rng = random.new(1), level = 0
  series = series_of(size, _ => {
    level += rng.below(9) - 4 + drift
    level
  })

  var days = every_day() + every_day().first_items(1000)
  rng.shuffle(edit days)
  for high in [High.all_time, :last(2), :within(30 * per_day)] {
    reports = daily_reports(series, high, days)
    for day in days.first_items(3) {
      if reports[day] != series.episodes_between(day * per_day, last_item(day), high) {
        panic("a day's report is different alone")
      }
    }
  }
}

// A report mustn't cost more for a longer period either. Each of these runs from the first item.
fn check_long_periods() {
  series = series_of(size, at => -at)
  start = Clock.monotonic()
  history = series.history()
  for day in every_day() {
    report = history.episodes_between(0, last_item(day))
    if outline(report) != ["0 {last_item(day)} {last_item(day)} open"] {
      panic("a long period's report is wrong")
    }

    if Clock.monotonic() - start > time_limit { panic("the long periods took too long") }
  }
}

fn main() {
  check_one_long_fall()
  check_sawtooth()
  check_early_bottom()
  check_long_periods()
  for drift in [-1, 0, 1] { check_wandering(drift) }
}
