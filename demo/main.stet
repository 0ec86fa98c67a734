// A program that uses the package. It reports on a reservoir's level over two years.
import falls { Episode, Move, Series }
import time { Date }

type Meters = Decimal(1)

data Reading { date: Date, level: Meters }

const monthly_levels: [Meters] = [
  41.0, 42.5, 44.0, 43.1, 40.2, 36.8, 33.5, 31.9, 33.0, 35.4, 37.7, 38.6,
  39.1, 38.0, 39.5, 42.3, 44.2, 43.0, 41.1, 39.4, 38.8, 40.0, 41.6, 42.1,
]

const first_day = Date.of(2025, 1, 1) else panic("that's a date")

fn sample_readings() -> List<Reading> {
  List.filled_by(monthly_levels.size, month => Reading {
    date: first_day.plus_months(month) else panic("that's a date"),
    level: monthly_levels[month],
  })
}

// Amounts come back in the unit that the values went in with.
fn meters(amount: i128) -> Meters { Meters.units(Int(amount)) }

fn outcome(episode: Episode) -> Str {
  if episode.is_open { return "still open" }
  if episode.regained_peak() { "recovered" } else { "partly recovered" }
}

fn print_episodes(title: Str, episodes: [Episode], readings: [Reading]) {
  Console.print(title)
  for episode in episodes {
    peak = readings[episode.peak.index]
    bottom = readings[episode.bottom.index]
    fall = "{meters(episode.depth())} m from {peak.date} to {bottom.date}"
    Console.print("  {fall}, {outcome(episode)} after {episode.length()} days")
  }
}

fn print_moves(title: Str, moves: [Move], readings: [Reading]) {
  Console.print(title)
  for move in moves {
    start = readings[move.start.index]
    end = readings[move.end.index]
    Console.print("  {meters(move.amount())} m from {start.date} to {end.date}")
  }
}

fn main() {
  readings = sample_readings()
  series = Series.of(
    readings,
    time: reading => time.days_between(first_day, reading.date),
    value: reading => reading.level.units,
  )

  deepest = falls.deepest_first(series.episodes())
  print_episodes("Below the all-time high, deepest first:", deepest, readings)
  longest = falls.longest_first(series.episodes(:within(183)))
  print_episodes("Below the six-month high, longest first:", longest, readings)
  print_moves("The best two rises:", series.best_rises(2), readings)
  print_moves("The worst fall:", series.best_falls(1), readings)
}
