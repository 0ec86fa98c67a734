# falls
How far did a reservoir, a fund or a fitness score drop from its high, and how long did it take to return? This Stet package breaks a series into episodes of falling and climbing back, ranks them, and picks the best few separate rises or falls, by amount or by percentage.

Add it to your project with `stet add PATH/TO/THIS/FOLDER local/falls`.

```stet
import local/falls { Series }

data Price { day: Int, cents: Int }

fn main() {
  prices = [(1, 100), (2, 120), (5, 90), (6, 125), (9, 110)].map(((day, cents)) => Price { day, cents })
  series = Series.of(prices, time: price => price.day, value: price => price.cents)

  // Prints "down 30 from day 2, back after 4 days" and "down 15 from day 6, open after 3 days".
  for episode in falls.deepest_first(series.episodes()) {
    state = if episode.is_open { "open" } else { "back" }
    Console.print("down {episode.depth()} from day {episode.peak.time}, {state} after {episode.length()} days")
  }

  // Prints "up 20 from day 1 to day 2" and "up 35 from day 5 to day 6".
  for rise in series.best_rises(2) {
    Console.print("up {rise.amount()} from day {rise.start.time} to day {rise.end.time}")
  }
}
```

demo/main.stet is a longer program, with dates and decimals.

## Calls
| Call | What it does |
|-|-|
| `Series.of(items, time, value)` | Reads your items. It fails with `OutOfOrder` if a time is earlier than the one before it. It passes on your functions' failures, even [another series' `OutOfOrder`](#one-series-inside-another). |
| `series.episodes()` | Returns the episodes below the all-time high, in order. |
| `series.episodes(:within(span))` | The same, below the high of the items that are at most `span` older than each item. |
| `series.episodes(:last(count))` | The same, below the high of the `count` items before each item. |
| `series.episodes_between(first, last)` | Returns the episodes of the period from time `first` to time `last`, in order. For a recent high, add `:within(span)` or `:last(count)`. |
| `series.history()`, and then `history.episodes_between(first, last)` | Returns the same report, but quickly for many periods. For a recent high, pass it to `history`. |
| `falls.deepest_first(episodes)`, `falls.longest_first(episodes)` | Ranks episodes. Ties keep their order. For the top three, add `.first_items(3)`. |
| `series.best_rises(limit)`, `series.best_falls(limit)` | Returns at most `limit` separate moves with the greatest total, in order. For no limit, pass `Int.max_value()`. |
| `falls.deepest_first_by_percentage(episodes)` | Ranks episodes by percentage. Ties keep their order. |
| `falls.sift_by_percentage(episodes, least_basis_points)` | Keeps the episodes that are at least that deep, in their order. For 10% or more, pass 1000. |
| `series.best_rises_by_percentage(limit)`, `series.best_falls_by_percentage(limit)` | Returns at most `limit` separate moves that compound to the greatest gain or loss, in order. |

- A **Point** has a `time`, a `value`, and the `index` of your item.
- An **Episode** has the Points `peak`, `bottom` and `end`, and `is_open`. Its methods are `recovery()`, `regained_peak()`, `depth()`, `basis_points()`, `length()`, `time_to_bottom()` and `time_to_recover()`. An open episode ends at the last item of the series or the period, and its length is the time so far.
- A **Move** has the Points `start` and `end`, and the methods `amount()`, `basis_points()` and `length()`.

An episode recovers at the first item that matches the high, and is above the episode's bottom. A recent high sinks as old items drop out, so against one, a recovery may be lower than the peak. `regained_peak()` tells you whether it got all the way back. The item just before always counts as recent, so a drop across a gap in your data is still a fall.

If several choices of moves have the greatest total, you get the one with the fewest moves, then the earliest ends, and then the latest starts. With a limit of 1, the values 0, 5, 0, 5 give the rise from index 0 to 1, and 0, 5, 0, 6 give the one from 2 to 3.

## Percentages
In a growing fund, a mild recent dip can be a larger amount than an early crash. This report goes by percentage, so the crash comes first.

```stet
import local/falls { Series }

fn percent(basis_points: i128?) -> Text {
  reading = basis_points else return "no percentage"
  "{reading / 100}.{Int(reading % 100).zero_pad(2)}%"
}

fn main() {
  prices = [(2001, 100), (2002, 50), (2010, 1000), (2011, 950), (2019, 1200), (2020, 1020)]
  fund = Series.of(prices, time: ((year, _)) => year, value: ((_, cents)) => cents)

  // Prints "down 50.00% from 2001" and "down 15.00% from 2019".
  large = falls.sift_by_percentage(fund.episodes(), 1000)  // Every fall of 10% or more.
  for episode in falls.deepest_first_by_percentage(large) {
    Console.print("down {percent(episode.basis_points())} from {episode.peak.time}")
  }

  // Prints "up 1900.00% from 2002 to 2010" and "up 26.32% from 2011 to 2019".
  for rise in fund.best_rises_by_percentage(2) {
    Console.print("up {percent(rise.basis_points())} from {rise.start.time} to {rise.end.time}")
  }
}
```

An episode's percentage is its depth over its peak's value, and a move's is its amount over its start's value. A fall to zero is 100%, and a fall below zero is more. `basis_points()` gives it as an i128, at 100 to a percent, rounded to the nearest with a half going up. That's only for showing. Ranking, sifting and choosing go by the exact percentage, so a fall of 9.999% reads 1000, but sifting at 1000 drops it.

Moves compound, as money does. Multiply together each one's end value over its start value: the chosen rises make that as great as possible, and the chosen falls as small. Ties are settled as they are for amounts.

**There's no percentage from a value of zero or less.** If the peak or the start has one, `basis_points()` is none. The four calls by percentage fail with `NoPercentage { index }`, which you can catch:
- Ranking and sifting fail if any episode has no percentage. The index is that of the item at the peak of the first such episode given.
- Choosing moves fails if any value in the series is zero or less, whatever the limit. The index is that of the first such item.

## A year's report
Ask the whole series for the year's episodes. A new series of just that year's items would forget the earlier high, and here would hide that 2025 began 20% below it.

```stet
import local/falls { Series }
import time { Date }

data Price { date: Date, cents: Int }

fn date(year: Int, month: Int, day: Int) -> Date {
  Date.of(year, month, day) else panic("that's a date")
}

fn day_number(of: Date) -> Int { time.days_between(date(2024, 1, 1), of) }

fn main() {
  prices = [
    Price { date: date(2024, 6, 28), cents: 100 },
    Price { date: date(2024, 12, 31), cents: 70 },
    Price { date: date(2025, 1, 2), cents: 80 },
    Price { date: date(2025, 6, 30), cents: 110 },
    Price { date: date(2025, 12, 31), cents: 99 },
    Price { date: date(2026, 3, 31), cents: 60 },
    Price { date: date(2026, 9, 30), cents: 115 },
  ]

  fund = Series.of(prices, time: price => day_number(price.date), value: price => price.cents)

  // Prints "down 30 from 2024-06-28, back on 2025-06-30".
  // Prints "down 11 from 2025-06-30, open on 2025-12-31".
  year = fund.episodes_between(day_number(date(2025, 1, 1)), day_number(date(2025, 12, 31)))
  for episode in year {
    state = if episode.is_open { "open" } else { "back" }
    peak = prices[episode.peak.index]
    end = prices[episode.end.index]
    Console.print("down {episode.depth()} from {peak.date}, {state} on {end.date}")
  }
}
```

A period includes its first and last times, which are in the series' unit. An episode belongs to it if any of its items after the peak is in it, and the recovery counts as one.
- One that began earlier keeps its real peak, and its bottom may be before the period too.
- One that runs on past the period is cut short. It's open, it ends at the period's last item, and its bottom is its lowest item up to there. So above, the fall to 60 in 2026 isn't in the report for 2025.
- The others are just as they are in the whole series.

Any two times are allowed. A period with no item in it, or whose first time is after its last, has no episodes. You can measure, rank and sift a period's episodes like any others.

## A report for every day
`series.episodes_between` reads the whole series on each call, so thousands of calls on a long one take minutes. For many periods, make a **History** once, and ask that. The periods may come in any order, overlap or repeat.

```stet
import local/falls { Series }

fn main() {
  readings = [(0, 100), (12, 90), (24, 50), (36, 60), (48, 100), (60, 95)]
  level = Series.of(readings, time: ((hour, _)) => hour, value: ((_, cm)) => cm)

  // Prints "day 0: down 10, open" and "day 1: down 50, open".
  // Prints "day 2: down 50, back" and "day 2: down 5, open".
  history = level.history()  // Or for a recent high, level.history(:within(48)).
  for day in 0..3 {
    for episode in history.episodes_between(24 * day, 24 * day + 23) {
      state = if episode.is_open { "open" } else { "back" }
      Console.print("day {day}: down {episode.depth()}, {state}")
    }
  }
}
```

Making a History of n items takes O(n) time, a little more than one report by itself. It holds a copy of the series, its episodes and an index for each item, which is about 32 bytes an item and 80 an episode in a native program. Each report then takes O(log n + k) time for its k episodes, however long they or the period are. On 30 years of readings 15 minutes apart, making the History and all 10,957 daily reports takes about a tenth of a second in a native program.

## One series inside another
**An `OutOfOrder` may be about another list.** If your time or value function makes a series of its own, and that one is refused, the outer `Series.of` passes the failure on as it is. Its `index` is then into the inner list, and may not even exist in the outer one. Nothing in it says which list it's about.

To tell the two apart, catch the inner refusal inside your function, and fail with a type of your own. An `OutOfOrder` from the outer call is then always about the outer items.

```stet
import local/falls { OutOfOrder, Series }

data Day { number: Int, readings: List<(Int, Int)> }
data BadReadings { day: Int, index: Size }

fn count_falls(day: Day) -> Int {
  readings = Series.of(day.readings, time: ((hour, _)) => hour, value: ((_, cm)) => cm)
    catch OutOfOrder { index } { fail BadReadings { day: day.number, index } }
  readings.episodes().size
}

fn check(days: [Day]) {
  _ = Series.of(days, time: day => day.number, value: count_falls) catch e {
    match e {
      BadReadings(bad) => Console.print("reading {bad.index} of day {bad.day} is out of order")
      OutOfOrder(bad) => Console.print("day {days[bad.index].number} is out of order")
    }
  }
}

fn main() {
  first = Day { number: 1, readings: [(0, 50), (1, 40)] }

  // Prints "reading 3 of day 2 is out of order".
  check([first, Day { number: 2, readings: [(0, 40), (1, 45), (2, 30), (0, 35)] }])

  // Prints "day 0 is out of order".
  check([first, Day { number: 0, readings: [] }])
}
```

## Units
Times and values are Ints, in any unit, so that ties and totals are exact. Depths, amounts and lengths come back in those units, as i128s, since the gap between two Ints may not fit in one. `Int(episode.depth())` converts one.

| You have | Pass |
|-|-|
| A Moment | `item.at.micros()`. A span is then in the same unit, as in `:within(24h.micros())`. |
| A Date | `time.days_between(first_day, item.date)` |
| A Decimal | `item.price.units` |
| A float | `(item.score * 1000.0).round().to_int() else fail BadScore {}`, for three places. `Series.of` passes your failure on. |

Finding and sifting episodes take O(n) time. So does `series.episodes_between`, where n counts the whole series. Rankings and moves take O(n log n), whatever the limit.

On a million items, each call takes well under a second, by amount or by percentage, in a native or Wasm program from `stet build` or `stet release`. **A JavaScript script (`--js`) may take seconds.** With values near 2^62, choosing or ranking by percentage took 0.1 to 0.2 s in a native program, and 3 to 7 s as a script. `stet run` and `--dev` builds aren't optimized, so the promise isn't for them either.

## What's proved
For every series, against the all-time high or a recent one:
- Episodes are in order and never overlap, though one's recovery may be the next one's peak. Every item that's below the high is in one.
- An episode's peak is the last item at the high before a fall. Its bottom is its lowest item, and the first if there's a tie.
- An episode ends at its first recovery, and is marked open exactly when it has none. It never goes on once the series is back at its peak, but against a recent high it may recover below that.
- Depths, amounts and durations are exact, and no method of Episode or Move panics. An episode's depth is above zero, and none of its durations is negative.
- `regained_peak()` is true exactly when one of the episode's items after the peak is at least as high.
- A ranking has the same episodes that it was given, with the deepest or longest first. Ties stay in the order that they were given in, so you can rank by length and then by depth.
- Each chosen rise or fall starts before it ends, goes the right way and has no flat stretch at either end. No two overlap or share an item, and there are at most `limit`.
- No other choice of up to `limit` separate moves has a greater total. Of those with the same total, the one returned has the fewest moves, then the earliest ends, and then the latest starts.
- Finding episodes, ranking them and choosing moves always return, and never panic, however large the limit, span or count.

By percentage, for every series or list of episodes:
- `basis_points()` is the exact percentage rounded to the nearest, with a half going up. It's none exactly when the peak or the start is zero or less.
- A ranking has the same episodes that it was given, with the deepest by exact percentage first, and ties in their given order.
- A sifting has exactly the episodes whose exact percentage is at least the size given, unchanged and in their given order.
- Chosen moves keep the rules above: each starts before it ends, goes the right way and has no flat end, they're in order and share no item, and there are at most `limit`.
- No other choice of up to `limit` separate moves compounds to a greater gain, or loss. Of those that compound to exactly as much, the one returned has the fewest moves, then the earliest ends, and then the latest starts.
- Ranking and sifting are refused exactly when a peak is zero or less, and choosing exactly when any value is. `NoPercentage` names the first such peak or item.
- These calls always end, and never panic, however large the values, the limit or the size.

For a period's report, with any series, any two times and either kind of high:
- Each episode that belongs to the period is reported once, in order, and no other is. So a period with no item has none.
- An episode that doesn't run on past the period is exactly as it is in the whole series. One that does keeps its peak, is open, and ends at the period's last item.
- Every reported episode ends within the period, and has no peak or bottom after that.
- Cut short or not, an episode's bottom is its lowest item, and the first if there's a tie. Its depth is above zero. It's open exactly when none of its items is a recovery, and then it hasn't regained its peak.
- The reported episodes never overlap, and every item of the period that's below the high is in one.
- The call always returns, and never panics.

For a History, with any series and either kind of high:
- Its report for any two times is exactly the one that `series.episodes_between` gives, so all of the above holds for it. Asking doesn't change a History, so it doesn't matter what else you ask, or in what order.
- Making it and asking it always return, and never panic. How long they take is only tested.

For `Series.of`:
- The series has a point for each of your items, with its index, time and value.
- If your two functions can read every item, the items are refused exactly when one goes back in time, and `OutOfOrder` names the first that does.
- If one of them fails, you get its failure for the first item that can't be read, unless an earlier item is out of order. If both would fail on that item, you get the time's.
- All of that holds if your functions keep state, as a running total does. Each item's time is read and then its value, once each and in order, and nothing is read after the first item that's wrong.
- It always ends, and never panics.

**Where the proofs stop.**
- `Series.of` is proved with stand-ins for your two functions, in proofs/callers/stand_ins.stet. They can give any time and value, or fail, at any call, so they cover whatever state you keep. A panic or an endless loop in your own functions isn't covered.
- The stand-ins fail with types of their own. That an `OutOfOrder` from inside your function is passed on unchanged is only tested, and what's proved of a refusal's index doesn't hold for that one.
- All the proofs assume that memory doesn't run out. They rely on the claims of Stet's standard library, such as those of its sort.

**Only tested:** that `episodes`, `episodes_between` and `history` default to the all-time high, the wording of `OutOfOrder` and `NoPercentage`, what the programs on this page print, and speed. Thirty years of daily reports are tested to take under two seconds, on six shapes of series. The tests also compare episodes, totals, compounded totals and ties among moves with slow, plain versions, on every series of up to six items with four levels, and on longer random ones. They compare a period's report, alone and from a History, with the episodes found when the later items are left out, on short series and on longer random ones.

**Checked at run time:** only that a limit or a size to sift by is at least 0, and a span or a count at least 1. A smaller one panics, so check any that comes from your program's input.
