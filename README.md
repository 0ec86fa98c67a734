# falls
How far did a reservoir, a fund or a fitness score drop from its high, and how long did it take to return? This Stet package breaks a series into **episodes** of falling below the high and climbing back, and ranks them. It also picks the best few separate rises or falls, which it calls **moves**. It can do both by amount or by percentage.

## Getting started
Add the package to your project with `stet add PATH/TO/THIS/FOLDER local/falls`. Then put this in src/main.stet, and run it with `stet run src/main.stet`.

```stet
import local/falls { Series }

data Price { day: Int, cents: Int }

fn main() {
  prices = [(1, 100), (2, 120), (5, 90), (6, 125), (9, 110)].map(((day, cents)) => Price { day, cents })
  series = Series.of(prices, time: price => price.day, value: price => price.cents)

  // Prints "down 30 from day 2, back after 4 days" and "down 15 from day 6, open after 3 days".
  for episode in falls.deepest_first(series.episodes()) {
    state = if episode.is_open { "open" } else { "back" }
    Console.print("down {episode.depth()} from day {episode.peak.time}, {state} after {episode.length()} days")
  }

  // Prints "up 20 from day 1 to day 2" and "up 35 from day 5 to day 6".
  for rise in series.best_rises(2) {
    Console.print("up {rise.amount()} from day {rise.start.time} to day {rise.end.time}")
  }
}
```

demo/main.stet is a longer program, with dates and decimals.

### Units
Times and values are Ints, in any unit, so that ties and totals are exact. Depths, amounts and lengths come back in those units, as i128s, since the gap between two Ints may not fit in one. `Int(episode.depth())` converts one.

| You have | Pass |
|-|-|
| A Moment | `item.at.micros()`. A span is then in the same unit, as in `:within(24h.micros())`. |
| A Date | `time.days_between(first_day, item.date)` |
| A Decimal | `item.price.units` |
| A float | `(item.score * 1000.0).round().to_int() else fail BadScore {}`, for three places. `Series.of` passes your failure on. |

## The calls
| Call | What it does |
|-|-|
| `Series.of(items, time, value)` | Reads your items, which have to be in order of time. It may fail with `OutOfOrder`, or with your own functions' failures. |
| `series.episodes()` | Returns the episodes of the whole series. |
| `series.episodes_between(first, last)` | Returns the report for one period, which is a list of its episodes. |
| `series.history()`, and then `history.episodes_between(first, last)` | Returns reports quickly, when you need many. |
| `falls.deepest_first(episodes)`, `falls.longest_first(episodes)`, `falls.deepest_first_by_percentage(episodes)` | Ranks episodes. For the top three, add `.first_items(3)`. |
| `falls.sift_by_percentage(episodes, least_basis_points)` | Drops the shallow episodes. To keep falls of 10% or more, pass 1000. |
| `series.best_rises(limit)`, `series.best_falls(limit)` | Chooses up to `limit` moves by their total amount. For no limit, pass `Int.max_value()`. |
| `series.best_rises_by_percentage(limit)`, `series.best_falls_by_percentage(limit)` | Chooses them by what they compound to. |

- A **Point** has a `time`, a `value`, and the `index` of your item.
- An **Episode** has the Points `peak`, `bottom` and `end`, and `is_open`. Its methods are `recovery()`, `regained_peak()`, `depth()`, `basis_points()`, `length()`, `time_to_bottom()` and `time_to_recover()`. An open episode ends at the last item of the series or the period, and its length is the time so far.
- A **Move** has the Points `start` and `end`, and the methods `amount()`, `basis_points()` and `length()`.

### The high
Episodes go by the all-time high, unless you pass a recent one as the last argument of `series.episodes`, `series.episodes_between` or `series.history`. `:within(span)` is the high of the items that are at most `span` older than each item, and `:last(count)` is that of the `count` items before it. The item just before always counts as recent, so a drop across a gap in your data is still a fall.

A recovery is an item that matches the high, and is above the episode's bottom. A recent high sinks as old items drop out, so against one, a recovery may be far below the peak. `regained_peak()` tells you whether it got all the way back.

### Percentages
In a growing fund, a mild recent dip can be a larger amount than an early crash. This program goes by percentage, so the crash comes first.

```stet
import local/falls { Series }

fn percent(basis_points: i128?) -> Text {
  reading = basis_points else return "no percentage"
  "{reading / 100}.{Int(reading % 100).zero_pad(2)}%"
}

fn main() {
  prices = [(2001, 100), (2002, 50), (2010, 1000), (2011, 950), (2019, 1200), (2020, 1020)]
  fund = Series.of(prices, time: ((year, _)) => year, value: ((_, cents)) => cents)

  // Prints "down 50.00% from 2001" and "down 15.00% from 2019".
  large = falls.sift_by_percentage(fund.episodes(), 1000)  // Every fall of 10% or more.
  for episode in falls.deepest_first_by_percentage(large) {
    Console.print("down {percent(episode.basis_points())} from {episode.peak.time}")
  }

  // Prints "up 1900.00% from 2002 to 2010" and "up 26.32% from 2011 to 2019".
  for rise in fund.best_rises_by_percentage(2) {
    Console.print("up {percent(rise.basis_points())} from {rise.start.time} to {rise.end.time}")
  }
}
```

An episode's percentage is its depth over its peak's value, and a move's is its amount over its start's value. A fall to zero is 100%, and a fall below zero is more. `basis_points()` gives it at 100 to a percent. There's no percentage from a value of zero or less, so the four calls by percentage may fail with `NoPercentage { index }`, which you can catch.

Moves compound as money does, to the product of each one's end value over its start value.

### Periods
To report on a day or a year, ask the whole series for that period. A new series of just the period's items would forget the earlier high, and here would hide that day 1 was 50 below it.

```stet
import local/falls { Episode, Series }

fn print_report(day: Int, report: [Episode]) {
  for episode in report {
    state = if episode.is_open { "open" } else { "back" }
    Console.print("day {day}: down {episode.depth()}, {state}")
  }
}

fn main() {
  readings = [(0, 100), (12, 90), (24, 50), (36, 60), (48, 100), (60, 95)]
  level = Series.of(readings, time: ((hour, _)) => hour, value: ((_, cm)) => cm)

  // Prints "day 1: down 50, open".
  print_report(1, level.episodes_between(24, 47))

  // Prints "day 0: down 10, open" and "day 1: down 50, open".
  // Prints "day 2: down 50, back" and "day 2: down 5, open".
  history = level.history()  // For many periods, make this once.
  for day in 0..3 { print_report(day, history.episodes_between(24 * day, 24 * day + 23)) }
}
```

A period is any two times in the series' unit, and includes them both. An episode belongs to it if any of its items after the peak is in it, and the recovery counts as one. So its peak, and even its bottom, may be before the period. A period with no item in it, or whose first time is after its last, has no episodes. You can measure, rank and sift a period's episodes like any others.

## Speed
For n items, finding episodes, sifting them and making a History take O(n) time. Rankings and moves take O(n log n), whatever the limit. On a million items, each call takes well under a second in a native or Wasm program from `stet build` or `stet release`. `stet run` and `--dev` builds aren't optimized, so that promise isn't for them.

`series.episodes_between` reads the whole series on each call, so thousands of calls on a long one take minutes. A History gives each report in O(log n + k) time for its k episodes, however long they or the period are. In a native program, making one and reporting each day of 30 years of readings 15 minutes apart takes about a tenth of a second. It holds its own copy of the series, and takes about 32 bytes an item and 80 an episode.

## Three warnings
**A JavaScript script (`--js`) may take seconds.** On a million items with values near 2^62, choosing or ranking by percentage took 0.1 to 0.2 s in a native program, and 3 to 7 s as a script.

**A number that's too small panics.** A limit or a size to sift by has to be at least 0, and a span or a count at least 1. That's checked at run time, and isn't a failure that you can catch, so check any that comes from your program's input.

**An `OutOfOrder` may be about another list.** If your time or value function makes a series of its own, and that one is refused, the outer `Series.of` passes the failure on as it is. Its `index` is then into the inner list, and may not even exist in the outer one. To tell the two apart, catch the inner refusal inside your function, and fail with a type of your own, as this program does.

```stet
import local/falls { OutOfOrder, Series }

data Day { number: Int, readings: List<(Int, Int)> }
data BadReadings { day: Int, index: Size }

fn count_falls(day: Day) -> Int {
  readings = Series.of(day.readings, time: ((hour, _)) => hour, value: ((_, cm)) => cm)
    catch OutOfOrder { index } { fail BadReadings { day: day.number, index } }
  readings.episodes().size
}

fn check(days: [Day]) {
  _ = Series.of(days, time: day => day.number, value: count_falls) catch e {
    match e {
      BadReadings(bad) => Console.print("reading {bad.index} of day {bad.day} is out of order")
      OutOfOrder(bad) => Console.print("day {days[bad.index].number} is out of order")
    }
  }
}

fn main() {
  first = Day { number: 1, readings: [(0, 50), (1, 40)] }

  // Prints "reading 3 of day 2 is out of order".
  check([first, Day { number: 2, readings: [(0, 40), (1, 45), (2, 30), (0, 35)] }])

  // Prints "day 0 is out of order".
  check([first, Day { number: 0, readings: [] }])
}
```

## What's proved
These rules hold for every input, and against either kind of high.

**Reading your items**
- A series has a point for each of your items, with its index, time and value.
- `Series.of` reads each item's time and then its value, once each and in order, even if your functions keep state. It fails exactly when an item can't be read or goes back in time, and stops at the first such item. If one of your functions failed on it, you get that failure. Otherwise `OutOfOrder` names the item.

**Episodes, of the whole series or of a period**
- Episodes are in order and never overlap, though one's recovery may be the next one's peak. Every item of the series or the period that's below the high is in one.
- An episode's peak is the last item at the high before a fall. Its bottom is its lowest item, and the first if there's a tie.
- An episode ends at its first recovery, and is marked open exactly when it has none. It never goes on once the series is back at its peak.
- `regained_peak()` is true exactly when one of the episode's items after the peak is at least as high.
- An episode's depth is above zero, and none of its durations is negative.

**Periods**
- A report has each episode that belongs to the period once, and no other.
- An episode that ends within the period is exactly as it is in the whole series. One that runs on past the period is cut short: it keeps its peak, is open, and ends at the period's last item. So nothing from after the period shows, not even a lower bottom.
- A History gives exactly the report that the series does, whatever else you ask it, and in whatever order.

**Ranking and sifting**
- A ranking has the same episodes that it was given, with the deepest or longest first. Ties stay in their given order, so you can rank by length and then by depth.
- A sifting has exactly the episodes that are at least as deep as you asked, unchanged and in their given order.

**Moves, by amount or by percentage**
- Each move starts before it ends, goes the right way and has no flat stretch at either end. The moves are in order, no two overlap or share an item, and there are at most `limit`.
- No other choice of up to `limit` separate moves has a greater total, or by percentage compounds to a greater gain or loss.
- Of the choices that tie, you get the one with the fewest moves, then the earliest ends, and then the latest starts. With a limit of 1, the values 0, 5, 0, 5 give the rise from index 0 to 1, and 0, 5, 0, 6 give the one from 2 to 3.

**Numbers**
- Depths, amounts and durations are exact.
- `basis_points()` is the exact percentage rounded to the nearest, with a half going up. It's none exactly when the peak or the start is zero or less.
- Ranking, sifting and choosing go by the exact percentage. So a fall of 9.999% reads 1000, but sifting at 1000 drops it.
- Ranking or sifting by percentage is refused exactly when an episode's peak is zero or less, and `NoPercentage` names the item at the peak of the first such episode given. Choosing by percentage is refused exactly when any value is zero or less, whatever the limit, and it names the first such item.
- Every call ends, and none panics unless you pass a number that's too small. No value, limit, size, span or count is too large.

The proofs assume that memory doesn't run out, and rely on the claims of Stet's standard library, such as those of its sort. `Series.of` is proved with stand-ins for your two functions, which can give any time and value, or fail, at any call. That doesn't cover a panic or an endless loop in your own functions, or an inner `OutOfOrder`.

## What's only tested
- The high is the all-time one if you pass none.
- An inner `OutOfOrder` is passed on unchanged.
- `OutOfOrder` and `NoPercentage` print the right words.
- The programs on this page print what their comments say.
- Speed is only tested, and only in a native program. Every call is run on a million items, and thirty years of daily reports have to take under two seconds, on six shapes of series.

The tests also compare episodes, reports and chosen moves with slow, plain versions, on every series of up to six items with three or four levels, and on longer random ones. `stet prove` checks the proofs, and `stet test --scripts` runs the tests.
