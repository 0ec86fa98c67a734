// How `Series.of` reads a caller's items, and when it fails.
import falls { OutOfOrder, Point, Series }

data Reading { day: Int, level: Text }
data NotANumber { text: Text }

fn read_number(text: Str) -> Int { text.to_int() else fail NotANumber { text } }

fn read_levels(readings: [Reading]) -> Series {
  Series.of(readings, time: it => it.day, value: it => read_number(it.level))
}

test "a series keeps each item's position, time and value" {
  series = read_levels([Reading { day: 3, level: "70" }, Reading { day: 3, level: "-5" }])
  expect series.points
    == [Point { index: 0, time: 3, value: 70 }, Point { index: 1, time: 3, value: -5 }]
}

test "the caller's own failure is passed on" {
  expect read_levels([Reading { day: 3, level: "dry" }]) fails NotANumber { text: "dry" }
}

test "the first item that's wrong decides the failure" {
  days = ["2", "soon", "1", "late"]
  expect Series.of(days, read_number, _ => 0) fails NotANumber { text: "soon" }
  expect Series.of(["2", "1", "soon"], read_number, _ => 0) fails OutOfOrder { index: 1 }

  readings = [Reading { day: 3, level: "70" }, Reading { day: 4, level: "dry" }]
  expect read_levels(readings) fails NotANumber { text: "dry" }
}

test "an item that can't be read gives the caller's failure, even if it goes back in time too" {
  first = Reading { day: 5, level: "70" }
  expect read_levels([first, Reading { day: 3, level: "dry" }]) fails NotANumber { text: "dry" }
  expect read_levels([first, Reading { day: 3, level: "60" }]) fails OutOfOrder { index: 1 }
}

test "functions that keep state are called once for each item, in order" {
  var day = 0, balance = 0
  series = Series.of(
    [5, -2, 4],
    _ => {
      day += 1
      day
    },
    change => {
      balance += change
      balance
    },
  )
  expect series.points.map(point => (point.time, point.value)) == [(1, 5), (2, 3), (3, 7)]
}

test "a refusal says which item is out of order" {
  expect Series.of([1, 3, 3, 2, 0], time => time, _ => 0) fails problem
    and "{problem}" == "the item at index 3 is earlier than the one before it"
}

test "the first item that goes back in time is refused" (times: List<Int>) {
  for at in 1..times.size {
    if times[at] < times[at - 1] {
      expect Series.of(times, time => time, _ => 0) fails OutOfOrder { index } and index == at
      return
    }
  }

  expect Series.of(times, time => time, _ => 0).points.map(point => point.time) == times
}

// Each item's time is the running total of the steps.
fn read_steps(steps: [Str]) -> Series {
  var total = 0
  Series.of(
    steps,
    time: text => {
      total += read_number(text)
      total
    },
    value: _ => 0,
  )
}

test "the first item that's wrong decides the failure, for a caller that keeps state" {
  expect read_steps(["5", "1", "-3", "-4"]) fails OutOfOrder { index: 2 }
  expect read_steps(["5", "-1", "soon"]) fails OutOfOrder { index: 1 }
  expect read_steps(["5", "soon", "-1", "late"]) fails NotANumber { text: "soon" }
}

type Missing = no_step(Int) | no_change(Int)

// Both functions keep a running total, and count their calls.
fn read_totals(items: [(i8?, i8?)]) -> Series {
  var time = 0, value = 0, steps_read = 0, changes_read = 0
  Series.of(
    items,
    time: ((step, _)) => {
      time += step else fail Missing.no_step(steps_read)
      steps_read += 1
      time
    },
    value: ((_, change)) => {
      value += change else fail Missing.no_change(changes_read)
      changes_read += 1
      value
    },
  )
}

test "any running totals fail at their first wrong item" (
  good: List<(i8, i8)>,
  rest: List<(i8?, i8?)>,
) {
  // Most drawn items are wrong, so these come first, and let the failure be anywhere.
  start: List<(i8?, i8?)> = good.map(((step, change)) => (some(max(step, 0)), some(change)))
  items = start + rest
  for at, item in items {
    match item {
      (none, _) => expect read_totals(items) fails Missing.no_step(call) and call == at
      (_, none) => expect read_totals(items) fails Missing.no_change(call) and call == at
      (some(step), _) if at > 0 and step < 0 => {
        expect read_totals(items) fails OutOfOrder { index } and index == at
      }
      else => continue
    }

    return
  }

  expect read_totals(items).points.size == items.size
}

data Day { number: Int, hours: List<Int> }
data BadReadings { day: Int, index: Size }

const two_days: List<Day> = [
  Day { number: 1, hours: [0, 1] },
  Day { number: 2, hours: [0, 1, 2, 0] },
]

fn count_readings(day: Day) -> Int { Series.of(day.hours, hour => hour, _ => 0).points.size }

// This follows README.md's advice.
fn count_or_blame_day(day: Day) -> Int {
  count_readings(day) catch OutOfOrder { index } { fail BadReadings { day: day.number, index } }
}

test "a refusal from inside the caller's function is passed on as it is" {
  expect Series.of(two_days, day => day.number, count_readings) fails OutOfOrder { index: 3 }
}

test "a caller that gives an inner refusal its own type can tell the two apart" {
  expect Series.of(two_days, day => day.number, count_or_blame_day) fails BadReadings {
    day: 2,
    index: 3,
  }

  backward = [Day { number: 2, hours: [0, 1] }, Day { number: 1, hours: [0, 1] }]
  expect Series.of(backward, day => day.number, count_or_blame_day) fails OutOfOrder { index: 1 }
}
