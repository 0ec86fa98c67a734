// This file is only here for its proofs, and the package's users can't import it.

import ./falls { Episode, High, NoPercentage, OutOfOrder, Series }

pub data Item { time: Int?, value: Int? }
pub data Unreadable { item: Item }

// `Series.of` is only proved for the functions that this package passes it. These two can give any
// time and any value, or fail, at any item, so they stand in for a caller's own.
pub fn read_any_items(items: [Item]) -> Series {
  claim never panics
  claim succeeds == are_accepted(items, items.size)

  // The first failure is passed on as it is, unless an earlier item was out of order.
  claim every at, item in items {
    if are_accepted(items, at) and not is_readable(item) { fails Unreadable { item } }
  }

  Series.of(
    items,
    time: item => item.time else fail Unreadable { item },
    value: item => item.value else fail Unreadable { item },
  )
}

// Which of the two functions below failed, and how many calls of it came before.
pub type Unanswered = no_time(Int) | no_value(Int)

// These two keep state. Each call gives the next answer, as a counter or a running total does, so a
// call too many or too few would show in the series or the failure. Whatever state a caller keeps,
// its answers make some such list.
pub fn read_with_state(items: [Item]) -> Series {
  claim never panics
  claim succeeds == are_accepted(items, items.size)
  claim if succeeds {
    result.points.size == items.size and every at, point in result.points {
      items[at].time == point.time and items[at].value == point.value
    }
  }

  // The first item that's wrong decides the failure, which is that very call's, or names that item.
  claim every at, item in items {
    if are_accepted(items, at) {
      if item.time is none {
        fails Unanswered.no_time(call) and call == at
      } else if item.value is none {
        fails Unanswered.no_value(call) and call == at
      } else if at > 0 and goes_back(items[at - 1], item) {
        fails OutOfOrder { index } and index == at
      }
    }
  }

  var times_read = 0, values_read = 0
  spec var calls = 0
  Series.of(
    items,
    time: item => {
      // The two take turns, item by item, which matters if they share their state through a port.
      // Nothing is read after an item that's wrong.
      prove calls == 2 * times_read
        and item == items[times_read]
        and are_accepted(items, times_read)
      spec calls += 1

      times_read += 1
      items[times_read - 1].time else fail Unanswered.no_time(times_read - 1)
    },
    value: item => {
      // An item's value is only read once its time has been.
      prove calls == 2 * values_read + 1 and item == items[values_read] and item.time is not none
      spec calls += 1

      values_read += 1
      items[values_read - 1].value else fail Unanswered.no_value(values_read - 1)
    },
  )
}

spec fn is_readable(item: Item) -> Bool { item.time is not none and item.value is not none }

// The first `count` items can be read, and are in order.
spec fn are_accepted(items: [Item], count: Int) -> Bool {
  count <= items.size and every at in 0..count {
    is_readable(items[at]) and (at == 0 or not goes_back(items[at - 1], items[at]))
  }
}

spec fn goes_back(item: Item, next: Item) -> Bool {
  item.time is some(time) and next.time is some(next_time) and next_time < time
}

// A limit, a span and a count have no upper bound. The calls' own claims can't say so, since they
// only cover the numbers that their types let in.
pub fn pass_any_number(series: Series, number: Int) {
  claim never panics

  if number >= 0 {
    _ = series.best_rises(number)
    _ = series.best_falls(number)
    _ = series.best_rises_by_percentage(number) catch NoPercentage(_) {}
    _ = series.best_falls_by_percentage(number) catch NoPercentage(_) {}
  }

  if number >= 1 {
    _ = series.episodes(:within(number))
    _ = series.episodes(:last(number))
  }
}

// Nor has the least size to sift by.
pub fn pass_any_size(episodes: [Episode], basis_points: i128) {
  claim never panics

  if basis_points >= 0 { _ = falls.sift_by_percentage(episodes, basis_points) }
}

// Any two times make a period, in either order.
pub fn pass_any_period(series: Series, first: Int, last: Int, high: High) {
  claim never panics

  _ = series.episodes_between(first, last, high)
  _ = series.history(high).episodes_between(first, last)
}
