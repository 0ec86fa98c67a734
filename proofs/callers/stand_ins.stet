// Proves `Series.of` for whatever functions a caller passes it.
//
// Stet proves a generic function for the types and functions that the package passes it. So those
// here can give any time and any value, or fail, at any item, and stand in for a caller's own.

import falls { OutOfOrder, Series }

pub data Item { time: Int?, value: Int? }
pub data Unreadable { item: Item }

// These two functions keep no state. `read_with_state` covers the three claims below, but not the
// two that are written on `Series.of` itself, which leave out functions that keep state. This call
// is what has those proved for items and failures that are records, and not just for Ints.
pub fn read_without_state(items: [Item]) -> Series {
  claim never panics
  claim succeeds == are_accepted(items, items.size)

  // The first failure is passed on as it is, unless an earlier item was out of order.
  claim every at, item in items {
    if are_accepted(items, at) and not is_readable(item) { fails Unreadable { item } }
  }

  Series.of(
    items,
    time: item => item.time else fail Unreadable { item },
    value: item => item.value else fail Unreadable { item },
  )
}

// Which of the two functions below failed, and how many calls of it came before.
pub type Unanswered = no_time(Int) | no_value(Int)

// These two functions keep state. Each call gives the next answer, as a counter or a running total
// does, so a call too many or too few would show in the series or the failure. Whatever state a
// caller keeps, its answers make some such list.
pub fn read_with_state(items: [Item]) -> Series {
  claim never panics
  claim succeeds == are_accepted(items, items.size)
  claim if succeeds {
    result.points.size == items.size and every at, point in result.points {
      items[at].time == point.time and items[at].value == point.value
    }
  }

  // The first item that's wrong decides the failure, which is that very call's, or names that item.
  claim every at, item in items {
    if are_accepted(items, at) {
      if item.time is none {
        fails Unanswered.no_time(call) and call == at
      } else if item.value is none {
        fails Unanswered.no_value(call) and call == at
      } else if at > 0 and goes_back(items[at - 1], item) {
        fails OutOfOrder { index } and index == at
      }
    }
  }

  var times_read = 0, values_read = 0
  spec var calls = 0
  Series.of(
    items,
    time: item => {
      // The two take turns, item by item, which matters if they share their state through a port.
      // Nothing is read after an item that's wrong.
      prove calls == 2 * times_read
        and item == items[times_read]
        and are_accepted(items, times_read)
      spec calls += 1

      times_read += 1
      items[times_read - 1].time else fail Unanswered.no_time(times_read - 1)
    },
    value: item => {
      // An item's value is only read once its time has been.
      prove calls == 2 * values_read + 1 and item == items[values_read] and item.time is not none
      spec calls += 1

      values_read += 1
      items[values_read - 1].value else fail Unanswered.no_value(values_read - 1)
    },
  )
}

spec fn is_readable(item: Item) -> Bool { item.time is not none and item.value is not none }

// The first `count` items can be read, and are in order.
spec fn are_accepted(items: [Item], count: Int) -> Bool {
  count <= items.size and every at in 0..count {
    is_readable(items[at]) and (at == 0 or not goes_back(items[at - 1], items[at]))
  }
}

spec fn goes_back(item: Item, next: Item) -> Bool {
  item.time is some(time) and next.time is some(next_time) and next_time < time
}
