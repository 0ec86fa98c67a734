// Finds the episodes in which a series fell below an earlier best and climbed back, and picks its
// best few separate moves up or down. This file reads a caller's items, and its parts do the rest.

pub module

// `must not panic` would also bind the functions that callers pass to `Series.of`.
must only panic explicitly
must terminate

part highs
part episodes
part periods
part history
part moves
part percentages
part compounding
part proofs/falls/periods
part proofs/falls/moves
part proofs/falls/ties
part proofs/falls/products

// One of the caller's items. `index` is its position in the list that was given to `Series.of`.
pub data Point { index: Size, time: Int, value: Int }

// Items in order of time. Two may have the same time.
pub type Series { pub readonly points: List<Point> }
  claim every at, point in @points { point.index == at }
  claim every later in 0..@points.size {
    every earlier in 0..later { @points[earlier].time <= @points[later].time }
  }

// The item at `index` has an earlier time than the one before it. If one series is made inside
// another's `Series.of`, it may be an item of either list.
pub data OutOfOrder { index: Size }

OutOfOrder is Shown {
  fn text(self) -> Text {
    "the item at index {@index} is earlier than the one before it"
  }
}

// Reads each item's time and then its value, once each, and stops at the first item that's wrong.
// They may be in any unit, such as days and cents. If either function fails, this call passes its
// failure on.
//
// That includes an `OutOfOrder` from a series that the function makes itself, whose index isn't
// into `items`. To tell the two apart, catch that one in the function, and fail with a type of your
// own.
pub fn Series.of<T, E>(
  items: [T],
  time: fn(T) -> Int fails E,
  value: fn(T) -> Int fails E,
) -> Series fails OutOfOrder | E {
  // There's a point for each item, with that item's time and value.
  claim if succeeds {
    result.points.size == items.size and every at, point in result.points {
      point.time == time(items[at]) and point.value == value(items[at])
    }
  }

  // The items are only refused if one goes back in time, and the first such is named. This supposes
  // that neither function fails with an `OutOfOrder` of its own.
  claim if fails OutOfOrder { index } {
    0 < index < items.size
      and time(items[index]) < time(items[index - 1])
      and every at in 1..index { time(items[at - 1]) <= time(items[at]) }
  }

  var points = List<Point>()
  for index, item in items {
    point = Point { index, time: time(item), value: value(item) }
    if points.last() is some(last) and point.time < last.time { fail OutOfOrder { index } }
    points.push(point)
  }

  Series { points }
}
