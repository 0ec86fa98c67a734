// This file is only here for its proofs, and the package's users can't import it.

import ./falls { Series }

pub data Item { time: Int?, value: Int? }
pub data Unreadable {}

// `Series.of` is only proved for the functions that this package passes it. These two can give any
// time and any value, or fail, at any item, so they stand in for a caller's own.
pub fn read_any_items(items: [Item]) -> Series {
  Series.of(
    items,
    time: item => item.time else fail Unreadable {},
    value: item => item.value else fail Unreadable {},
  )
}

// A limit, a span and a count have no upper bound. The calls' own claims can't say so, since they
// only cover the numbers that their types let in.
pub fn pass_any_number(series: Series, number: Int) {
  claim never panics

  if number >= 0 {
    _ = series.best_rises(number)
    _ = series.best_falls(number)
  }

  if number >= 1 {
    _ = series.episodes(:within(number))
    _ = series.episodes(:last(number))
  }
}
