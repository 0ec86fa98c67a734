// Proves that no call has a hidden limit on the numbers that it takes.
//
// A call's own claims can't say so, since they only cover the numbers that its types let in. If one
// of those types were narrowed, they'd all still hold, but this one wouldn't.

import falls { Episode, High, NoPercentage, Series }

pub fn pass_any_number(
  series: Series,
  episodes: [Episode],
  high: High,
  number: Int,
  other: Int,
  basis_points: i128,
) {
  claim never panics

  // A limit on moves, and a least size to sift by, only have to be at least 0.
  if number >= 0 {
    _ = series.best_rises(number)
    _ = series.best_falls(number)
    _ = series.best_rises_by_percentage(number) catch NoPercentage(_) {}
    _ = series.best_falls_by_percentage(number) catch NoPercentage(_) {}
  }

  if basis_points >= 0 {
    _ = falls.sift_by_percentage(episodes, basis_points) catch NoPercentage(_) {}
  }

  // A recent high's span or count only has to be at least 1.
  if number >= 1 {
    _ = series.episodes(:within(number))
    _ = series.episodes(:last(number))
  }

  // Any two times make a period, in either order.
  _ = series.episodes_between(number, other, high)
  _ = series.history(high).episodes_between(number, other)
}
