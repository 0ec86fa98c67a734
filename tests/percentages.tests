import falls { Episode, NoPercentage }
import ./helpers { daily, peaks }

const most = Int.max_value()

fn readings(episodes: [Episode]) -> List<i128?> { episodes.map(episode => episode.basis_points()) }

test "an episode reads its depth over its peak, against either kind of high" {
  expect readings(daily([100, 50, 1000, 900, 1000]).episodes()) == [5000, 1000]
  expect readings(daily([100, 90, 80, 70, 60, 50, 70, 28]).episodes(:last(2))) == [5000, 6000]
}

test "a reading is the nearest basis point, and a half goes up" {
  expect readings(daily([3, 2, 300, 200, 300000, 199999]).episodes()) == [3333, 3333, 3333]
  expect readings(daily([3, 1]).episodes()) == [6667]
  expect readings(daily([20000, 19999]).episodes()) == [1]
  expect readings(daily([20001, 20000]).episodes()) == [0]
  expect readings(daily([20000, 19995]).episodes()) == [3]
}

test "a fall to zero is 100%, and a fall below zero is more" {
  expect readings(daily([10, 0, 10, -5]).episodes()) == [10000, 15000]
  expect daily([10, 0, 10, -5]).best_falls(2).map(it => it.basis_points()) == [10000, 15000]
}

test "there's no percentage from a value of zero or less" {
  expect readings(daily([0, -5, 10, 8]).episodes()) == [none, 2000]
  expect readings(daily([-1, -5]).episodes()) == [none]
  expect daily([each(0, -1, Int.min_value()), 5]).best_rises(1)[0].basis_points() is none
}

test "a move that was chosen by amount reads its amount over its start" {
  fall = daily([100, 50, 1000, 900, 1000]).best_falls(1)[0]
  expect fall.start.index == 2 and fall.end.index == 3 and fall.basis_points() == 1000
}

test "the largest percentages are exact" {
  expect daily([1, most]).best_rises(1)[0].basis_points() == 92233720368547758060000
  expect readings(daily([1, Int.min_value()]).episodes()) == [92233720368547758090000]
  expect readings(daily([most, Int.min_value()]).episodes()) == [20000]
}

test "an early crash outranks a mild recent dip, though not by amount" {
  episodes = daily([100, 50, 1000, 900, 1000]).episodes()
  expect peaks(falls.deepest_first_by_percentage(episodes)) == [0, 2]
  expect peaks(falls.deepest_first(episodes)) == [2, 0]
  expect falls.deepest_first_by_percentage([]).is_empty()
}

test "episodes that read the same rank by their exact percentage, and ties keep their order" {
  episodes = daily([3, 2, 300, 200, 300000, 199999]).episodes()
  expect peaks(falls.deepest_first_by_percentage(episodes)) == [4, 0, 2]
  expect peaks(falls.deepest_first_by_percentage(episodes.reversed())) == [4, 2, 0]
}

test "an open episode ranks by its depth so far" {
  episodes = daily([100, 90, 80, 70, 60, 50, 70, 28]).episodes(:last(2))
  expect peaks(episodes) == [0, 6] and episodes[1].is_open
  expect peaks(falls.deepest_first_by_percentage(episodes)) == [6, 0]
  expect peaks(falls.deepest_first(episodes)) == [0, 6]
}

test "a ranking is exact below zero, and at the largest values" {
  values = each(
    [10, 0, 10, -5],
    [most - 1, 1, most, 1],
    [most, Int.min_value() + 1, most, Int.min_value()],
  )
  expect peaks(falls.deepest_first_by_percentage(daily(values).episodes())) == [2, 0]
}

test "a ranking is refused at the first episode given that has no percentage" {
  episodes = daily([0, -5, 10, 8]).episodes()
  expect falls.deepest_first_by_percentage(episodes) fails NoPercentage { index: 0 }
  expect peaks(falls.deepest_first(episodes)) == [0, 2]

  backward = daily([-3, -5, 0, -5, 10, 8]).episodes().reversed()
  expect falls.deepest_first_by_percentage(backward) fails problem
    and "{problem}" == "the item at index 2 is zero or less, so there's no percentage from it"
}

test "sifting drops an episode that only rounds up to the least size" {
  episodes = daily([100000, 90001, 100000, 90000, 100000, 80000]).episodes()
  expect readings(episodes) == [1000, 1000, 2000]
  expect peaks(episodes) == [0, 2, 4] and episodes[2].is_open
  expect falls.sift_by_percentage(episodes, 1000) == episodes[1..]
  expect falls.sift_by_percentage(episodes.reversed(), 1000) == episodes[1..].reversed()
  expect falls.sift_by_percentage(episodes, 0) == episodes
  expect falls.sift_by_percentage(episodes, 2001).is_empty()
  expect falls.sift_by_percentage([], 1000).is_empty()
}

test "the least size may be as large as any reading, or larger" {
  episodes = daily([1, Int.min_value(), most, 1]).episodes()
  expect peaks(falls.sift_by_percentage(episodes, most)) == [0]
  expect peaks(falls.sift_by_percentage(episodes, 92233720368547758090000)) == [0]
  expect falls.sift_by_percentage(episodes, 92233720368547758090001).is_empty()
  expect falls.sift_by_percentage(episodes, i128.max_value()).is_empty()
}

test "a sifting is refused at the first episode given that has no percentage" {
  least = each(0, 1000, most)
  expect falls.sift_by_percentage(daily([0, -5, 10, 8]).episodes(), least) fails NoPercentage {
    index: 0,
  }

  backward = daily([-3, -5, 0, -5, 10, 8]).episodes().reversed()
  expect falls.sift_by_percentage(backward, least) fails NoPercentage { index: 2 }
}
