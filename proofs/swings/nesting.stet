// Whatever the fee, the swings that are worth more than it have their feet and tops by turns.
// That's because a rise has only smaller dips directly inside it, and a dip only lesser rises.

part of swings

// `every fee: Int` would only cover 64 bits.
spec data Fee { amount: Int } where amount >= 0

spec fn take_turns(heights: [Int], swings: [Swing]) -> Bool {
  every fee: Fee {
    every at in 0..=heights.size { 0 <= under_way(heights, swings, fee, at) <= 1 }
  }
}

// How many rises have started before `at` and not ended, if each swing worth the fee is chosen.
spec fn under_way(heights: [Int], swings: [Swing], fee: Fee, at: Int) -> Int {
  swings.sum(swing => if swing.worth(heights) > fee.amount { swing.opens(heights, at) } else { 0 })
}

// This is 1 within a rise, and -1 within a dip.
spec fn Swing.opens(self, heights: [Int], at: Int) -> Int {
  Int(@foot(heights) < at) - Int(@top(heights) < at)
}

// The search has got to `now`, and the swings so far fit in the rises and dips that are unfinished.
spec fn are_nested(heights: [Int], swings: [Swing], growing: [Span], now: Int) -> Bool {
  opaque
  every fee: Fee {
    every at in 0..=heights.size {
      has_room(heights, growing, now, fee, at, under_way(heights, swings, fee, at))
    }
  }
}

// If `count` isn't 0, then the unfinished swing around `at` is worth the fee, and will cancel it.
spec fn has_room(heights: [Int], growing: [Span], now: Int, fee: Fee, at: Int, count: Int) -> Bool {
  claim if count == 0 { result }

  if at > now { return count == 0 }
  rise = growing.last() else return 0 <= count <= 1
  if at > rise.end {
    count == 0 or (count == 1 and rise_score(heights, now, rise.end) > fee.amount)
  } else if at > rise.start {
    count == 0 or (count == -1 and rise_score(heights, rise.start, rise.end) > fee.amount)
  } else {
    has_room(heights, growing[..growing.size - 1], rise.start, fee, at, count)
  }
}

// What these rises will add to `under_way` once they're swings.
spec fn yet_to_open(heights: [Int], rises: [Span], fee: Fee, at: Int) -> Int {
  rises.sum(
    rise => Int(
      rise.start < at <= rise.end and rise_score(heights, rise.start, rise.end) > fee.amount
    )
  )
}

proof fn room_is_filled(heights: [Int], growing: [Span], now: Int, fee: Fee, at: Int, count: Int) {
  require has_room(heights, growing, now, fee, at, count), are_narrowing(heights, growing)
  require every rise in growing { rise.start < rise.end <= now }
  claim 0 <= count + yet_to_open(heights, growing, fee, at) <= 1
  claim if at > now { yet_to_open(heights, growing, fee, at) == 0 }
  decreases growing.size

  if growing.last() is some(rise) {
    room_is_filled(
      heights,
      growing[..growing.size - 1],
      rise.start,
      fee,
      at,
      if at > rise.start { 0 } else { count },
    )
  }
}

// The swings will take turns once these rises are among them.
spec fn will_take_turns(heights: [Int], swings: [Swing], rises: [Span]) -> Bool {
  every fee: Fee {
    every at in 0..=heights.size {
      0 <= under_way(heights, swings, fee, at) + yet_to_open(heights, rises, fee, at) <= 1
    }
  }
}

proof fn nested_at_end(heights: [Int], swings: [Swing], growing: [Span], now: Int) {
  require are_nested(heights, swings, growing, now), is_laid_out(heights, swings, growing, now)
  claim will_take_turns(heights, swings, growing)

  prove every fee: Fee {
    every at in 0..=heights.size {
      0 <= under_way(heights, swings, fee, at) + yet_to_open(heights, growing, fee, at) <= 1
    }
  } by {
    room_is_filled(heights, growing, now, fee, at, under_way(heights, swings, fee, at))
  }
}
