// Each of the four steps that `find_swings` can take keeps what's known about the swings so far.

part of swings

spec fn is_sound(heights: [Int], swings: [Swing], growing: [Span], now: Int) -> Bool {
  opaque
  are_nested(heights, swings, growing, now) and cover_earnings(heights, swings, growing, now)
}

// What `add_swing` makes of the swings.
spec fn with_swing(heights: [Int], swings: [Swing], span: Span, size: u64) -> [Swing] {
  if climb(heights, span.start, span.end) != 0 { swings + [Swing { span, size }] } else { swings }
}

proof fn at_first(heights: [Int]) { claim is_sound(heights, [], [], 0) }

proof fn step_down(heights: [Int], swings: [Swing], growing: [Span], now: Int) {
  require is_sound(heights, swings, growing, now), is_laid_out(heights, swings, growing, now)
  require now >= 0, climb(heights, now, now + 1) <= 0
  claim is_sound(heights, swings, growing, now + 1)

  no_better_end(heights, growing, now, now)
}

proof fn finish_last(heights: [Int], swings: [Swing], growing: [Span], now: Int, size: u64) {
  require is_sound(heights, swings, growing, now), is_laid_out(heights, swings, growing, now)

  spec last = growing.size - 1

  require last >= 0, climb(heights, growing[last].start, now) <= 0

  claim is_sound(heights, with_swing(heights, swings, growing[last], size), growing[..last], now)

  // The rise is now inside a dip that's worth more. This step also keeps the proof quick.
  after = with_swing(heights, swings, growing[last], size)
  prove every fee: Fee {
    every at in 0..=heights.size {
      has_room(heights, growing[..last], now, fee, at, under_way(heights, after, fee, at))
    }
  } by {
    unfold has_room(heights, growing, now, fee, at, under_way(heights, swings, fee, at)) 2
  }
}

proof fn step_up(heights: [Int], swings: [Swing], growing: [Span], step: Span) {
  require is_sound(heights, swings, growing, step.start),
    is_laid_out(heights, swings, growing, step.start)
  require step.end == step.start + 1
  claim is_sound(heights, swings, growing + [step], step.end)

  no_better_end(heights, growing, step.start, step.start)
}

proof fn extend_last(heights: [Int], swings: [Swing], growing: [Span], next: Span, size: u64) {
  spec last = growing.size - 1

  require is_sound(heights, swings, growing + [next], next.end)
  require last >= 0, overtakes(heights, growing[last], next)

  spec dip = Span { start: growing[last].end, end: next.start }
  spec joined = Span { start: growing[last].start, end: next.end }
  claim is_sound(
    heights,
    with_swing(heights, swings, dip, size),
    growing[..last] + [joined],
    next.end,
  )

  // The dip is now inside a rise that's worth more. This step also keeps the proof quick.
  after = with_swing(heights, swings, dip, size)
  grown = growing[..last] + [joined]
  prove every fee: Fee {
    every at in 0..=heights.size {
      has_room(heights, grown, next.end, fee, at, under_way(heights, after, fee, at))
    }
  } by {
    count = under_way(heights, swings, fee, at)
    unfold has_room(heights, growing + [next], next.end, fee, at, count) 2
    unfold has_room(heights, grown, next.end, fee, at, under_way(heights, after, fee, at))
    cases at > dip.end, at > dip.start
  }

  // The dip and the joined rise make as much as the two rises did. Without these steps, the claim
  // is only proved for heights that fit in an Int.
  prove every fee: Fee {
    surplus(heights, swings, fee) + surplus_to_come(heights, growing + [next], fee)
        <= surplus(heights, after, fee) + surplus_to_come(heights, grown, fee)
      and surplus(heights, swings, fee) + best_start(heights, growing + [next], next.end, fee)
        <= surplus(heights, after, fee) + best_start(heights, grown, next.end, fee)
  } by {
    unfold best_start(heights, growing + [next], next.end, fee) 2
    unfold best_start(heights, grown, next.end, fee)
  }

  prove cover_earnings(heights, after, grown, next.end)
}

proof fn at_last(heights: [Int], swings: [Swing], growing: [Span]) {
  spec now = max(heights.size - 1, 0)

  require is_sound(heights, swings, growing, now), is_laid_out(heights, swings, growing, now)

  claim will_take_turns(heights, swings, growing) and will_be_ceiling(heights, swings, growing)

  nested_at_end(heights, swings, growing, now)
  no_better_end(heights, growing, now, now)
}

// The next rise starts within the range of this one's heights, and ends above it.
spec fn overtakes(heights: [Int], rise: Span, next: Span) -> Bool {
  rise.start < rise.end <= next.start < next.end
    and climb(heights, rise.start, next.start) > 0
    and climb(heights, rise.end, next.start) <= 0
    and climb(heights, rise.end, next.end) > 0
}
