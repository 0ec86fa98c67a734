// Searches a list of heights for the few separate rises with the greatest total, or product.
//
// The heights break down into nested swings. A rise may have dips inside it, and a dip may have
// smaller rises inside it. Choosing a rise adds its size to the total, and so does choosing a dip,
// which cuts the rise around it in two. Either way there's one more rise. No swing is larger than
// the one around it, so the best choice is just the largest swings.
//
// So a search has three stages: `find_swings`, a ranking, and `choose_first`. `find_rises` ranks
// the swings by size, and the part in swings_by_ratio.stet ranks them by ratio, for the greatest
// product. The other parts prove all this, and proofs/README.md is a guide to them.

part swings_by_ratio
part proofs/swings/scores
part proofs/swings/layout
part proofs/swings/nesting
part proofs/swings/ceiling
part proofs/swings/steps
part proofs/swings/choice
part proofs/swings/ratios

pub type Limit = Int where it >= 0

// Two positions in the heights.
pub data Span { start: Size, end: Size }

// The heights that a total is measured in, which only the proofs use. They're the searched heights
// themselves, or others in the same order, such as their logarithms.
pub spec data Scale { heights: List<Int> }

// A rise or a dip, and how far it goes up or down.
type Swing { span: Span, size: u64 }

// Chooses at most `limit` rises, in order. It takes O(n log n) time, whatever the limit is.
pub fn find_rises(heights: [Int], limit: Limit) -> List<Span> {
  claim result.size <= limit and are_separate_spans(result, heights.size)
  claim is_top_score(heights, limit, score(heights, result))

  scale: ProofOnly<Scale> = proof_only(Scale { heights })
  var swings = find_swings(heights, scale)

  // A swing mustn't be chosen without the one around it, which may be no larger, but starts first.
  swings.sort_by(swing => (-i128(swing.size), swing.span.start))
  choose_first(swings, heights.size, limit, scale)
}

// Returns the rises that the first `limit` swings make.
fn choose_first(swings: [Swing], size: Size, limit: Limit, scale: ProofOnly<Scale>) -> List<Span> {
  proved require size == scale.heights.size
  proved require are_swings(scale.heights, swings), are_ranked(scale.heights, swings)
  proved require take_turns(scale.heights, swings), are_ceiling(scale.heights, swings)
  claim result.size <= limit and are_separate_spans(result, size)
  claim is_top_score(scale.heights, limit, score(scale.heights, result))

  var is_turn = List.filled(size, false)
  for at, swing in swings.first_items(limit) {
    invariant is_turn.size == size and is_turn.count_of(true) <= 2 * at

    is_turn[swing.span.start] = true
    is_turn[swing.span.end] = true
  }

  proof first_swings_score_most(scale.heights, swings, limit, is_turn)
  pair_up(is_turn)
}

// In order, the ends of the chosen swings are by turns a rise's start and its end.
fn pair_up(is_turn: [Bool]) -> List<Span> {
  claim 2 * result.size <= is_turn.count_of(true) and are_separate_spans(result, is_turn.size)
  claim every scale: Scale {
    whole = tally(scale.heights, is_turn, is_turn.size)
    whole.is_rising or score(scale.heights, result) == whole.score
  }

  var rises = List<Span>(), started: Size? = none
  for at in 0..is_turn.size {
    invariant 2 * rises.size + Int(started is not none) == is_turn[..at].count_of(true)
    invariant are_separate_spans(rises, started else at)
      and if started is some(start) { start < at }
    invariant every scale: Scale {
      pending = if started is some(start) { start_score(scale.heights, start) } else { 0 }
      tally(scale.heights, is_turn, at)
        == Tally { score: score(scale.heights, rises) + pending, is_rising: started is not none }
    }

    if not is_turn[at] { continue }
    if started.take() is some(start) { rises.push(Span { start, end: at }) } else { started = at }
  }

  rises
}

// Returns every swing, in linear time and unranked. It only compares heights, so its claims hold on
// any scale that keeps their order.
fn find_swings(heights: [Int], scale: ProofOnly<Scale>) -> List<Swing> {
  spec scaled = scale.heights

  proved require have_same_order(heights, scaled)
  claim every swing in result { swing.size == distance(heights, swing.span) }
  claim are_swings(scaled, result) and take_turns(scaled, result) and are_ceiling(scaled, result)

  // The rises that may still grow. Each starts above the one before it, and ends no higher.
  var growing = List<Span>(), swings = List<Swing>()
  proof at_first(scaled)
  for end in 1..heights.size {
    invariant is_sound(scaled, swings, growing, end - 1)
    invariant is_laid_out(scaled, swings, growing, end - 1)
    invariant every swing in swings { swing.span.end < end - 1 }

    var start = end - 1
    if heights[end] <= heights[start] {
      proof step_down(scaled, swings, growing, start)
      continue
    }

    // Once the heights are back down to a rise's start, there's nothing to gain by extending it.
    while growing.last() is some(rise) and heights[start] <= heights[rise.start] {
      invariant is_laid_out(scaled, swings, growing, start)
      invariant every swing in swings { swing.span.end < start }
      invariant is_sound(scaled, swings, growing, start)

      proof finish_last(scaled, swings, growing, start, distance(heights, rise))
      add_swing(edit swings, heights, rise)
      _ = growing.pop()
    }

    proof step_up(scaled, swings, growing, Span { start, end })

    // Once they pass a rise's end, it grows to here, and what lay between is a dip inside it.
    while growing.last() is some(rise) and heights[end] > heights[rise.end] {
      invariant is_laid_out(scaled, swings, growing, start)
        and is_free_rise(scaled, swings, start, end)
      invariant every swing in swings { swing.span.end < end }
      invariant every earlier in growing { climb(scaled, earlier.start, start) > 0 }
      invariant is_sound(scaled, swings, growing + [Span { start, end }], end)

      dip = Span { start: rise.end, end: start }
      proof extend_last(scaled, swings, growing, Span { start, end }, distance(heights, dip))
      add_swing(edit swings, heights, dip)
      start = rise.start
      _ = growing.pop()
    }

    growing.push(Span { start, end })
  }

  proof at_last(scaled, swings, growing)
  for at, rise in growing {
    invariant are_swings(scaled, swings) and will_take_turns(scaled, swings, growing[at..])
    invariant will_be_ceiling(scaled, swings, growing[at..])
    invariant every i in at..growing.size {
      is_free_rise(scaled, swings, growing[i].start, growing[i].end)
    }

    add_swing(edit swings, heights, rise)
  }

  swings
}

// A flat stretch is left out, since cutting a rise there would gain nothing.
fn add_swing(edit swings: List<Swing>, heights: [Int], span: Span) {
  require span.start < heights.size, span.end < heights.size

  size = u64((i128(heights[span.end]) - heights[span.start]).abs())
  if size > 0 { swings.push(Swing { span, size }) }
}

// Each span starts before it ends, and they're in order, share no position and end before `size`.
pub spec fn are_separate_spans(spans: [Span], size: Int) -> Bool {
  every at, span in spans {
    span.start < span.end < size and (at == 0 or spans[at - 1].end < span.start)
  }
}

pub spec fn have_same_order(heights: [Int], scaled: [Int]) -> Bool {
  scaled.size == heights.size and every i in 0..heights.size {
    every j in 0..heights.size { (heights[i] < heights[j]) == (scaled[i] < scaled[j]) }
  }
}
