# Notes

## Open questions about the spec
- **What is a recovery against a recent high?** We take it to be the first item that's as high as
  every recent one, and above the episode's bottom. Once the peak is too old to count, an episode can
  so end below its peak. If it had to regain the peak, a recent high would give the same episodes as
  the all-time one. The climb may be tiny, or already over: against the last 2 items, 100, 10, 90,
  20, 20, 20 recovers at the last 20.
- **Does a peak grow too old while its episode goes on?** We say not, so depth is the whole fall.
  Against the last 2 items, 100, 90, 80, 70, 60, 50 is 50 deep. Measured from the high that's recent
  at each item, as a rolling drawdown is, it would be 20.
- **Is depth an amount or a percentage?** An amount, since a level or a score may be zero or less.
  So a fund's fall from 1,000 to 900 ranks as deeper than its fall from 100 to 50.
- **Do episodes overlap if they share an item?** We say not: one's recovery may be the next one's
  peak. Chosen rises share no item.
- **Is the number of rises exact, or a limit?** A limit. A rise that gains nothing is never returned.
- **May two items have the same time?** Yes. "Before" then means earlier in the caller's list.

## Rules that must always hold
1. Episodes never overlap, and no fall below the high is missed.
2. An episode's bottom is its lowest item.
3. An episode is marked open exactly when it hasn't recovered.
4. A ranking has every episode once, with the deepest or longest first. Ties keep their given order.
5. Each chosen rise or fall starts before it ends, none overlap, and there are no more than I asked for.
6. No other choice of that many rises, or falls, has a greater total.
7. Items that are out of order are refused, and any others get an exact answer.
8. Of the choices with the greatest total, the one returned has the fewest moves. Of those, each of
   its moves ends earliest. Of those, each starts latest. That leaves exactly one.

## Other rules
- An empty series is allowed, and has no episodes or moves.
- A recent high's span or count is at least 1, and a limit on moves is at least 0. None of them has
  an upper bound.
- A chosen move has no flat stretch at either end.
