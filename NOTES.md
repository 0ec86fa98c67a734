# Notes

## Open questions about the spec
None.

## Rules that must always hold
1. Episodes never overlap, and no fall below the high is missed.
2. An episode's bottom is its lowest item, and the first of equals. If the episode is cut short,
   that's among its items up to the cut.
3. An episode is marked open exactly when it hasn't recovered. In a period's report, that's by the
   period's last item.
4. A ranking has every episode once, with the deepest or longest first, and ties in their given
   order. A sifting drops only the episodes that are too shallow, and leaves the rest unchanged and
   in their given order.
5. Each chosen rise or fall starts before it ends, none overlap, and there are no more than the
   limit. No other such choice has a greater total, or by percentage compounds to a greater gain or
   loss. Of those that tie, the one returned has the fewest moves, then each of its moves ends
   earliest, and then each starts latest. That leaves exactly one.
6. Every answer by amount is exact. Ranking, sifting and choosing by percentage go by the exact
   percentage, never a rounded one. A value of zero or less never yields a made-up percentage, and
   never stops the caller's program.
7. A period's report has every episode that belongs to the period once, and no other. One belongs if
   any of its items after its peak is in the period, and its recovery counts. None ends after the
   period, and one that ends within it in the whole series is the same in the report.
8. A period's report is the same alone or among many, whatever else is asked for and in whatever
   order.
9. Items that can be read are refused exactly when they're out of order, and the refusal names the
   first that goes back in time. A failure of the caller's own comes from the first item that it
   can't read. Both hold even if the caller keeps state as it reads.

## Other rules
- An empty series is allowed, and has no episodes or moves.
- Two items may have the same time. "Before" then means earlier in the caller's list, so an episode
  that's cut short at that time ends at the last of them.
- Depth is the whole fall from the episode's own peak, however old that grows. Against the last 2
  items, 100, 90, 80, 70, 60, 50 is 50 deep.
