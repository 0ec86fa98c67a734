# Notes

## Open questions about the spec
None.

## Rules that must always hold
1. Episodes never overlap, and no fall below the high is missed.
2. An episode's bottom is its lowest item, and the first of equals. If the episode is cut short,
   that's among its items up to the cut.
3. An episode is marked open exactly when it hasn't recovered. In a period's report, that's by the
   period's last item.
4. A ranking has every episode once, with the deepest or longest first. Ties keep their given order.
5. Each chosen rise or fall starts before it ends, none overlap, and there are no more than I asked for.
6. No other choice of that many rises, or falls, has a greater total. By percentage, none compounds
   to a greater gain, or loss.
7. Items that are out of order are refused, and any others get an exact answer by amount.
8. Of the choices with the greatest total, by amount or compounded, the one returned has the fewest
   moves. Of those, each of its moves ends earliest. Of those, each starts latest. That leaves
   exactly one.
9. Ranking and sifting go by the exact percentage, never a rounded one. A sifting drops only the
   episodes that are too shallow, and leaves the rest unchanged and in their given order.
10. A value of zero or less never yields a made-up percentage, and never stops my program.
11. A period's report has every episode that belongs to the period once, and no other. One belongs if
    any of its items after its peak is in the period, and its recovery counts.
12. No episode in a period's report ends after the period. One that ends within the period in the
    whole series is the same in the report.
13. A period's report is the same whether I ask for it alone or among many, whatever else I ask for
    and in whatever order.
14. A refusal of my items as out of order names the first that goes back in time, and a failure of my
    own comes from the first item that I can't read, even if I keep state as I read.

## Other rules
- Against a recent high, a recovery is the first item that's as high as every recent one, and above
  the episode's bottom. So it may be below the peak: against the last 2 items, 100, 10, 90, 20, 20,
  20 recovers at the last 20.
- Depth is the whole fall from the episode's own peak, however old that grows. Against the last 2
  items, 100, 90, 80, 70, 60, 50 is 50 deep.
- Depth is an amount, unless the caller asks for a percentage.
- One episode's recovery may be the next one's peak. Chosen moves share no item.
- The number of moves is a limit. A move that adds nothing is never returned.
- Two items may have the same time. "Before" then means earlier in the caller's list.
- An empty series is allowed, and has no episodes or moves.
- A recent high's span or count is at least 1. A limit on moves, and a least size to sift by, are at
  least 0. None of them has an upper bound.
- A chosen move has no flat stretch at either end.
- An episode's percentage is its depth over its peak's value, and a move's is its amount over its
  start's value. If that value is zero or less, there's none.
- A percentage reads as the nearest whole number of basis points, and a half goes up.
- Ranking or sifting by percentage is refused if an episode has no percentage. The refusal names the
  item at the peak of the first such episode given.
- Choosing moves by percentage is refused if any value is zero or less, whatever the limit. The
  refusal names the first such item.
- A period includes its first and last times, and any two are allowed. If it has no item, it has no
  episodes, even in the middle of a fall.
- A period's episodes are in order of time, and go by the whole history's high. One that began
  earlier keeps its peak, and its bottom even if that's before the period.
- An episode that runs on past a period is open, and ends at the period's last item. If several items
  have that time, it's the last of them in the caller's list.
