# Reviews

## 2027-01-08, at 69e3b66
**No bug was found.**

### What was tried
Each of these was a built program in a separate project that added the package.
- **Answers.** 60,000 random series of up to 30 items, against a slow model with exact fractions.
  That covered every call and method, each kind of high, and the refusals. The series had many ties,
  equal times, values of zero or less, nearly equal ratios, and the least and greatest Ints. Periods
  were also empty or backward, and rankings were given episodes reversed or twice. All agreed.
- **Speed.** Finding, reporting, ranking, sifting and choosing, on nine shapes of series. The slowest
  call took 0.12 s on a million items, and 0.76 s on four million.
- **The caller's functions.** Ones that keep a running total, print or fail, and README.md's float
  conversion on NaN, infinity and 1e300. Each gave the right series or failure.
- **Using it.** README.md's three programs print what they say. A caller can be released under
  `must not panic`, or under `must terminate`.

### For the owner to decide
None of these breaks a stated rule, but each could surprise a user.
1. **A period's deepest fall may have happened before it.** For 100, 10, 99, 100, 70, 100, the period
   3 to 5 ranks a 90% fall first, though only its recovery is in the period, and nothing in the
   period is more than 30% down. The ticket asks for this, but the top of a year's ranking isn't
   "the year's worst fall".
2. **An episode that's cut short may get a new bottom.** For 100, 90, 50, 100, the period 0 to 1 is
   10 deep, and not 50. That's the open question in NOTES.md. It looks right, since SPEC.md says that
   a bottom is the lowest item in its episode.
3. **A gap in the data can make a recovery out of almost nothing.** With 100, 10, 11 at times 0, 1
   and 40, `:within(30)` has the episode recover at 11. That follows from the settled rule, and
   `regained_peak()` is false. But a report that only reads `is_open`, as README.md's do, would say
   "back" if it were switched to a recent high.
4. **A number that's too small panics, and isn't a failure to catch.** A limit of -1 and `:last(0)`,
   both worked out at run time, each stopped the caller's program with exit code 101.

### A gap in the proofs
README.md called it proved that `Series.of` names the first item that's out of order, even if the
caller's functions keep state. A copy that was changed to name the wrong item for such a function
still passed `stet prove` and `stet test`. Nor does a claim say which of its own failures such a
function's caller gets. The committed code got both right when tried by hand.
