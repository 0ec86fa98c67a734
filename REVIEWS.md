# Reviews

## 2027-01-08, at 69e3b66
**No bug was found.**

### What was tried
Each of these was a built program in a separate project that added the package.
- **Answers.** 60,000 random series of up to 30 items, against a slow model with exact fractions.
  That covered every call and method, each kind of high, and the refusals. The series had many ties,
  equal times, values of zero or less, nearly equal ratios, and the least and greatest Ints. Periods
  were also empty or backward, and rankings were given episodes reversed or twice. All agreed.
- **Speed.** Finding, reporting, ranking, sifting and choosing, on nine shapes of series. The slowest
  call took 0.12 s on a million items, and 0.76 s on four million.
- **The caller's functions.** Ones that keep a running total, print or fail, and README.md's float
  conversion on NaN, infinity and 1e300. Each gave the right series or failure.
- **Using it.** README.md's three programs print what they say. A caller can be released under
  `must not panic`, or under `must terminate`.

### For the owner to decide
None of these breaks a stated rule, but each could surprise a user.
1. **A period's deepest fall may have happened before it.** For 100, 10, 99, 100, 70, 100, the period
   3 to 5 ranks a 90% fall first, though only its recovery is in the period, and nothing in the
   period is more than 30% down. The ticket asks for this, but the top of a year's ranking isn't
   "the year's worst fall".
2. **An episode that's cut short may get a new bottom.** For 100, 90, 50, 100, the period 0 to 1 is
   10 deep, and not 50. That's the open question in NOTES.md. It looks right, since SPEC.md says that
   a bottom is the lowest item in its episode.
3. **A gap in the data can make a recovery out of almost nothing.** With 100, 10, 11 at times 0, 1
   and 40, `:within(30)` has the episode recover at 11. That follows from the settled rule, and
   `regained_peak()` is false. But a report that only reads `is_open`, as README.md's do, would say
   "back" if it were switched to a recent high.
4. **A number that's too small panics, and isn't a failure to catch.** A limit of -1 and `:last(0)`,
   both worked out at run time, each stopped the caller's program with exit code 101.

### A gap in the proofs
README.md called it proved that `Series.of` names the first item that's out of order, even if the
caller's functions keep state. A copy that was changed to name the wrong item for such a function
still passed `stet prove` and `stet test`. Nor does a claim say which of its own failures such a
function's caller gets. The committed code got both right when tried by hand.

## 2027-01-08, second review, at fa4228f
**No bug was found.**

### What was tried
These are things that the first review left out. The callers were in a separate project.
- **Longer series.** 400 series of 33 to 4,000 items, against an independent model with exact
  fractions, which also settles ties. That covered finding, reporting, ranking, sifting and choosing.
  The shapes included funds, seasons, equal ratios, and values near 2^53 and the extreme Ints. All
  agreed.
- **A known answer at full size.** A million items with 500,000 teeth of only seven heights. The best
  123,456 rises and falls were the expected ones, by amount and by percentage, and every ranking kept
  its ties in order.
- **Other targets.** Both of those gave the same answers in a caller built as JavaScript or as Wasm.
- **Values that the package didn't make.** A caller can't build or edit a Series, or give one a JSON
  form. Episodes and moves come back from JSON unchanged, and a span of 0 in JSON is refused.
  Hand-built episodes with extreme values, or a bottom above the peak, are measured, ranked and sifted
  exactly.
- **Cost.** On six shapes of a million items, making the series and one call took at most 0.11 s
  natively, and the program used 130 MB. Repeated reports and JavaScript are slower, as below.
- **One series inside another,** and two functions that fail with different types. Each failure was
  passed on.

### For the owner to decide
These follow on from the four above. None gives a wrong answer.

5. **Many short reports on a long series take minutes.** Each report costs as much as the whole
   series, however short its period. On 30 years of readings 15 minutes apart (1,051,872 items), the
   first day's report took 23 ms. A report for each year took 0.5 s in all, for every 30 days 6 s, and
   for each day 259 s. README.md gives that cost, and each call meets the ticket's limit, so it isn't
   counted as a bug. But a caller can't find the episodes once and then ask them for many periods.
   If daily reports matter, that's worth a ticket.
6. **README.md's "well under a second" doesn't hold in a JavaScript build.** On a million items with
   values near 2^62, making the series and choosing falls by percentage took 3.3 s. With values up to
   1,000 it took 1.1 s. As Wasm, nothing took more than 0.23 s.
7. **An `OutOfOrder` may be about another list.** Take two days, each valued by making a series of its
   own readings, where the second day's are at times 0, 1, 2, 0. The outer `Series.of` fails with "the
   item at index 3 is earlier than the one before it", though there are only two days, and they're in
   order. That's the inner failure passed on, as README.md says. The compiler refuses to catch it
   directly around the call, but allows it one function up, where using the index on the days panics.
