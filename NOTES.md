# Notes

## Rules that must always hold
1. No heat appears or vanishes. What came in, less what was radiated, is in the ocean or melted ice.
2. No water appears or vanishes. What the glaciers and the land lose, the ocean gains, and no
   glacier group loses more ice than it has.
3. The listed contributions add up to the total rise, in every month.
4. A month has readings from exactly the missions that were measuring then. A month with no mission
   is left empty, and no analysis fills it in.
5. Thresholds come only from trials with no acceleration, and those are never the trials that are
   counted. On average they raise no more false alarms than were asked for.
6. In every analysis, the result for a record's length uses nothing that was measured later.
7. The same study and seed always give the same numbers.
8. Given the same readings, a month's height is the same whether a late start is written as a later
   launch or as outages, so long as missions that start measuring together keep their order.
9. With no noise, if every mission but the oldest first measures beside an older one, the record is
   the true sea plus the oldest one's offset, whatever the outages.
10. With `fit_offsets`, no mission's offset, fixed or drawn, changes any result, apart from
    rounding.
11. Every analysis works on the same trials, with the readings that `observe` prints. Adding,
    removing or reordering analyses changes no other analysis's results.
12. Under no analysis is a steady or slowing rise detected more often than a still sea, whatever the
    glaciers, and even with no noise. It has two known limits, which README.md describes: chains
    that take turns under `fit_offsets`, and a very faint ramp with no glaciers or noise.
13. `compare` agrees with `detect` for every analysis.
14. A year has a mean only if at least 11 of its months have a height, in one chain if the offsets
    are fitted. So it never has two.

## Other rules
### The study
- A flight has to lie inside the period, and an outage inside its flight. An eruption or a heating
  point may lie outside the period, and counts as far as it reaches into it. An analysis's `from`
  may lie outside it too.
- Names can't be blank, repeat within their list, or hold a + or a control character. `leave_out`
  can name only the study's missions, and may name one twice.
- A field that happens to have no effect is accepted, such as the bottom layer's `mixing_cm2_per_s`,
  or the `period_months` of a swing with no memory.
- Every command that reads a study holds it to all of its rules, defaults included, even if it runs
  no trials. So a `false_alarm_percent` of 90 or more needs a target to be given.
- A study is refused if its threshold trials are too few for its false alarm rate: 5% needs 19.
- `--trial` can be higher than the study's numbers of trials, and than their cap.

### The sea
- A row shows the state at its month's end, and the month's mean forcing. Expansion and melt are
  measured from the period's start, and land water from its long-run mean.
- With glaciers, the monthly steps are worked without rounding, and each group's loss and each flow
  of heat is rounded as a total so far.
- Glaciers grow when it's cold enough, even past their starting size, and that gives heat back.
- The ocean covers 71% of the Earth, and holds 4.1 MJ per cubic metre per kelvin. Melting takes
  334 kJ per kilogram. Every month is a twelfth of 365.25 days.
- Trial N has the same swings and errors in every scenario, so that scenarios compare fairly.

### The record
- Gaps count toward a record's length, even the rest of one that `from` falls in. For a record's
  start, a mission is kept unless it's in `leave_out`, even if its flight ends before `from`.
- A mission's age decides only the joining, in which one that never measures plays no part. The
  `missions` cell, the columns and the random draws follow the list.
- A record with no length doesn't make a bad study, even if its analysis leaves out every mission or
  begins after the last flight. Only `compare` and `detect` for that analysis refuse it, by name and
  before they run any trials. Plain `detect` names no analysis, and if the study has no missions, it
  and `observe` say so.

### Detection
- Accelerations are rounded to 1e-9 mm/yr², and a tie with the threshold isn't a detection. A trial
  also ties if it passes by no more than the sea's rounding could cause, at a nanometre for the
  expansion and one for each glacier group. Over n months with no gap, that's about 0.004 / n²
  mm/yr² for each nanometre, and never under 1e-9. A true acceleration that small may be rounding.
  With `fit_offsets` it's more if there are several chains, since each has its own level. With
  `yearly_means` it's a little more for the shortest lengths.
- The report rounds percentages down.
