# Reviews

## 2027-01-09, at 38b4112
**No bug was found.**

### What was tried
- 1,500 generated studies with overlaps, outages, gaps and all of an analysis's fields, against a
  separate model in exact fractions. Its 24,836 lengths agree with `detect` on measured months, true
  accelerations and detections. `compare` agrees too, and under `fit_offsets` no offset matters.
- 1,500 studies at the edges of every range, through `history`, `budget`, `observe` and `detect`.
  None crashed, and the printed budgets and contributions all add up.
- 1,200 noiseless studies of a steady rise, some in the year 9999, under all four fits. None was
  detected.
- The example's sea against a separate model with finer steps, which agrees within 0.04 mm of 366.
  With 20,000 trials, false alarms are 4.5% to 5.5% at every length of all four fits.
- Wrong types, repeated fields, odd names, a study cut short, doubled or inside another, the tool's
  output as its input, and a full disk. Each was read rightly or refused with the right exit code.
- 10,000 years, and a million threshold trials. The times are about what README.md says.

### For the owner to decide
These follow the rules as they're written, but could hurt a user. Each starts from the example.

1. **A year with few months can undo `yearly_means`, with no warning.** Keep only `middle`, with no
   eruptions, one seasonal swing (`spread_mm` 10, `memory_months` 120000, `period_months` 12), and
   missions with 1 mm of noise and no offsets, from 1993-01 to 2042-12.
   - With `fit_offsets`, let one mission take over from another with no overlap. If the first ends
     in 2003-12, the target holds from 11 years. If it ends in 2003-01, it holds from 31, against 18
     for the monthly fit, though every month is measured. This is NOTES.md's open question.
   - With one mission and the usual joining, an outage from 2003-02 to 2003-12 moves it from 11
     years to 24. The monthly fit goes from 12 to 13. Should a mean need some number of months?
2. **Few threshold trials give an unsure answer that looks as sure as any.** With the 19 that are
   allowed, seeds 1 to 20 give `middle` anything from 26 to 37 years, and the false alarms at 25
   years run from 0.25% to 15%. `compare` doesn't show the false alarms.
3. **The 5% is for one look.** With no heating, glaciers or eruptions, 219 of the first 400 trials
   pass the threshold at some length. README.md says "one look", but `detect`'s report doesn't.
4. **Outages at the very start count toward the record's length.** Launch `alpha` in 1988-01, with
   an outage until 1992-12. The same months are measured, but `high` needs 27 years and not 22.
   README.md's "a late start can be written as a later launch or as outages" is true of the heights.
5. **A mission that starts in an older one's outage keeps its offset in those months.** Give `alpha`
   an outage from 2002-01 to 2002-07. In trial 1, `record_mm` jumps by about 100 mm for those seven
   months, though the two missions share 2002-08.
6. **Memory has no limit, and also grows with months × missions,** which README.md doesn't say.
   200 missions over 10,000 years took 940 MB with just 19 threshold trials. A million threshold
   trials took 570 MB for 50 years, so 10,000 years would need about 100 GB. That wasn't run.
7. **README.md warns of these, but the output doesn't.**
   - With no heating or glaciers, one eruption of 3.5 W/m² in 1997-01 is detected in 65% of trials
     at 20 years.
   - An `offset_mm` of -100 or 100 on `epsilon`, which no overlap removes, gives the same rates at
     45 years. At -100 the threshold is -0.2 mm/yr².
   - 100 W/m² with no feedback warms the surface by 263 K.
