# Reviews

## 2027-01-09, at 38b4112
**No bug was found.**

### What was tried
- 1,500 generated studies with overlaps, outages, gaps and all of an analysis's fields, against a
  separate model in exact fractions. Its 24,836 lengths agree with `detect` on measured months, true
  accelerations and detections. `compare` agrees too, and under `fit_offsets` no offset matters.
- 1,500 studies at the edges of every range, through `history`, `budget`, `observe` and `detect`.
  None crashed, and the printed budgets and contributions all add up.
- 1,200 noiseless studies of a steady rise, some in the year 9999, under all four fits. None was
  detected.
- The example's sea against a separate model with finer steps, which agrees within 0.04 mm of 366.
  With 20,000 trials, false alarms are 4.5% to 5.5% at every length of all four fits.
- Wrong types, repeated fields, odd names, a study cut short, doubled or inside another, the tool's
  output as its input, and a full disk. Each was read rightly or refused with the right exit code.
- 10,000 years, and a million threshold trials. The times are about what README.md says.

### For the owner to decide
These follow the rules as they're written, but could hurt a user. Each starts from the example.

1. **A year with few months can undo `yearly_means`, with no warning.** Keep only `middle`, with no
   eruptions, one seasonal swing (`spread_mm` 10, `memory_months` 120000, `period_months` 12), and
   missions with 1 mm of noise and no offsets, from 1993-01 to 2042-12.
   - With `fit_offsets`, let one mission take over from another with no overlap. If the first ends
     in 2003-12, the target holds from 11 years. If it ends in 2003-01, it holds from 31, against 18
     for the monthly fit, though every month is measured. This is NOTES.md's open question.
   - With one mission and the usual joining, an outage from 2003-02 to 2003-12 moves it from 11
     years to 24. The monthly fit goes from 12 to 13. Should a mean need some number of months?
2. **Few threshold trials give an unsure answer that looks as sure as any.** With the 19 that are
   allowed, seeds 1 to 20 give `middle` anything from 26 to 37 years, and the false alarms at 25
   years run from 0.25% to 15%. `compare` doesn't show the false alarms.
3. **The 5% is for one look.** With no heating, glaciers or eruptions, 219 of the first 400 trials
   pass the threshold at some length. README.md says "one look", but `detect`'s report doesn't.
4. **Outages at the very start count toward the record's length.** Launch `alpha` in 1988-01, with
   an outage until 1992-12. The same months are measured, but `high` needs 27 years and not 22.
   README.md's "a late start can be written as a later launch or as outages" is true of the heights.
5. **A mission that starts in an older one's outage keeps its offset in those months.** Give `alpha`
   an outage from 2002-01 to 2002-07. In trial 1, `record_mm` jumps by about 100 mm for those seven
   months, though the two missions share 2002-08.
6. **Memory has no limit, and also grows with months × missions,** which README.md doesn't say.
   200 missions over 10,000 years took 940 MB with just 19 threshold trials. A million threshold
   trials took 570 MB for 50 years, so 10,000 years would need about 100 GB. That wasn't run.
7. **README.md warns of these, but the output doesn't.**
   - With no heating or glaciers, one eruption of 3.5 W/m² in 1997-01 is detected in 65% of trials
     at 20 years.
   - An `offset_mm` of -100 or 100 on `epsilon`, which no overlap removes, gives the same rates at
     45 years. At -100 the threshold is -0.2 mm/yr².
   - 100 W/m² with no feedback warms the surface by 263 K.

## 2027-01-09, at 6c5d1a9
This review looked where the last one didn't. **It found one bug,** which is small, and shows only in
a study with almost no noise.

### Bug: a rise that slows in every month is detected in every trial
Run `searise detect` on this study:

    {"period": {"from": "1993-01", "to": "2042-12"},
     "planet": {"feedback_w_per_m2_k": 0,
       "ocean": {"mixing_cm2_per_s": 1, "layers": [{"thickness_m": 1000, "expansion_per_k": 2e-4}]},
       "glaciers": [{"name": "small", "ice_mm": 0.3, "loss_per_k": 0.03, "committed_loss": 0.01,
         "response_years": 30}]},
     "scenarios": [{"name": "held", "heating": [{"month": "1993-01", "w_per_m2": 1}]}],
     "missions": [{"name": "perfect", "flight": {"from": "1993-01", "to": "2042-12"}}]}

- **The right answer** is 0% at every length, and `held: not within 50 years`, as on a still sea.
  README.md says that "a steady or slowing rise is detected no more often than a still sea … even
  with no noise at all", and that a detection is "more than rounding the heights could explain".
  This rise slows. The ocean warms steadily, by 0.0108 K a year. The glacier starts by losing
  0.3 × 0.01 / 30 = 1.0e-4 mm a year, and eases toward 0.3 × 0.03 × 0.0108 = 0.98e-4. The same monthly
  steps, worked to 60 digits, slow in every month, and their fit at 50 years is -3.8e-8 mm/yr².
- **The program** prints 100.0% at each length from 45 to 50 years, and `held: 45 years`. `--csv`
  gives a true acceleration of +3.9e-8 at 50 years. All four fits give 45 years. In `history`, the
  glacier's loss speeds up in 2028-11, and it strays up to 119 nanometres from the 60-digit answer,
  where NOTES.md allows each group one.
- **How far it reaches.** It came up in 3 of 4,000 generated noiseless studies. All three had
  glaciers and no feedback. Here, a `noise_mm` of 0.001 hides it.

### What else was tried
- 400 noiseless oceans with no glaciers, settling under constant heating. None was detected.
- 600 generated planets, with up to 12 layers, five glacier groups and five eruptions, against a
  separate model that doesn't round to whole units. The heights agree within 0.006 mm over 250 years.
- 900 pairs of seed and trial, including negative and extreme seeds. None repeats another's draws,
  neighbours aren't correlated, and `observe`'s sea is `history`'s. A test build and a release give
  the same bytes, on one, three or four cores.
- Odd command lines, names that look like options, links, a slow pipe, a byte order mark, UTF-16, a
  million open brackets, closed input and output, and a limit on a file's size. Also nulls, odd ways
  to write months and numbers, and names with commas, quotes or invisible characters. Each was read
  rightly or refused with the right exit code.
- 4,000 layers, 3,000 eruptions, a heating point for each month since the year 0, 200 scenarios and
  100 analyses. None took over 31 s.

### For the owner to decide
These follow the rules as they're written, but could hurt a user. Each starts from the example.

1. **A fraction in place of a percentage is accepted, and `compare` doesn't show what it used.** A
   `target_percent` of 0.9 is below the 5% of false alarms, so every scenario reaches it in 1 year,
   even `held`. Should a target have to be above the false alarm rate?
2. **A small edit can redraw a trial,** beyond the edits that NOTES.md lists. An outage in 1993-02
   changes `alpha`'s later readings, such as 1993-03's from 75.73 to 80.74 mm. Starting the period a
   year earlier changes 2042-12's land water from -1.41 to -7.65 mm. So two runs of `observe` with one
   seed and trial don't show just the edit's effect.
3. **Time also grows with the glacier groups,** which README.md doesn't say. With 10,000 of them,
   `detect` takes 55 s and `history` 21 s.
