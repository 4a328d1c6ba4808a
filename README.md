# searise

searise is a command-line tool that finds how many years a satellite record of sea level must run
before it shows that the rise is speeding up. It's for teams who plan or analyse such missions. You
describe a planet, some scenarios of heating and a series of missions in a JSON file, which is
called a *study*. The tool makes up sea level histories whose causes are fully known, imitates the
missions that measure them, and reports how often acceleration is detected beneath the natural
wobbles.

## A first run
With Stet installed, run these from the project's top. They build the tool, write an example study,
and find the record that it needs.

    stet release -o out/searise
    out/searise example > study.json
    out/searise detect study.json

The example has five missions from 1993 to 2042, and three scenarios. Heating climbs quickly in
`high`, climbs more slowly in `middle`, and stays at its 1993 level in `held`.

The tool flies the missions many times over. Each time is a *trial*, with its own random swings in
the water on land and its own instrument errors. These can bend a record even when the sea isn't
speeding up, so the tool first runs trials that have no acceleration. From them it sets a
*threshold*, which is the acceleration that chance alone passes in just 5% of trials. A scenario's
trial is a *detection* if its acceleration is above the threshold.

Here's the report, with six of its fifty rows.

    How often acceleration is detected in a record that begins in 1993-01
    Each rate is from 2,000 trials. The thresholds allow 5% false alarms,
    and come from 2,000 other trials with no acceleration.
    That's for one look at one length. Looking again each year raises more false alarms.

    years  months measured  threshold mm/yr²  false alarms    high  middle  held
       10              120          0.372789          4.5%   15.2%   10.4%  4.5%
       20              238          0.079393          4.9%   76.9%   33.7%  1.4%
       30              358          0.033343          5.2%  100.0%   88.8%  0.8%
       31              370          0.031173          5.0%  100.0%   92.5%  0.9%
       38              448          0.021619          4.1%  100.0%   99.9%  0.2%
       45              526          0.063176          5.3%   87.0%   46.5%  2.8%

    Record needed for the rate to reach 90%:
      high: 22 years, but the rate falls back, and only holds from 48 years
      middle: 31 years, but the rate falls back, and ends below the target
      held: not within 50 years

Each row is for one *length* of record. Take the row for 20 years. The missions measured 238 of
those 240 months, and a trial needed an acceleration of over 0.079 mm/yr² to be a detection. Of a
fresh set of trials with no acceleration, 4.9% passed that anyway. Those are the *false alarms*, and
they should be near 5%. Each of the last columns gives the share of one scenario's trials that
passed, which is 76.9% for `high`.

The answer is in the last lines, which give the first length at which 90% of trials are detections.
**`high` needs 22 years, `middle` needs 31, and `held` doesn't get there in 50.** The rates later
fall back because the last mission follows a gap, in year 38. It overlaps no other mission, so
nothing ties down its calibration offset, and the longer record is for a while the worse one.

To ask your own question, edit study.json and run `detect` again. [The study](#the-study) lists its
fields. Read the [limits](#limits) before you rely on an answer.

## Comparing analyses
An *analysis* is one way to treat the missions' readings. The report above is for the one named
`standard`, and a study can list others to try on the same trials. The example's `refit` fits the
missions' offsets, so the gap no longer undoes a detection. Its `cleaned` also removes all of the
eruptions and half of the land water. `out/searise compare study.json` prints the record that each
one needs.

    analysis,scenario,record_from,longest_years,reached_years,holds_from_years
    standard,high,1993-01,50,22,48
    standard,middle,1993-01,50,31,
    standard,held,1993-01,50,,
    refit,high,1993-01,50,22,22
    refit,middle,1993-01,50,31,31
    refit,held,1993-01,50,,
    cleaned,high,1993-01,50,17,17
    cleaned,middle,1993-01,50,23,23
    cleaned,held,1993-01,50,,

`reached_years` is the first length that meets the target of 90%, and `holds_from_years` is the
first from which all do. Each is empty if there's none.

## The commands
| Command | What it prints |
|-|-|
| `example` | A study to edit. |
| `detect STUDY` | The report above. `--analysis NAME` chooses an analysis, and `--csv` prints CSV with the counts and the sea's true accelerations. |
| `compare STUDY` | The record that each analysis needs, as CSV. |
| `history STUDY` | Each contribution to the rise, and their total. |
| `budget STUDY` | The forcing, each layer's warming, and the heat and water budgets. |
| `observe STUDY` | Each mission's readings, and the record that joins them. |

`history`, `budget` and `observe` print CSV with a row for each month. They show trial 1 of the
first scenario unless you choose another, as in `--scenario middle --trial 7`, and those are the
very trials that `detect` counts. A study named `-` is read from standard input.

The exit code is 1 for a bad study or an analysis with no length to report, 2 for a bad command line
or an unreadable file, and 3 if the output couldn't be written, even if it's only the help. It's 141
if the output's reader goes away, as after `| head`.

## The study
A study is a JSON file like [example.json](example.json), whose numbers are plausible but made up.
Months are written `1993-01`, and a span `{"from": …, "to": …}` includes both ends. Millimetres are
of global sea level, and watts are per square metre of the whole Earth. Fields in *italics* are
optional. An unknown field, or a number far outside what's physical, is refused with the reason.

| Field | Meaning |
|-|-|
| period | The span to run. The planet starts at rest, so begin well before the first launch. |
| planet.feedback_w_per_m2_k | The extra radiation to space for each kelvin of surface warming. |
| planet.ocean | mixing_cm2_per_s, and layers from the top down. Each has thickness_m, expansion_per_k, and *mixing_cm2_per_s* if it mixes differently with the layer below. |
| *planet.glaciers* | Groups with a name and ice_mm. In the end a group loses the share *committed_loss* (0), plus loss_per_k for each kelvin. It nears that size exponentially, over response_years. |
| scenarios | Each has a name, and heating as points of month and w_per_m2. Straight lines join them, and it's level before and after. |
| *eruptions* | Each has a month, and a cooling_w_per_m2 that fades exponentially over *decay_months* (12). |
| *land_water* | Random swings, which add up. Each has a standard deviation spread_mm, fades over memory_months, and may tend to recur every *period_months*. |
| *missions* | In order of launch, each with a name, a flight span and *outages*. Its calibration offset is *offset_mm*, plus a draw for each trial with deviation *offset_spread_mm*. Each month adds noise with deviation *noise_mm*. All three are 0 by default. |
| *detection* | *trials* (2000), *threshold_trials* (2000), *false_alarm_percent* (5) and *target_percent* (90). Each number of trials may be at most 1,000,000. The target must be above 1 and above the false alarm rate: 90% is written 90. |
| *analyses* | Each has a name, which can't be `standard`, and any of the fields below. |
| *seed* | Decides all that's random (1). |

| An analysis's field | Meaning |
|-|-|
| *leave_out* | A list of missions' names. Their readings are ignored, in ages and ties too. |
| *from* | A month. All readings before it are ignored in the same way. |
| *remove_land_water_percent* | This share of the month's `land_water_mm` is subtracted from each reading. It's a percentage from 0 (the default) to 100, so 0.5 means 0.5%. |
| *remove_eruptions_percent* | The same, for `total_mm` less `total_without_eruptions_mm`. |
| *fit_offsets* | If true, the offsets are fitted, in place of the usual joining (false). |
| *yearly_means* | If true, the parabola is fitted to each year's mean height, in place of the monthly heights (false). A year needs at least 11 measured months to have a mean. |

## The method
- **Heat** enters the top layer, which radiates some, spends some on melting ice and mixes some
  down. Each month is one implicit step, which is stable for any layers.
- **Height** is the layers' expansion, plus each group's melt, plus what the land has lost.
  `total_without_eruptions_mm` is for comparison, and isn't a contribution.
- **The record** runs from the first launch to the end of the last flight, and `observe` prints just
  those months. It takes each month from the oldest mission that's measuring. The older of two is
  the one whose first measured month is earlier, or if that's the same month, the one that's listed
  first. A mission is corrected by its mean difference from the record in the earlier months that it
  shared with an older one, which ties the two together. Until it has such a month its offset stays
  in, and no month is revised afterwards. This is the usual joining.
- **Detection** fits a parabola to the record's first 1, 2, 3… whole years, and leaves out a length
  with fewer than three measured months. It asks whether the acceleration is above that length's
  threshold, by more than rounding the heights could explain. Thresholds come from separate trials
  that have the same swings, missions and gaps, but no acceleration. A third set, again with none,
  gives the false alarm rate. Only a rise that speeds up is looked for.
- **An analysis** changes how the readings are treated, and never what's read. Its record runs from
  the first launch that it keeps, or from `from` if that's later, to the end of the last flight that
  it keeps. It has its own thresholds and false alarms, from trials that are analysed in its way.
  Its true accelerations are what its fit finds in its measured months, with no swings or errors,
  and with nothing removed.
- **With `fit_offsets`,** each length finds from its own months a height for each measured month and
  an offset for each mission, by least squares with every reading counting equally. Missions that
  have shared one of those months, directly or through others, form a chain. Nothing ties one chain
  to another, so the parabola has a level for each, and every measured month counts once. A length
  is left out until some chain has three measured months.
- **With `yearly_means`,** the monthly heights are found as usual, and then averaged over the first
  twelve months of the analysis's record, its next twelve, and so on. A year has a mean only if at
  least 11 of its months have a height, since fewer would leave a seasonal swing in it. With
  `fit_offsets`, the 11 must be in one of that length's chains, and the mean is of that chain's
  months alone, so a year can gain a mean once a later month links its chains. Each mean stands at
  the mean time of its months, and all count equally. A year with no mean still counts toward the
  length and `months_measured`, and its readings still tie missions and fit offsets. A length is
  left out until it has three means, in one chain if the offsets are fitted. The thresholds, false
  alarms and true accelerations all come from this fit.

## Limits
### What the answer can't tell you
- **Few threshold trials give an unsure answer,** which looks as sure as any other. Over seeds 1 to
  20, the example's `middle` needs 26 to 37 years with 19 of them, and 31 or 32 with 2,000.
- **The false alarm rate is for one look at one length.** Looking again each year raises more.
- **Outages at the very start count toward the record's length.** A late start gives the same
  heights as a later launch or as outages, but not the same years. Launch the example's `alpha` five
  years earlier, with an outage for all five, and `high` needs 27 years in place of 22.
- **An eruption can hide acceleration, or be detected as it.** It bends the sea's curve, and it's
  left out of the trials that set the thresholds. `detect --csv` gives the true acceleration both
  with and without eruptions.
- **Removal assumes perfect knowledge of that share.** It subtracts part of the true land water or
  of the eruptions' true effect. A real team would subtract an estimate, with errors of its own.
- **`offset_mm` is an offset that the analyst knows,** since the threshold trials fly the same
  missions, fixed offsets included. One that no overlap removes can make a threshold negative, so
  that a record which appears to slow counts as a detection. Use `offset_spread_mm` for an offset
  that the analyst doesn't know. With `fit_offsets`, neither kind has any effect.
- **The planet is a linear model.** It knows nothing of freezing, boiling or a sea that runs dry.

### When a rise that doesn't speed up is detected
A steady or slowing rise should be detected no more often than a still sea. That's rule 12 in
[NOTES.md](NOTES.md), and it has two known limits.
- **With `fit_offsets`, chains that take turns can make a slowing rise look as if it speeds up.** It
  happens when one chain flies inside another's outage, with or without glaciers. To see it, heat
  one layer of 10 m, which expands by 2e-4 per kelvin, by 1 W/m² from 2000-01, with a feedback of
  1.2. Let one mission measure just 2000-01 and 2009-12, and another 2003-01 to 2003-03. The first's
  slope is steeper and stands later, so at 10 years the true acceleration is +0.059 mm/yr².
- **With no glaciers and no noise, the rounding of heat can be detected.** Such a planet rounds each
  month's heat to whole joules. It takes a very faint ramp to show, such as from 1 to 1.000001 W/m²
  over 1800 to 2100, on one layer of 100 m with a feedback of 1.2, measured from 2070.

### Edits that redraw a trial
The same study and seed always give the same numbers, but a small edit can change the random draws.
Two runs of `observe` then differ by more than the edit's own effect.
- An outage redraws that mission's later noise.
- Moving the period's start redraws the swings.
- Adding a swing or a mission redraws those that are listed after it.

### Time and memory
The time that `detect` takes grows with months × trials × the number of missions, outages and
swings, and also with the number of glacier groups. Its memory grows with years ×
`threshold_trials`, and also with months × missions.

The example takes 0.2 s on four cores, and stretched to 10,000 years it takes 30 s and 300 MB. One
mission of 800 years takes 1 s, or 13 s with an outage in every year. With a million trials of each
kind, the example takes 100 s and 500 MB.

`compare` runs the analyses one after another, so on the example it takes 0.7 s, or 5 minutes with a
million trials of each kind. `fit_offsets` takes half as long again on the example, and slows down
if many missions fly at once: 5 times as long for 10 of them, 20 times for 50, and 200 for 200.
`yearly_means` is a little quicker than the monthly fit, unless several chains measure in most
years.

## What is proved and what is only tested
A rule that's *proved* has been shown by Stet's prover to hold for every input. One that's *tested*
has been tried on chosen or generated cases. To check them all, run `stet prove --thorough`, and
then `stet test --thorough --scripts`.

The proofs are about the parts of the tool, in runs that finish. None says that a run can't stop
with an error. Three jobs are only tested, and every rule below leans on them:
- reading the study, and running the scenario and the analysis that you chose
- passing results from part to part, so that each height stays with its month and each fit with its
  length
- printing the tables and reports

**Proved of the sea**
- The heat and water budgets close exactly, in whole joules per square metre and whole nanometres.
  Each month takes in just its forcing, give or take a fraction of a joule that's carried over. The
  heat spent on melting matches the ice that's lost, and a group's loss is its unrounded total, to
  the nearest nanometre. That the amounts are the ones that physics asks for is only tested.
- A month's contributions add up exactly to its total.

**Proved of the record**
- It begins with a launch, ends with a flight, and leaves out no month that a mission measures.
- A month has a reading from each mission that's in flight and not in an outage, and from no other.
  With no reading it stays empty, in every fit too. The readings' values are only tested.
- The usual joining takes each month from the oldest mission that's measuring, less its correction.
  That the correction is the mean over the shared months is only tested.

**Proved of an analysis**
- Its record begins with a kept launch or at `from`, ends with a kept flight, and cuts off no
  reading that it keeps.
- It gets the same readings as any other analysis, apart from what it ignores or removes. Ignored
  readings play no part in its gaps or the missions' ages. How much is removed is only tested.
- It asks for no fit but the one that its `fit_offsets` and `yearly_means` call for, for the trials
  and the true accelerations alike. The yearly means' times and heights are only tested.
- With the usual joining, the lengths are the whole years that have three measured months so far, or
  with `yearly_means`, three years that each have at least 11. That the fit takes its means from
  just those years is only tested. So are the lengths and the chains with `fit_offsets`.
- A length's fit uses no later month. That the usual joining doesn't look ahead is only tested, and
  so is that the parabola and any fitted offsets are the best fits.

**Proved of the trials**
- Thresholds come from `threshold_trials` trials of their own, on a sea that's still apart from the
  swings. Only a scenario's trials have any other sea. That a still sea stands for any steady rise
  is only tested, and so is the margin that's allowed for rounding.
- A threshold is the lowest that at most `false_alarm_percent` of those trials pass, if one extra
  trial is counted as an alarm. Counting the detections and false alarms against it is only tested.
- No two trials ask for the same random numbers, and within a trial, nor do two swings or missions.
  That they really get different, independent numbers is only tested.
- `history`, `budget` and `observe` ask for the scenario trial that `--trial` names. That they agree
  with `detect`'s counts is only tested.
- Given the counts, the tool finds the first length that meets the target, and the first from which
  all do. A rate of 1% or less, or one that's no higher than `false_alarm_percent`, never meets it.

**Checked by the compiler:** the code that works out the output can read its input, but no clock,
setting or fresh random number. A new version of Stet may change a normal draw's last digits.

**Checked on every step:** no glacier group loses more ice than it has. The tool would stop if one
did.

**Only tested**
- The physics matches solutions on paper, and its equations on generated planets. The budgets also
  close when they're rebuilt from the printed temperatures and heights.
- On generated planets with glaciers, rounding doesn't pile up from month to month. A group with a
  `loss_per_k` of 0 shows its exact loss so far, to the nearest nanometre.
- The swings and errors are independent and have the statistics that were asked for, and the fit
  matches exact arithmetic.
- The ties between missions, and all of `detect`'s findings, match slow, plain versions on generated
  studies with overlaps, outages and gaps.
- Any analysis's findings match the same plain version, from the readings that `observe` prints. The
  fit for `fit_offsets` is checked against whole systems of equations.
- Both fits to yearly means match plain versions. Whole years' means cancel any seasonal swing, and
  at most an eleventh of one gets in if months are missing. Missing months don't bend a steady rise,
  and `compare` agrees with `detect`.
- With `fit_offsets`, no offset changes a result, apart from rounding. Listing other analyses, in
  any order, changes none at all.
- A late start gives the same heights as a later launch or as outages. With no noise, missions that
  each start beside an older one give the true sea plus the oldest one's offset.
- False alarms come at the asked rate, and detection rates match theory for white noise.
- A steady or slowing rise is detected no more often than a still sea, in generated analyses and
  even with no noise at all, with glaciers of any speed. The
  [two known limits](#when-a-rise-that-doesnt-speed-up-is-detected) are the exceptions.
- Stopping a generated study early changes none of the lengths that it has reached, in any analysis.
- A seed repeats its results, and the example gives the figures above.
- No table or report prints a zero with a minus sign.
- Each kind of mistake is refused with its message and exit code.
