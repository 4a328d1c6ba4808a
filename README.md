# searise

Makes up sea level histories whose causes are fully known, flies imaginary satellites over them, and
finds how long their record must run to show acceleration beneath the natural wobbles.

    stet release -o out/searise

    out/searise example > study.json                   # a study to edit
    out/searise history study.json --scenario middle   # each contribution, and the total
    out/searise budget study.json                      # forcing, warming, heat and water budgets
    out/searise observe study.json --trial 7           # each mission's readings, and the joined record
    out/searise detect study.json                      # detection rates at each record length
    out/searise detect study.json --csv                # the same, with counts and true accelerations

`history`, `budget` and `observe` print CSV with a row for each month. They show trial 1 of the first
scenario unless you choose another, and those are the very trials that `detect` counts. A study
named `-` is read from standard input. The exit code is 1 for a bad study, 2 for a bad command line
or an unreadable file, and 3 if output was lost.

Here's part of `detect` on the example. Its last mission follows a gap, in year 38, so nothing ties
down that mission's offset, and the longer record is for a while the worse one.

    years  months measured  threshold mm/yr²  false alarms    high  middle  held
       10              120          0.372789          4.5%   15.2%   10.4%  4.5%
       20              238          0.079393          4.9%   76.9%   33.7%  1.4%
       30              358          0.033343          5.2%  100.0%   88.8%  0.8%
       38              448          0.021619          4.1%  100.0%   99.9%  0.2%
       45              526          0.063176          5.3%   87.0%   46.5%  2.8%

    Record needed for the rate to reach 90%:
      high: 22 years, but the rate falls back, and only holds from 48 years
      middle: 31 years, but the rate falls back, and ends below the target
      held: not within 50 years

## The study
A study is a JSON file like [example.json](example.json), whose numbers are plausible but made up.
Months are written `1993-01`, and a span `{"from": …, "to": …}` includes both ends. Millimetres are
of global sea level, and watts are per square metre of the whole Earth. Fields in *italics* are
optional. An unknown field, or a number far outside what's physical, is refused with the reason.

| Field | Meaning |
|-|-|
| period | The span to run. The planet starts at rest, so begin well before the first launch. |
| planet.feedback_w_per_m2_k | The extra radiation to space for each kelvin of surface warming. |
| planet.ocean | mixing_cm2_per_s, and layers from the top down. Each has thickness_m, expansion_per_k, and *mixing_cm2_per_s* if it mixes differently with the layer below. |
| *planet.glaciers* | Groups with a name and ice_mm. In the end a group loses the share *committed_loss* (0), plus loss_per_k for each kelvin. It nears that size exponentially, over response_years. |
| scenarios | Each has a name, and heating as points of month and w_per_m2. Straight lines join them, and it's level before and after. |
| *eruptions* | Each has a month, and a cooling_w_per_m2 that fades exponentially over *decay_months* (12). |
| *land_water* | Random swings, which add up. Each has a standard deviation spread_mm, fades over memory_months, and may tend to recur every *period_months*. |
| *missions* | In order of launch, each with a name, a flight span and *outages*. Its calibration offset is *offset_mm*, plus a draw for each trial with deviation *offset_spread_mm*. Each month adds noise with deviation *noise_mm*. All three are 0 by default. |
| *detection* | *trials* (2000), *threshold_trials* (2000), *false_alarm_percent* (5) and *target_percent* (90). |
| *seed* | Decides all that's random (1). |

## The method
- **Heat** enters the top layer, which radiates some, spends some on melting ice and mixes some
  down. Each month is one implicit step, which is stable for any layers. The model is linear, and
  knows nothing of freezing, boiling or a sea that runs dry.
- **Height** is the layers' expansion, plus each group's melt, plus what the land has lost.
  `total_without_eruptions_mm` is for comparison, and isn't a contribution.
- **The record** takes each month from the oldest mission that's measuring. A successor is corrected
  by its mean difference from the record in the months that they've shared. With no overlap, its
  offset stays in.
- **Detection** fits a parabola to the record's first 1, 2, 3… years, and asks whether the
  acceleration is above that length's threshold. Thresholds come from separate trials that have the
  same swings, missions and gaps, but no acceleration. A third set, again with none, gives the
  false alarm rate, which is for one look at one length.

## How sure it is
**Proved**
- The heat and water budgets close exactly. They're kept in whole joules per square metre and whole
  nanometres. That the amounts moved are the ones that the physics asks for is only tested.
- A month's contributions add up exactly to its total. Printing them is only tested.
- A month has a reading from each mission that's in flight and not in an outage, and from no other.
  The record is empty exactly when there's none. The readings' values are only tested.
- A threshold is the lowest one that's passed by no more than the asked share of the trials that set
  it, counting one more trial as an alarm. Trials that set thresholds and trials that are counted
  have different random streams. That the right trials reach each threshold, and hold no
  acceleration, is only tested.

**Checked on every step:** no glacier group loses more ice than it has.

**Tested**
- The physics, against solutions on paper, and against its equations on generated planets. The
  budgets also close when they're rebuilt from the printed temperatures and heights.
- The swings' and the errors' statistics, the ties between missions, and the fit, against exact
  arithmetic.
- False alarms come at the asked rate, and detection rates match theory for white noise.
- A short record's result uses nothing later, and a seed repeats its results.

Time grows with months × trials. The example takes 0.2 s on four cores, and stretched to 10,000
years it takes 30 s and 300 MB.
