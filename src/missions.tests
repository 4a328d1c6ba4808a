import math
import ./helpers { span }
import ./land { Swing }
import ./amounts

fn mission(name: Name, offset_spread_mm: Spread, noise_mm: Spread) -> Mission {
  Mission { name, flight: span("2000-01", "2000-12"), offset_spread_mm, noise_mm }
}

// Two missions' offsets, their first noise and two months of land water, each in units of its own
// standard deviation.
fn standard_draws(trial: Trial) -> List<F64> {
  var flown = instruments([mission("a", 3.0, 2.0), mission("b", 7.0, 5.0)], trial)
  swing = Swing { spread_mm: 1.0, memory_months: 0.0, period_months: none }
  stored = land.stored([swing], 2, trial)
  [
    flown[0].offset_mm / 3.0,
    flown[1].offset_mm / 7.0,
    (flown[0].measure(0.0) - flown[0].offset_mm) / 2.0,
    (flown[1].measure(0.0) - flown[1].offset_mm) / 5.0,
    amounts.float_mm(stored[0]),
    amounts.float_mm(stored[1]),
  ]
}

test "no error or swing follows another, within a trial or between trials for different purposes" {
  by_trial = List.filled_by(2500, at => {
    trial.Purpose.all.flat_map(purpose => standard_draws(Trial {
      seed: 1,
      purpose,
      number: at + 1,
    }))
  })

  // Chance moves a variance by about 0.03, and a correlation by about 0.02.
  series = List.filled_by(18, at => by_trial.map(draws => draws[at]))
  for i, one in series {
    expect (math.dot(one, one) / 2500.0).is_near(1.0, 0.12)
    for other in series[..i] { expect (math.dot(one, other) / 2500.0).is_near(0.0, 0.09) }
  }
}
