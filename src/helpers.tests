// What several modules' tests share.
import csv
import random { Rng }
import time { YearMonth }
import ./analysis { Analysis }
import ./basics { Span }
import ./forcing { Eruption, Heating, Point, Scenario }
import ./missions { Mission }
import ./ocean { Layer, Ocean }
import ./planet { Planet }
import ./record { Readings }
import ./study { Plan, Study }
import ./threshold
import ./trial

pub fn month(text: Str) -> YearMonth { YearMonth.parse(text) else panic("that's not a month") }

pub fn span(from: Str, to: Str) -> Span { Span { from: month(from), to: month(to) } }

pub fn example() -> Study { study.parse(study.example) }

// The example, cut down to 1990 to 2004 and one scenario.
pub fn short_study(trials: trial.Number, threshold_trials: trial.Number) -> Study {
  whole = example()
  Study {
    ..whole,
    period: span("1990-01", "2004-12"),
    scenarios: whole.scenarios[..1],
    missions: [
      Mission {
        name: "a",
        flight: span("1993-01", "1997-06"),
        offset_spread_mm: 5.0,
        noise_mm: 2.0,
      },
      Mission { name: "b", flight: span("1997-01", "2000-12"), offset_mm: 40.0, noise_mm: 2.0 },
      Mission {
        name: "c",
        flight: span("2001-07", "2004-12"),
        offset_mm: 9.0,
        offset_spread_mm: 5.0,
      },
    ],
    detection: Plan { trials, threshold_trials },
  }
}

// The same trials, with nothing that drives the sea.
pub fn without_heating(heated: Study) -> Study {
  nothing = Point { month: month("1990-01"), w_per_m2: 0.0 }
  Study {
    ..heated,
    planet: Planet { ..heated.planet, glaciers: [] },
    scenarios: [Scenario { name: "nothing", heating: [nothing] }],
    eruptions: [],
  }
}

// With no feedback, level heating raises the sea by the same amount every month.
pub fn steady_study(w_per_m2: Heating) -> Study {
  period = span("2000-01", "2011-12")
  layer = Layer { thickness_m: 50.0, expansion_per_k: 2e-4, mixing_cm2_per_s: none }
  Study {
    period,
    planet: Planet {
      feedback_w_per_m2_k: 0.0,
      ocean: Ocean { mixing_cm2_per_s: 1.0, layers: [layer] },
    },
    scenarios: [Scenario { name: "level", heating: [Point { month: period.from, w_per_m2 }] }],
    missions: [Mission { name: "perfect", flight: period }],
    detection: Plan { trials: 20, threshold_trials: 19 },
  }
}

pub fn random_part(whole: Span, edit rng: Rng) -> Span {
  months = whole.months()
  (one, other) = (months[rng.below(months.size)], months[rng.below(months.size)])
  Span { from: min(one, other), to: max(one, other) }
}

// Up to five missions, which may start late, overlap, outlive their successors or leave gaps.
pub fn random_fleet(period: Span, edit rng: Rng) -> List<Mission> {
  fleet = List.filled_by(rng.between(1, 5), at => {
    flight = random_part(period, edit rng)
    var outages = List.filled_by(rng.below(3), _ => random_part(flight, edit rng))
    if rng.below(3) == 0 {
      outages.push(Span { from: flight.from, to: random_part(flight, edit rng).from })
    }

    Mission {
      name: "m{at}",
      flight,
      outages,
      offset_mm: F64(rng.between(-50, 50)),
      offset_spread_mm: F64(rng.below(4)),
      noise_mm: F64(rng.below(4)),
    }
  })

  fleet.sorted_by(mission => mission.flight.from)
}

// The example's planet and scenarios for eight years, with any fleet, eruptions and plan.
pub fn random_study(edit rng: Rng) -> Study {
  whole = example()
  period = span("1992-01", "1999-12")
  Study {
    ..whole,
    period,
    eruptions: List.filled_by(rng.below(3), _ => Eruption {
      month: random_part(span("1990-01", "2001-12"), edit rng).from,
      cooling_w_per_m2: 3.0,
    }),
    land_water: whole.land_water[..rng.below(3)],
    missions: random_fleet(period, edit rng),
    detection: Plan {
      trials: rng.between(1, 12),
      threshold_trials: rng.between(9, 15),
      false_alarm_percent: threshold.Percent.units(rng.between(100_000, 900_000)),
      target_percent: 95,
    },
    seed: rng.between(-1000, 1000),
  }
}

// It may leave out any of the missions, and begin before the period, in a gap or after the end.
pub fn random_analysis(drawn: Study, edit rng: Rng) -> Analysis {
  from = random_part(span("1991-01", "2000-06"), edit rng).from
  Analysis {
    name: "drawn",
    leave_out: drawn.missions.filter(_ => rng.below(4) == 0).map(mission => mission.name),
    from: if rng.below(2) == 0 { from } else { none },
    remove_land_water_percent: [0.0, 100.0, 100.0 * rng.float()][rng.below(3)],
    remove_eruptions_percent: [0.0, 100.0, 100.0 * rng.float()][rng.below(3)],
    fit_offsets: rng.below(2) == 0,
    yearly_means: rng.below(2) == 0,
  }
}

// Up to seven missions that read at random, so seldom that they rarely meet or in most months.
pub fn random_readings(months: Size, edit rng: Rng) -> List<Readings> {
  (count, one_in) = (rng.between(1, 7), rng.between(2, 16))
  List.filled_by(months, _ => List.filled_by(count, _ => {
    if rng.below(one_in) == 0 { some(20.0 * rng.normal()) } else { none }
  }))
}

// Up to five missions that take turns, and now and then overlap or miss a month. So a year has
// about the 11 months that a mean needs, in one chain or in several that a later month may link.
pub fn random_relay(months: Size, edit rng: Rng) -> List<Readings> {
  (count, one_in) = (rng.between(1, 5), rng.between(6, 30))
  var on_duty = 0
  List.filled_by(months, _ => {
    if rng.below(one_in) == 0 { on_duty = rng.below(count) }
    is_gap = rng.below(one_in) == 0
    List.filled_by(count, place => {
      is_measuring = not is_gap and (place == on_duty or rng.below(4 * one_in) == 0)
      if is_measuring { some(20.0 * rng.normal()) } else { none }
    })
  })
}

// Twelve months' heights that add up to nothing, of which none is further from 0 than 1 mm.
pub fn random_season(edit rng: Rng) -> List<F64> {
  half = List.filled_by(6, _ => 2.0 * rng.float() - 1.0)
  half + half.map(mm => -mm)
}

// A printed table, read back.
pub data Sheet { headings: List<Text>, rows: List<List<Text>> }

pub fn Sheet.new(text: Str) -> Sheet {
  rows = csv.rows(text, ',')
  expect rows.all(row => row.size == rows[0].size)
  Sheet { headings: rows[0], rows: rows[1..] }
}

pub fn Sheet.cell(self, row: Size, column: Str) -> Text {
  @rows[row][@headings.find_where(heading => heading == column) else panic("no such column")]
}

pub fn Sheet.number(self, row: Size, column: Str) -> F64 {
  @cell(row, column).to_float() else panic("that's not a number")
}
