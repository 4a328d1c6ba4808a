// What several modules' tests share.
import csv
import random { Rng }
import time { YearMonth }
import ./basics { Span }
import ./missions { Mission }
import ./study { Study }

pub fn month(text: Str) -> YearMonth { YearMonth.parse(text) else panic("that's not a month") }

pub fn span(from: Str, to: Str) -> Span { Span { from: month(from), to: month(to) } }

pub fn example() -> Study { study.parse(study.example) }

pub fn random_part(whole: Span, edit rng: Rng) -> Span {
  months = whole.months()
  (one, other) = (months[rng.below(months.size)], months[rng.below(months.size)])
  Span { from: min(one, other), to: max(one, other) }
}

// Up to five missions, which may overlap, outlive their successors or leave gaps.
pub fn random_fleet(period: Span, edit rng: Rng) -> List<Mission> {
  fleet = List.filled_by(rng.between(1, 5), at => {
    flight = random_part(period, edit rng)
    Mission {
      name: "m{at}",
      flight,
      outages: List.filled_by(rng.below(3), _ => random_part(flight, edit rng)),
      offset_mm: F64(rng.between(-50, 50)),
      offset_spread_mm: F64(rng.below(4)),
      noise_mm: F64(rng.below(4)),
    }
  })

  fleet.sorted_by(mission => mission.flight.from)
}

// A printed table, read back.
pub data Sheet { headings: List<Text>, rows: List<List<Text>> }

pub fn Sheet.new(text: Str) -> Sheet {
  rows = csv.rows(text, ',')
  expect rows.all(row => row.size == rows[0].size)
  Sheet { headings: rows[0], rows: rows[1..] }
}

pub fn Sheet.cell(self, row: Size, column: Str) -> Text {
  @rows[row][@headings.find_where(heading => heading == column) else panic("no such column")]
}

pub fn Sheet.number(self, row: Size, column: Str) -> F64 {
  @cell(row, column).to_float() else panic("that's not a number")
}
