// What several modules' tests share.
import csv
import time { YearMonth }
import ./basics { Span }
import ./study { Study }

pub fn month(text: Str) -> YearMonth { YearMonth.parse(text) else panic("that's not a month") }

pub fn span(from: Str, to: Str) -> Span { Span { from: month(from), to: month(to) } }

pub fn example() -> Study { study.parse(study.example) }

// A printed table, read back.
pub data Sheet { headings: List<Text>, rows: List<List<Text>> }

pub fn Sheet.new(text: Str) -> Sheet {
  rows = csv.rows(text, ',')
  expect rows.all(row => row.size == rows[0].size)
  Sheet { headings: rows[0], rows: rows[1..] }
}

pub fn Sheet.cell(self, row: Size, column: Str) -> Text {
  @rows[row][@headings.find_where(heading => heading == column) else panic("no such column")]
}

pub fn Sheet.number(self, row: Size, column: Str) -> F64 {
  @cell(row, column).to_float() else panic("that's not a number")
}
