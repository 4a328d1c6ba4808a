// The names and spans of time that every part of a study uses.
import json { Json }
import time { YearMonth }

// A name goes into column headings, and missions' names are joined by +.
pub type Name = Text where is_name(it), "can't be blank, or hold a + or a control character"

pub fn is_name(text: Str) -> Bool {
  not text.is_blank() and not text.has('+') and not text.chars.any(c => c.is_unsafe_to_print())
}

pub fn are_distinct(names: [Text]) -> Bool { Set.of(names).size == names.size }

// A run of months, which includes both of its ends.
pub data Span is Json { from: YearMonth, to: YearMonth }
  where from.months_until(to) >= 0, "ends before it begins"

pub fn Span.months(self) -> List<YearMonth> {
  claim result.size == @size()
  claim every at, month in result { @from.months_until(month) == at }

  @from.through(@to)
}

pub fn Span.size(self) -> Size { @from.months_until(@to) + 1 }

pub fn Span.has(self, month: YearMonth) -> Bool {
  @from.months_until(month) >= 0 and month.months_until(@to) >= 0
}

pub fn Span.encloses(self, inner: Span) -> Bool {
  claim result == (is_within(inner.from, self) and is_within(inner.to, self))

  @has(inner.from) and @has(inner.to)
}

pub spec fn is_within(month: YearMonth, span: Span) -> Bool {
  (month.year > span.from.year or (month.year == span.from.year and month.month >= span.from.month))
    and (month.year < span.to.year or (month.year == span.to.year and month.month <= span.to.month))
}
