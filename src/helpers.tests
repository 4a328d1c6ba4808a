// What several modules' tests share.
import time { YearMonth }
import ./basics { Span }

pub fn month(text: Str) -> YearMonth { YearMonth.parse(text) else panic("that's not a month") }

pub fn span(from: Str, to: Str) -> Span { Span { from: month(from), to: month(to) } }
