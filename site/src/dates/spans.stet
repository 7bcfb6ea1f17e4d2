// The days that an event lasts, and whether a weekday or a date is one of them.
import time { Date }
import ../language { Language, Versions }
import ./calendar { Weekday, weekday_of, write_date }
import ./reading { WrittenDate, read_date_line }

pub data Span { first: Date, last: Date }

// A main card can name an event whose date is written only in the other language.
pub fn span_of(date_line: Versions, language: Language) -> Span? {
  read_span(date_line.get(language)) else read_span(date_line.get(language.other()))
}

fn read_span(text: Str) -> Span? {
  var days = List<Date>()
  for date in read_date_line(text).dates { days.push(try date.on_calendar()) }

  Span { first: try days.min(), last: try days.max() }
}

pub fn Span.has_weekday(self, weekday: Weekday) -> Bool {
  wait = (Int(weekday) - Int(weekday_of(@first))).floor_mod(7)
  wait <= Int(@last.day_number()) - @first.day_number()
}

// A date with no year is compared by its day and month.
pub fn Span.has_date(self, written: WrittenDate) -> Bool {
  for year in @first.year..=@last.year {
    date = Date.of(written.year else year, written.month, written.day) else continue
    if @first <= date and date <= @last { return true }
  }

  false
}

pub fn Span.describe(self) -> Text {
  (from, to) = (write_date(@first, :english), write_date(@last, :english))
  if @first == @last { "is on {from}" } else { "runs from {from} to {to}" }
}
