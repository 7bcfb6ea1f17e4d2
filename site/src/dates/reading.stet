// Finds all the weekdays, dates and times in a piece of wording.
import time { Date }
import ./calendar { Weekday }
import ./named_days
import ./times { WrittenTime }
import ./tokens { Token, Tokens, tokens_of }

// A date as it was written, which may not be on the calendar.
pub data WrittenDate { day: Int, month: Int, year: Int? }

// Each list is in the order of the text.
pub data Reading {
  weekdays: List<Weekday> = [],
  dates: List<WrittenDate> = [],
  times: List<WrittenTime> = [],
  named_days: List<(Weekday, WrittenDate)> = [],  // The weekdays that were given for a date.
  other_numbers: List<Text> = [],
}

// A date, a time or a range of times, or a token that's in neither.
pub type Part = date(WrittenDate) | times(List<WrittenTime>) | token(Token)

pub fn Part.as_token(self) -> Token? {
  if self is :token(token) { token } else { none }
}

pub fn read_prose(text: Str) -> Reading { read_tokens(tokens_of(text)) }

// A date line has nothing else to talk about, so there "Sun" is always Sunday, and a weekday
// belongs to the date wherever it stands.
pub fn read_date_line(text: Str) -> Reading {
  spelled_out = tokens_of(text)
    .map(token => if token is :short_weekday(day) { Token.weekday(day) } else { token })
  var reading = read_tokens(spelled_out)
  if reading.dates is [date] {
    reading.named_days = reading.weekdays.map(weekday => (weekday, date))
  }

  reading
}

// An address has no days in it, since Friday Market and 15 August Road are places.
pub fn read_address(text: Str) -> Reading {
  read_tokens(tokens_of(text).map(token => if token is :weekday(_) | :month(_) | :joint('/' | '-') {
    Token.other
  } else {
    token
  }))
}

fn read_tokens(tokens: Tokens) -> Reading {
  parts = parts_of(tokens)
  named = named_days.dates_named(parts)
  var reading = Reading {}
  for at, part in parts {
    match part {
      :date(date) => reading.dates.push(date)
      :times(found) => reading.times.extend(found)
      :token(:weekday(weekday) | :short_weekday(weekday)) if named.get(at) is some(date) => {
        reading.weekdays.push(weekday)
        reading.named_days.push((weekday, date))
      }
      :token(:weekday(weekday)) => reading.weekdays.push(weekday)
      :token(:digits(digits)) => reading.other_numbers.push(digits)
      :token(_) => {}
    }
  }

  reading
}

// A full stop between two parts becomes a part too, which keeps them apart.
fn parts_of(tokens: Tokens) -> List<Part> {
  var parts = List<Part>(), at = 0
  while at < tokens.all.size {
    if tokens.stops.has(at) { parts.push(:token(:other)) }
    (part, size) = first_part(tokens.all[at..])
    parts.push(part)
    at += size
  }

  parts
}

// Returns whatever the tokens begin with, and how many of them that takes.
fn first_part(tokens: [Token]) -> (Part, Int) {
  if (first_date(tokens) else start_of_range(tokens)) is some((date, size)) {
    return (:date(date), size)
  }

  (found, size) = times.first_times(tokens) else return (:token(tokens[0]), 1)
  (:times(found), size)
}

fn first_date(tokens: [Token]) -> (WrittenDate, Int)? {
  match tokens {
    [day, :month(month), ..] | [:month(month), day, ..] => {
      year = first_year(tokens[2..])
      (WrittenDate { day: try day_of(day), month, year: year?.0 }, 2 + (year?.1 else 0))
    }
    [:digits(a), :joint(mark), :digits(b), :joint(same), :digits(c), ..]
        if mark == same and mark != ':' => {
      (try numeric_date(a, b, c), 5)
    }
    else => none
  }
}

// Reads the "18–" of "18–20 February".
fn start_of_range(tokens: [Token]) -> (WrittenDate, Int)? {
  [day, dash, _, :month(_), ..] = tokens else return none
  if not dash.is_dash() { return none }
  (end, _) = try first_date(tokens[2..])
  (WrittenDate { ..end, day: try day_of(day) }, 2)
}

// A day such as 32 is kept, so that it's reported and not passed over.
fn day_of(token: Token) -> Int? {
  number = try token.number()
  if number < 100 { number } else { none }
}

fn first_year(tokens: [Token]) -> (Int, Int)? {
  match tokens {
    [:digits(digits), ..] if digits.size == 4 => (try digits.to_int(), 1)
    [:spelled(20), :spelled(rest), ..] if 10 <= rest < 100 => (2000 + rest, 2)
    [:spelled(year), ..] if year >= 2000 => (year, 1)
    else => none
  }
}

// The day comes first, as it does in India, unless the year does.
fn numeric_date(first: Str, middle: Str, last: Str) -> WrittenDate? {
  (a, month, c) = (try first.to_int(), try middle.to_int(), try last.to_int())
  match (first.size, middle.size, last.size) {
    (1..=2, 1..=2, 4) => WrittenDate { day: a, month, year: c }
    (1..=2, 1..=2, 2) => WrittenDate { day: a, month, year: 2000 + c }
    (4, 2, 2) if a >= 2000 => WrittenDate { day: c, month, year: a }
    else => none
  }
}

pub fn WrittenDate.on_calendar(self) -> Date? { Date.of(try @year, @month, @day) }

const leap_year = 2000

// With no year, a date only has to be possible in some year.
pub fn WrittenDate.exists(self) -> Bool { Date.of(@year else leap_year, @month, @day) is not none }

pub fn WrittenDate.describe(self) -> Text {
  name = time.month_names.get(@month - 1) else return "day {@day} of month {@month}"
  if @year is some(year) { "{@day} {name} {year}" } else { "{@day} {name}" }
}
