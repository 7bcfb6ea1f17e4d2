// Finds all the weekdays, dates and times in a piece of wording.
import time { Date }
import ./calendar { Weekday }
import ./line_breaks { with_dates_rejoined }
import ./listed_days
import ./named_days
import ./ranges
import ./times { WrittenTime }
import ./tokens { Token, Tokens, tokens_of }
import ./twelves { mark_twelves, time_line_tokens }

// A date as it was written, which may not be on the calendar.
pub data WrittenDate { day: Int, month: Int, year: Int? }

// Each list is in the order of the text.
pub data Reading {
  weekdays: List<Weekday> = [],
  dates: List<WrittenDate> = [],
  times: List<WrittenTime> = [],
  named_days: List<(Weekday, WrittenDate)> = [],  // The weekdays that were given for a date.
  other_numbers: List<Text> = [],
}

// A date or a time, or a list or range of them, or a token that's in neither.
pub type Part =
  | dates(days: List<WrittenDate>, is_range: Bool)
  | times(List<WrittenTime>)
  | token(Token)

pub fn token_at(parts: [Part], at: Int) -> Token? { (try parts.get(at)).as_token() }

pub fn Part.as_token(self) -> Token? {
  if self is :token(token) { token } else { none }
}

pub fn read_prose(text: Str) -> Reading { read_tokens(with_dates_rejoined(text, tokens_of)) }

// An invocation may quote a verse, so there a colon alone doesn't make a time.
pub fn read_invocation(text: Str) -> Reading {
  var written = with_dates_rejoined(text, tokens_of), at = 0
  while at < written.all.size {
    rest = written.all[at..]
    if times.first_times(rest) is some((_, size))
        and (times.gives_period(rest[..size]) or rest[..size].has(:oclock)) {
      at += size
      continue
    }

    is_by_colon = written.all.get(at - 1) == :joint(':') or rest.get(1) == :joint(':')
    if is_by_colon and rest[0] is :digits(digits) { written.all[at] = :verse(digits) }
    at += 1
  }

  read_tokens(written)
}

// A time line is about one event, so "प्रातः संगीत संध्या ११ बजे" is in the morning.
pub fn read_time_line(text: Str) -> Reading {
  var written = with_dates_rejoined(text, time_line_tokens)
  if written.all is [:period(_) | :during(_), :word, ..]
      and written.all[1..].find_where(token => token != :word) is some(words)
      and written.all[1 + words] == :during(:sandhya) {
    written.all[1 + words] = written.all[0]
    written.all[0] = :other
  }

  mark_twelves(edit written)
  parts = parts_of(written)
  Reading { ..read_parts(parts, named_days.dates_named(parts)), other_numbers: line_numbers(parts) }
}

// A date line has nothing else to talk about, so there weekdays pair off with as many dates
// wherever they stand.
pub fn read_date_line(text: Str) -> Reading {
  parts = parts_of(with_dates_rejoined(text, date_line_tokens))
  var named = named_days.dates_named(parts)
  named.retain((at, _) => named_days.has_own_date(parts, at))
  var reading = Reading { ..read_parts(parts, named), other_numbers: line_numbers(parts) }
  if reading.weekdays.size == reading.dates.size {
    reading.named_days =
      List.filled_by(reading.dates.size, i => (reading.weekdays[i], reading.dates[i]))
  }

  reading
}

// In a date line, "Sun" is always Sunday and "May" is always a month.
fn date_line_tokens(line: Str) -> Tokens {
  var written = tokens_of(line)
  for edit token in written.all {
    match token {
      :short_weekday(day) => token = :weekday(day)
      :may | :of_may => token = :month(5)
      else => {}
    }
  }

  written
}

// The numbers that are left over in a date or time line can stop a card, so they go by their
// values: "ten" is 10, and "पौने ग्यारह" has the numbers of "10.45".
fn line_numbers(parts: [Part]) -> List<Text> {
  var numbers = List<Text>()
  for at, part in parts {
    token = part.as_token() else continue
    match (token_at(parts, at - 1), token.number()) {
      (some(:fraction(offset)), some(hour)) if offset < 0 =>
        numbers += ["{if hour == 1 { 12 } else { hour - 1 }}", "{60 + offset}"]
      (some(:fraction(offset)), some(hour)) => numbers += ["{hour}", "{offset}"]
      (_, some(number)) => numbers.push("{number}")
      (_, none) => if token is :digits(too_long) { numbers.push(too_long) }
    }
  }

  numbers
}

// An address has no days in it, since Friday Market and 15 August Road are places.
pub fn read_address(text: Str) -> Reading {
  written = tokens_of(text)
  kept = List.filled_by(written.all.size, at => match written.all[at] {
    :joint('-') if at > 0 and could_be_time(written.all, at - 1) => written.all[at]
    :weekday(_) | :month(_) | :may | :of_may | :joint('/' | '-' | '–') => Token.other
    else => written.all[at]
  })

  read_tokens(Tokens { ..written, all: kept })
}

// "7-30, Morning Glory Lane" is a house.
fn could_be_time(tokens: [Token], at: Int) -> Bool {
  if not times.has_hyphened_minutes(tokens[at..]) { return false }
  tokens.get(at - 1) is some(:period(_) | :during(_))
    or tokens[at + 3..] is not [:word, ..] | [:period(_) | :during(_), :word, ..]
}

fn read_tokens(tokens: Tokens) -> Reading {
  parts = parts_of(tokens)
  read_parts(parts, named_days.dates_named(parts))
}

fn read_parts(take parts: List<Part>, take named: Map<Int, WrittenDate>) -> Reading {
  ranges.fill_in(edit parts, edit named)
  var reading = Reading {}
  for at, part in parts {
    match part {
      :dates(found, _) => reading.dates.extend(found)
      :times(found) => reading.times.extend(found)
      :token(:weekday(weekday) | :short_weekday(weekday)) if named.get(at) is some(date) => {
        reading.weekdays.push(weekday)
        reading.named_days.push((weekday, date))
      }
      :token(:weekday(weekday)) => reading.weekdays.push(weekday)
      :token(:digits(digits) | :verse(digits)) => reading.other_numbers.push(digits)
      :token(_) => {}
    }
  }

  reading
}

// A full stop between two parts becomes a part too, which keeps them apart.
pub fn parts_of(tokens: Tokens) -> List<Part> {
  var parts = List<Part>(), at = 0
  while at < tokens.all.size {
    if tokens.has_stop(at) { parts.push(:token(:other)) }
    (part, size) = part_at(tokens, at)

    // A dash before a month isn't a token, but the one in "February 28 – March 2" makes a range.
    if tokens.has(:dash, at) and parts[..] is [.., :dates(_, _)] and part is :dates(_, _) {
      parts.push(:token(:joint('–')))
    }

    parts.push(part)
    at += size
  }

  listed_days.with_days_before(parts)
}

// Returns whatever begins there, and how many tokens that takes.
pub fn part_at(tokens: Tokens, at: Int) -> (Part, Int) {
  rest = tokens.all[at..]
  match (dates_at(tokens, at), times.first_times(rest)) {
    // The ranges "7-30 - 10 pm" and "7 - 10-30 pm" only begin like dates.
    (some((dates, end)), some((found, size)))
      if dates[0].month is not 1..=12 or times.ends_a_time(rest.get(end)) => (:times(found), size)
    (some((dates, size)), _) => {
      is_range = dates.size == 2 and rest[..size].any(token => token.marks_range())
      (:dates(dates, is_range), size)
    }
    (none, some((found, size))) => (:times(found), size)
    (none, none) => (:token(rest[0]), 1)
  }
}

// "May" is also a verb, so its date ends at a full stop, and a day in words needs "of" or a year.
fn dates_at(tokens: Tokens, at: Int) -> (List<WrittenDate>, Int)? {
  found = try first_dates(tokens.all[at..])
  if not tokens.all[at..at + found.1].any(token => token is :may | :of_may) { return found }

  var end = at + 1
  while end < at + found.1 and not tokens.has_stop(end) { end += 1 }

  phrase = tokens.all[at..end]
  (dates, size) = try first_dates(phrase)
  is_spelled = phrase.any(token => token is :spelled(_))
  if is_spelled and dates[0].year is none and not phrase.has(:of_may) { return none }
  (dates, size)
}

// Reads a date, or all of those in "18–20 February" or "February 18, 19 & 20".
fn first_dates(tokens: [Token]) -> (List<WrittenDate>, Int)? {
  if month_first_dates(tokens) is some(found) { return found }
  if first_date(tokens) is some((date, size)) {
    // The 2 of "Gate 2, February 19, 2027" isn't the day.
    is_stray = date.year is none
      and month_first_dates(tokens[1..]) is some((dates, _))
      and dates[0].year is not none
    return if is_stray { none } else { ([date], size) }
  }

  [day, between, _, month, ..] = tokens else return none
  if not between.is_connective() or month.month_number() is none { return none }
  (end, size) = try first_date(tokens[2..])
  ([WrittenDate { ..end, day: try day_of(day) }, end], 2 + size)
}

fn month_first_dates(tokens: [Token]) -> (List<WrittenDate>, Int)? {
  [name, number, ..] = tokens else return none
  (month, first_day) = (try name.month_number(), try day_of(number))
  (later_days, size) = listed_days.days_after(first_day, tokens[2..])
  year = first_year(tokens[2 + size..])
  dates = ([first_day] + later_days).map(day => WrittenDate { day, month, year: year?.0 })
  (dates, 2 + size + (year?.1 else 0))
}

fn first_date(tokens: [Token]) -> (WrittenDate, Int)? {
  match tokens {
    [day, month, ..] if month.month_number() is some(number) =>
      worded_date(day, number, tokens[2..])
    // "18-19-20 February" is three days.
    [a, _, b, _, c, month, ..] if month.month_number() is not none and are_in_a_row(a, b, c) => none
    [:digits(a), :joint(mark), :digits(b), :joint(next), :digits(c), ..]
        if (mark, next) is ('.', '.') | ('/', '/') | ('-' | '–', '-' | '–') => {
      (try numeric_date(a, b, c), 5)
    }
    else => none
  }
}

fn are_in_a_row(first: Token, second: Token, third: Token) -> Bool {
  day_of(first) is some(day) and day_of(second) == day + 1 and day_of(third) == day + 2
}

fn worded_date(day: Token, month: Int, rest: [Token]) -> (WrittenDate, Int)? {
  year = first_year(rest)
  (WrittenDate { day: try day_of(day), month, year: year?.0 }, 2 + (year?.1 else 0))
}

// A day such as 32 is kept, so that it's reported and not passed over.
pub fn day_of(token: Token) -> Int? {
  number = try token.number()
  if number < 100 { number } else { none }
}

pub fn first_year(tokens: [Token]) -> (Int, Int)? {
  match tokens {
    [:digits(digits), ..] if digits.size == 4 => (try digits.to_int(), 1)
    [:spelled(20), :spelled(rest), ..] if 10 <= rest < 100 => (2000 + rest, 2)
    [:spelled(year), ..] if year >= 2000 => (year, 1)
    else => none
  }
}

// The day comes first, as it does in India, unless the year does.
fn numeric_date(first: Str, middle: Str, last: Str) -> WrittenDate? {
  (a, month, c) = (try first.to_int(), try middle.to_int(), try last.to_int())
  match (first.size, middle.size, last.size) {
    (1..=2, 1..=2, 4) => WrittenDate { day: a, month, year: c }
    (1..=2, 1..=2, 2) => WrittenDate { day: a, month, year: 2000 + c }
    (4, 2, 2) if a >= 2000 => WrittenDate { day: c, month, year: a }
    else => none
  }
}

pub fn WrittenDate.on_calendar(self) -> Date? {
  claim every date: Date {
    (result == date) == (@year == Int(date.year) and @month == date.month and @day == date.day)
  }

  Date.of(try @year, @month, @day)
}

const leap_year = 2000

// With no year, a date only has to be possible in some year.
pub fn WrittenDate.exists(self) -> Bool {
  claim if @year is none {
    result == any year: Int { Date.of(year, @month, @day) is not none }
  } else {
    result == (@on_calendar() is not none)
  }

  Date.of(@year else leap_year, @month, @day) is not none
}

pub fn WrittenDate.describe(self) -> Text {
  name = time.month_names.get(@month - 1) else return "day {@day} of month {@month}"
  if @year is some(year) { "{@day} {name} {year}" } else { "{@day} {name}" }
}
