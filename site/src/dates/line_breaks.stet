// A family breaks its lines to lay out a card, so a line break inside a date counts as a space.
import unicode
import ./listed_days { day_at }
import ./named_days { is_weekday }
import ./reading { Part, WrittenDate, day_of, first_year, parts_of, token_at }
import ./times
import ./tokens { Token, Tokens }

// Splits the text as if each of its dates were on one line.
pub fn with_dates_rejoined(text: Str, split: fn(Str) -> Tokens) -> Tokens {
  written = split(text)
  lines = unicode.split_where(text, character => character is '\n' | '\r')
  var rejoined: List<Text> = [lines[0]], breaks = 0
  for at, token in written.all {
    if token != :line_break { continue }
    breaks += 1
    last = rejoined.size - 1
    if break_at(written, at, rejoined[last], split) is some(found) and found.is_inside_date() {
      rejoined[last] += " {lines[breaks]}"
    } else {
      rejoined.push(lines[breaks])
    }
  }

  if rejoined.size == lines.size { written } else { split(rejoined.join("\n")) }
}

// A line break, with what stands on each side of it.
data Break {
  line: Str,  // The line that it ends.
  tokens_above: List<Token>,
  above: List<Part>,
  last: Int,           // The place of the last part above that isn't a connective.
  below: [Token],      // The rest of the text.
  next: [Token],       // The same, from the first token that isn't a break or a connective.
  pauses_after: Bool,  // Whether a pause follows that token.
}

// `at` is the break's place among the tokens of the whole text. Reading the line above it is slow,
// so this is none at once unless the next line could go on with a date.
fn break_at(whole: Tokens, at: Int, line: Str, split: fn(Str) -> Tokens) -> Break? {
  below = whole.all[at..]
  gap = try below.find_where(token => token != :line_break and not token.is_connective())
  next = below[gap..]
  if next[0].number() is none and next[0].month_number() is none and not is_weekday(next[0]) {
    return none
  }

  own = split(line)
  above = parts_of(own)
  last = try above.find_last_where(part => part.as_token()?.is_connective() != true)
  pauses_after = whole.has_pause(at + gap + 1)
  Break { line, tokens_above: own.all, above, last, below, next, pauses_after }
}

// The rule is that a break between a date's day, month and year counts as a space, and so does one
// in a list of days. It has three exceptions, which are numbered below.
fn Break.is_inside_date(self) -> Bool {
  match @next[0] {
    :month(_) | :may | :of_may => @is_before_month()
    // "Thursday 18⏎Friday 19 February"
    :weekday(_) | :short_weekday(_) => @follows_day()
    else => @is_before_day() or @is_before_year() or @is_in_numeric_date() or @is_between_days()
  }
}

fn Break.follows_day(self) -> Bool { day_at(@above, @last) is not none }

// "18⏎February"
fn Break.is_before_month(self) -> Bool {
  if not @follows_day() { return false }
  after_month = unbroken(@next[1..]).filter(token => token is not :joint('-' | '–'))
  not @has_own_day(after_month) and not is_verb(@next[0], after_month)
}

// "February⏎18"
fn Break.is_before_day(self) -> Bool {
  token_at(@above, @last)?.month_number() is not none and is_spare_day(@next)
}

// "18 February⏎2027"
fn Break.is_before_year(self) -> Bool { awaits_year(@above) and begins_with_year(@next) }

// "19-02-⏎2027", with the break beside either hyphen.
fn Break.is_in_numeric_date(self) -> Bool {
  below = unbroken(@below)
  for size in 1..=min(4, @above.size) {
    ending = @above[@above.size - size..].filter_map(part => part.as_token())
    if ending.size < size { break }
    joined = ending + below[..]
    if joined is [_, :joint(_), _, :joint(_), :digits(_), ..]
        and opening_dates(joined) is [date]
        and is_of_this_century(date.year) {
      return true
    }
  }

  false
}

// "18 &⏎19 February" and "February 18,⏎19 & 20"
fn Break.is_between_days(self) -> Bool {
  marks =
    @above[@last + 1..].filter_map(part => part.as_token()) + @below[..@below.size - @next.size]
  if not marks.any(mark => mark.is_connective()) and not @line.trim_end().ends_with(",") {
    return false
  }

  // A dash or a comma may only end a label, as in "Day 1 –", or begin a count, as in "– 20 rooms".
  is_plain_list = marks.any(mark => mark is :also | :to)
  dates = opening_dates(unbroken(@next))
  if not dates.is_empty() {
    return @follows_day()
      and (is_plain_list or dates.size > 1 or token_at(@above, @last - 1) != :word)
  }

  awaits_year(@above)
    and @tokens_above.last_where(token => not token.is_connective())?.number() is not none
    and is_spare_day(@next)
    and (is_plain_list or @next.get(1) != :word)
}

fn unbroken(tokens: [Token]) -> List<Token> { tokens.filter(token => token != :line_break) }

fn opening_dates(tokens: [Token]) -> List<WrittenDate> {
  if parts_of(Tokens { all: tokens }).first() is some(:dates(dates, _)) { dates } else { [] }
}

// Exception 1: a break adds no part that a date has on its own line.

// The month in "Hall 2⏎February 18" has its day. What's set off from a month, as in "February, 25
// rooms", is its day only if a year follows.
fn Break.has_own_day(self, after_month: [Token]) -> Bool {
  if after_month is [day, ..] and day_of(day) is not none and begins_with_year(after_month[1..]) {
    return true
  }

  not @pauses_after and is_spare_day(@next[1..])
}

// Whether they begin with a number that could be a day, and isn't the start of something else.
fn is_spare_day(tokens: [Token]) -> Bool {
  day = day_of(tokens.first() else return false) else return false
  if begins_with_year(tokens[1..]) { return true }

  // There's no hour in "February 5 in the evening", and only one in "February 18 - 9 pm".
  is_hour = match tokens.get(1) {
    some(:joint(':' | '.') | :oclock | :and_minutes) => true
    some(:suffix(:morning | :afternoon | :evening | :night)) => false
    else => day <= 12
  }

  first_year(tokens) is none
    and opening_dates(tokens).is_empty()
    and not (is_hour and times.first_times(tokens) is not none)
}

// Whether these end with a date that has no year. Some dates are read only once they have one, as
// "May second" is, and the 25 of "February 18, 25".
fn awaits_year(parts: [Part]) -> Bool {
  match parts.last_where(part => not is_in_list_of_days(part)) {
    some(:dates(dates, _)) => dates[0].year is none
    some(:token(:may)) => true
    else => false
  }
}

fn is_in_list_of_days(part: Part) -> Bool {
  part is :token(token) and (token.is_connective() or day_of(token) is not none)
}

// Exception 2: a year that begins a line is from 2000 to 2099.

fn begins_with_year(tokens: [Token]) -> Bool {
  is_of_this_century(first_year(tokens)?.0) and opening_dates(tokens).is_empty()
}

// Any other number at the start of a line is more likely a telephone's or a house's.
fn is_of_this_century(year: Int?) -> Bool { year is some(2000..=2099) }

// Exception 3: "May" on the next line is a month only when such a year follows. In a date line it's
// already a plain month, so this doesn't apply.

fn is_verb(month: Token, after_month: [Token]) -> Bool {
  month is :may | :of_may and not begins_with_year(after_month)
}
