// A family breaks its lines to lay out a card, so a line break inside a date counts as a space.
import unicode
import ./listed_days { day_at }
import ./named_days { is_weekday }
import ./reading { Part, WrittenDate, day_of, first_year, parts_of, token_at }
import ./times
import ./tokens { Token, Tokens }

// Splits the text as if each of its dates were on one line.
pub fn with_dates_rejoined(text: Str, split: fn(Str) -> Tokens) -> Tokens {
  written = split(text)
  lines = unicode.split_where(text, character => character is '\n' | '\r')
  var rejoined: List<Text> = [lines[0]], breaks = 0
  for at, token in written.all {
    if token != :line_break { continue }
    breaks += 1
    last = rejoined.size - 1
    if is_inside_date(rejoined[last], written, at, split) {
      rejoined[last] += " {lines[breaks]}"
    } else {
      rejoined.push(lines[breaks])
    }
  }

  if rejoined.size == lines.size { written } else { split(rejoined.join("\n")) }
}

// `at` is the break's place among the tokens of the whole text, and `line` is the line that it
// ends.
fn is_inside_date(line: Str, whole: Tokens, at: Int, split: fn(Str) -> Tokens) -> Bool {
  below = whole.all[at..]
  gap = below.find_where(token => token != :line_break and not token.is_dash()) else return false
  next = below[gap..]
  if next[0].number() is none and next[0].month_number() is none and not is_weekday(next[0]) {
    return false
  }

  own = split(line)
  parts = parts_of(own)
  last = parts.find_last_where(part => part.as_token()?.is_dash() != true) else return false
  ends_with_day = day_at(parts, last) is not none
  if next[0].month_number() is not none {
    return ends_with_day and is_spare_month(next, is_set_off: whole.pauses.has(at + gap + 1))
  }

  if token_at(parts, last)?.month_number() is not none and is_spare_day(next) { return true }
  if awaits_year(parts) and begins_with_year(next) { return true }
  if splits_numeric_date(parts, below) { return true }

  // All that's left is a list of days that share a month.
  if is_weekday(next[0]) { return ends_with_day }
  marks = parts[last + 1..].filter_map(part => part.as_token()) + below[..gap]
  if not marks.any(mark => mark.is_dash()) and not line.trim_end().ends_with(",") { return false }

  // A dash or a comma may only end a label, as in "Day 1 –", or begin a count, as in "– 20 rooms".
  is_plain_list = marks.any(mark => mark is :also | :to)
  dates = opening_dates(unbroken(next))
  if not dates.is_empty() {
    return ends_with_day and (is_plain_list or dates.size > 1 or token_at(parts, last - 1) != :word)
  }

  awaits_year(parts)
    and own.all.last_where(token => not token.is_dash())?.number() is not none
    and is_spare_day(next)
    and (is_plain_list or next.get(1) != :word)
}

// Whether the tokens begin with a month that has no day of its own, as "February 2027" does. What's
// set off from it, as in "February, 25 rooms", is its day only if a year follows.
fn is_spare_month(tokens: [Token], is_set_off: Bool) -> Bool {
  onward = unbroken(tokens).filter(token => token is not :joint('-' | '–'))
  if onward.size > 1 and day_of(onward[1]) is not none and begins_with_year(onward[2..]) {
    return false
  }

  (is_set_off or not is_spare_day(tokens[1..]))
    and (tokens[0] is :month(_) or begins_with_year(onward[1..]))
}

// Whether they begin with a number that could be a day, and isn't the start of something else.
fn is_spare_day(tokens: [Token]) -> Bool {
  day = day_of(tokens.first() else return false) else return false
  if begins_with_year(tokens[1..]) { return true }

  // There's no hour in "February 5 in the evening", and only one in "February 18 - 9 pm".
  is_hour = match tokens.get(1) {
    some(:joint(':' | '.') | :oclock | :and_minutes) => true
    some(:suffix(:morning | :afternoon | :evening | :night)) => false
    else => day <= 12
  }

  first_year(tokens) is none
    and opening_dates(tokens).is_empty()
    and not (is_hour and times.first_times(tokens) is not none)
}

// Whether these end with a date that has no year. Some dates are read only once they have one, as
// "May second" is, and the 25 of "February 18, 25".
fn awaits_year(parts: [Part]) -> Bool {
  match parts.last_where(part => not is_in_list_of_days(part)) {
    some(:dates(dates, _)) => dates[0].year is none
    some(:token(:may)) => true
    else => false
  }
}

fn is_in_list_of_days(part: Part) -> Bool {
  part is :token(token) and (token.is_dash() or day_of(token) is not none)
}

fn begins_with_year(tokens: [Token]) -> Bool {
  is_of_this_century(first_year(tokens)?.0) and opening_dates(tokens).is_empty()
}

// Any other number at the start of a line is more likely a telephone's or a house's.
fn is_of_this_century(year: Int?) -> Bool { year is some(2000..=2099) }

// Whether the break is beside a hyphen of "19-02-2027".
fn splits_numeric_date(parts: [Part], below: [Token]) -> Bool {
  for size in 1..=min(4, parts.size) {
    above = parts[parts.size - size..].filter_map(part => part.as_token())
    joined = above + unbroken(below)
    if above.size == size
        and joined is [_, :joint(_), _, :joint(_), :digits(_), ..]
        and opening_dates(joined) is [date]
        and is_of_this_century(date.year) {
      return true
    }
  }

  false
}

fn unbroken(tokens: [Token]) -> List<Token> { tokens.filter(token => token != :line_break) }

fn opening_dates(tokens: [Token]) -> List<WrittenDate> {
  if parts_of(Tokens { all: tokens }).first() is some(:dates(dates, _)) { dates } else { [] }
}
