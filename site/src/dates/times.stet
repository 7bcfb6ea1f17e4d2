// Reads times of day, such as "7.30 pm", "7 to 10 in the evening" and "सायं साढ़े सात बजे".
import ./calendar { Minute, half_day }
import ./tokens { Period, Token }

pub type WrittenTime =
  | exact(Minute)
  | either_half(Minute)  // It doesn't say whether it's before noon or after.
  | impossible
  | unread  // It has minutes, in a word that isn't known.

// What may be a time, and how many tokens it takes. A bare number isn't sure to be one.
data Phrase {
  hour: Int,
  minute: Int = 0,
  offset: Int = 0,
  period: Period? = none,
  is_sure: Bool = false,
  is_unread: Bool = false,
  size: Int,
}

// Returns the time that the tokens begin with, or both ends of a range, and how many tokens it
// took.
pub fn first_times(tokens: [Token]) -> (List<WrittenTime>, Int)? {
  found = try times_as_marked(tokens)
  taken = tokens[..found.1]
  if gives_period(taken) { return found }

  // With no half of the day, as in "10-13 hrs", a hyphen is only a dash.
  times_as_marked(taken.map(token => if token == :joint('-') { Token.joint('–') } else { token }))
}

pub fn gives_period(tokens: [Token]) -> Bool {
  tokens.any(token => token is :period(_) | :during(_) | :suffix(_) | :twelve(_))
}

fn times_as_marked(tokens: [Token]) -> (List<WrittenTime>, Int)? {
  var start = try first_phrase(tokens)
  rest = tokens[start.size..]
  if rest is [between, ..]
      and between.is_connective()
      and first_phrase(rest[1..], is_settled: start.period is not none) is some(end)
      and end.is_sure {
    // "संगीत संध्या ११ से २ बजे दोपहर" starts in the morning, but "संध्या ७ से प्रातः ८ बजे" lasts all night.
    if tokens[0] == :during(:sandhya)
        and end.time() is :exact(_)
        and period_of(rest[1]) != :morning {
      start.period = none
    }

    return (range(start.time(), end.time()), start.size + 1 + end.size)
  }

  if start.is_sure { ([start.time()], start.size) } else { none }
}

// `is_settled` says that the start of a range has already given the half of the day.
fn first_phrase(tokens: [Token], is_settled: Bool = false) -> Phrase? {
  period_before = period_of(try tokens.first())
  start = if period_before is none { 0 } else { 1 }
  dial = try first_dial(tokens[start..])
  if dial.period is not none { return Phrase { ..dial, size: start + dial.size } }
  var phrase = with_ending(
    Phrase { ..dial, period: period_before, size: start + dial.size },
    tokens,
    is_settled,
  )

  // "Evening 7.30" is a time, but "one evening" isn't, and nor is "दिन में दो-तीन बार".
  is_count = tokens[0] is :during(_)
    and not tokens[..phrase.size].any(token => token is :joint('.' | '-'))
    and tokens[phrase.size..] is [:word, ..]
  if dial.size > 1 and phrase.period is not none and not is_count { phrase.is_sure = true }
  phrase
}

fn period_of(token: Token) -> Period? {
  if token is :period(period) | :during(period) { period } else { none }
}

// Reads the hour and the minutes. Only noon and midnight come with their period.
fn first_dial(tokens: [Token]) -> Phrase? {
  if tokens is [:fraction(offset), next, ..] {
    return Phrase { ..(try whole_hour(next)), offset, size: 2 }
  }

  if tokens is [count, :minutes_from(sign), ..]
      and count.number() is some(minutes)
      and hour_first_dial(tokens[2..]) is some(dial) {
    return Phrase { ..dial, offset: sign * minutes, size: 2 + dial.size }
  }

  hour_first_dial(tokens)
}

fn hour_first_dial(tokens: [Token]) -> Phrase? {
  first = try tokens.first()
  hour = first.number() else return whole_hour(first)
  match tokens {
    [_, :oclock | :and_minutes, minute, :minutes, ..] if minute.number() is some(number) => Phrase {
      hour,
      minute: number,
      is_sure: true,
      size: 4,
    }
    [_, :and_minutes, :unread_minutes, ..] => Phrase { hour, is_sure: true, size: 2 }
    [_, :joint(':') | :and_minutes, minute, ..] => Phrase {
      hour,
      minute: try minute.number(),
      is_sure: true,
      size: 3,
    }
    [_, _, minute, ..] if has_hyphened_minutes(tokens) => Phrase {
      hour,
      minute: try minute.number(),
      size: 3,
    }
    // "Evening, 22.02.2027" has a date in it, and no time.
    [_, :joint('.'), _, :joint('.'), ..] | [_, :joint('-'), _, :joint('-'), ..]
      if not ends_a_time(tokens.get(5)) => none
    [_, :joint('.'), :digits(minute), ..] if minute.size == 2 => Phrase {
      hour,
      minute: try minute.to_int(),
      size: 3,
    }
    // A mark with a space beside it, as in "7: 15 pm", isn't a token.
    [:digits(digits), :digits(minute), :oclock | :suffix(_), ..]
      if are_hour_and_minutes(digits, minute) => Phrase {
        hour,
        minute: try minute.to_int(),
        size: 2,
      }
    [:spelled(_), :spelled(minute), ..] => Phrase { hour, minute, size: 2 }
    else => Phrase { hour, size: 1 }
  }
}

fn whole_hour(token: Token) -> Phrase? {
  if token is :twelve(period) { return Phrase { hour: 12, period, is_sure: true, size: 1 } }
  Phrase { hour: try token.number(), size: 1 }
}

// A date can be followed by "evening" or "at night", but not by one of these.
pub fn ends_a_time(token: Token?) -> Bool { token is some(:oclock | :suffix(:am | :pm)) }

// Whether the tokens begin with something like "7-30", which can't be a range of hours.
pub fn has_hyphened_minutes(tokens: [Token]) -> Bool {
  [:digits(hour), :joint('-'), :digits(minute), ..] = tokens else return false
  begins_something_else = match tokens[3..] {
    [:month(_) | :may | :of_may | :joint(':' | '.' | '/') | :and_minutes, ..] => true
    [:joint(_), :digits(year), ..] => year.size == 4
    else => false
  }

  are_hour_and_minutes(hour, minute) and not begins_something_else
}

// Whether the second number can only be minutes, and not another hour of a twelve-hour clock.
fn are_hour_and_minutes(hour: Str, minute: Str) -> Bool {
  hour.to_int() is some(1..=12) and minute.size == 2 and minute.to_int() is some(0 | 13..=59)
}

// Takes in the words after the number, such as "o'clock in the evening".
fn with_ending(take phrase: Phrase, tokens: [Token], is_settled: Bool) -> Phrase {
  if tokens[phrase.size..] is [:oclock, ..] {
    phrase.is_sure = true
    phrase.size += 1
  }

  if tokens[phrase.size..] is [:unread_minutes, ..] {
    phrase.is_unread = true
    phrase.size += 1
  }

  rest = tokens[phrase.size..]
  if rest is [:suffix(period), ..] {
    return Phrase { ..phrase, period, is_sure: true, size: phrase.size + 1 }
  }

  // A period after the number may be about what comes next, as in "सायं ६ से ७ बजे, दिन में हल्दी".
  is_ours = match (phrase.period, rest) {
    (none, [:period(_), ..]) if phrase.is_sure or not has_hyphened_minutes(tokens) => true
    (none, [:during(_), :word, ..]) => not is_settled
    (none | some(:sandhya), [:period(_) | :during(_), ..]) => not is_needed_by_next_time(rest)
    else => false
  }

  if is_ours {
    Phrase { ..phrase, period: period_of(rest[0]), size: phrase.size + 1 }
  } else {
    phrase
  }
}

// The tokens begin with a period. In a list of times, each period is for the time after it, unless
// the list ends with one.
fn is_needed_by_next_time(tokens: [Token]) -> Bool {
  var rest = tokens
  while rest is [:period(_) | :during(_), ..] {
    rest = rest[1..]
    dial = first_dial(rest) else return false
    size = rest.find_where(token => not is_in_dials(token)) else rest.size
    if dial.hour > 12 or (dial.size == 1 and not rest[..size].has(:oclock)) { return false }
    rest = rest[size..]
  }

  rest is not [:suffix(_), ..]
}

// Whether this could be part of "साढ़े सात से ९:३० बजे".
fn is_in_dials(token: Token) -> Bool {
  token is :digits(_) | :spelled(_) | :joint(_) | :fraction(_) | :oclock | :to | :also
    or token is :and_minutes | :minutes | :unread_minutes | :minutes_from(_)
}

fn Phrase.time(self) -> WrittenTime {
  if @is_unread { return :unread }
  if @hour > 23 or @minute > 59 or @offset.abs() > 59 { return :impossible }
  minute = (@hour * 60 + @minute + @offset).floor_mod(2 * half_day)
  is_24_hour = @hour == 0 or @hour > 12
  dial = minute % half_day
  if is_24_hour and @period == :sandhya { return :exact(minute) }
  period = @period else return if is_24_hour { :exact(minute) } else { :either_half(dial) }

  readings: List<Int> = if is_24_hour { [minute] } else { [dial, dial + half_day] }

  // "10 minutes to 12 pm" is before noon, since am and pm go with the hour that's named.
  shift = if period is :am | :pm { @offset } else { 0 }
  meant = readings.first_where(
    reading => is_during(period, (reading - shift).floor_mod(2 * half_day) / 60)
  )
  :exact(meant else return :impossible)
}

// No period lasts more than twelve hours, so only one reading of a dial can fall in it.
table is_during(period: Period, hour: Int) -> Bool {
  :am        | 0..=11           => true
  :pm        | 12..=23          => true
  :morning   | 1..=11           => true
  :noon      | 11..=18          => true
  :afternoon | 11..=18          => true
  :evening   | 15..=23          => true
  :sandhya   | 15..=23          => true
  :daytime   | 6..=17           => true
  :night     | 0..=5 or 18..=23 => true
  :midnight  | 0..=5 or 18..=23 => true
  _          | _                => false
}

// In "11 to 2 pm", the end that has no period is the one that's within twelve hours of the other.
fn range(start: WrittenTime, end: WrittenTime) -> List<WrittenTime> {
  match (start, end) {
    (:either_half(from), :exact(to)) => [moved(to, -(to - from).floor_mod(half_day)), end]
    (:exact(from), :either_half(to)) => [start, moved(from, (to - from).floor_mod(half_day))]
    else => [start, end]
  }
}

fn moved(minute: Minute, by: Int) -> WrittenTime { :exact((minute + by).floor_mod(2 * half_day)) }

pub fn WrittenTime.describe(self) -> Text {
  match self {
    :exact(minute) => calendar.write_time(minute, :english)
    :either_half(minute) => calendar.write_dial(minute)
    :impossible => "an impossible time"
    :unread => "a time that can't be read"
  }
}
