// Splits wording into the pieces that dates and times are made of. The same tokens come from either
// language and either kind of digit, so the code that reads them needn't know which it was.
import ./calendar { Weekday }
import ./marks { Marked }
import ./splitting { Words, split_words }
import ./vocabulary { is_number, meaning_of }

// संध्या is the evening, but it's also in the names of events.
pub type Period =
  | am
  | pm
  | morning
  | noon
  | afternoon
  | evening
  | sandhya
  | night
  | midnight
  | daytime

pub type Token =
  | digits(Text)
  | verse(Text)  // Digits that are no part of a date or a time, as in "Mark 10:9".
  | spelled(Int)
  | joint(Char)  // The mark between the digits of 7:30 or 19/02/2027.
  | weekday(Weekday)
  | short_weekday(Weekday)
  | month(Int)
  | may  // It's a month, or the start of a blessing.
  | of_may
  | period(Period)
  | during(Period)  // A period that often has no time with it, such as "दिन में".
  | suffix(Period)  // A period that makes a time of the number before it, as "pm" does.
  | twelve(Period)  // Noon or midnight, where that's a time by itself.
  | fraction(Int)   // Minutes to add to the hour that follows, as in "half past" or पौने.
  | tithi           // A word such as शुक्ल, after which a number is a day of the lunar month.
  | oclock
  | and_minutes
  | minutes
  | unread_minutes           // A word that isn't known stands where their number should.
  | minutes_from(sign: Int)  // It stands between the minutes and the hour, as "minutes to" does.
  | to
  | also   // "And" lists two days, where "to" makes a range of them.
  | until  // The तक that closes a range.
  | filler
  | link        // It may stand between a weekday and its date, as a bracket does.
  | loose_link  // The same, but only if the weekday is written in full.
  | line_break
  | word  // It has nothing to do with dates or times.
  | other

pub type Tokens = Marked<Token>

pub fn tokens_of(text: Str, is_time_line: Bool = false) -> Tokens {
  words = split_words(text)
  var tokens = Tokens {}, at = 0
  while at < words.all.size {
    twelve = if is_time_line { name_for_twelve(words.all[at..]) } else { none }
    (token, size) = twelve else token_at(words, at)
    carry_marks(edit tokens, words, at, size)
    (before, word, after) = (tokens.all.last(), words.all[at], words.all[at + size..])
    mark = if words.has(:full_stop, at) { '.' } else if words.has(:comma, at) { ',' } else { ' ' }
    is_aside = mark != ' ' or words.has(:bracket, at)
    if (is_aside and are_other_minutes(before, token, after))
        or (mark != ' ' and starts_afresh(before, mark, token, after)) {
      tokens.all.push(:other)
    }

    if word == "में" and size == 1 and before is some(:period(period) | :during(period)) {
      tokens.all[tokens.all.size - 1] = :during(period)
    } else if word == "को" and before is some(:month(_)) {
      tokens.add_mark(:comma)
    } else if is_idle_dash(before, token, after.first()) {
      tokens.add_mark(:dash)
    } else if token != :filler {
      tokens.all.push(token)
    }

    at += size
  }

  tokens
}

// The next token is made of `size` words, and gets the marks before them and the stops among them.
fn carry_marks(edit tokens: Tokens, words: Words, at: Int, size: Int) {
  if words.marks.get(at) is some(found) {
    for mark in found { tokens.add_mark(mark) }
  }

  for inner in at + 1..at + size {
    if words.has(:full_stop, inner) { tokens.add_mark(:inner_stop) }
  }
}

// "सायं ७ बजे, ३० मिनट की आरती" and "सायं ७ बजे (कुछ मिनट पहले पधारें)" are both on the hour.
fn are_other_minutes(before: Token?, token: Token, after: [Text]) -> Bool {
  before == :oclock
    and (token == :unread_minutes or (token.number() is not none and next_token(after) == :minutes))
}

// A time is read across most commas and full stops, but not one that begins another subject.
fn starts_afresh(before: Token?, mark: Char, token: Token, after: [Text]) -> Bool {
  match (before, token) {
    // "संध्या ५ बजे, रात्रि भोज"
    (some(:digits(_) | :spelled(_) | :oclock | :minutes), :period(_) | :during(_)) =>
      next_token(after) == :word
    // "5, A.M. Jain Hall"
    (some(:digits(_)), :suffix(:am | :pm)) => mark == ','
    // "Day 1, noon"
    (some(:digits(digits)), :suffix(:noon | :midnight)) => mark == ',' and digits.size == 1
    // "Evening 7-30. May you be with us"
    (some(:digits(_)), :may) => mark == '.' and next_token(after) is not some(:digits(_))
    else => false
  }
}

// Looks past the words that a part of the day may end with.
fn next_token(words: [Text]) -> Token? {
  first_token(words[try words.find_where(word => word is not "में" | "काल")..]).0
}

// The dashes of "Friday – 19-Feb-2027" and "सायं - ७ बजे" don't mark a range.
fn is_idle_dash(before: Token?, token: Token, after: Str?) -> Bool {
  next = after else return false
  if token is not :joint('-' | '–') { return false }
  match before {
    some(:weekday(_) | :short_weekday(_) | :period(_) | :during(_)) => true
    some(:month(_) | :may | :of_may) => next.size == 4
    else => meaning_of(next).month_number() is not none
  }
}

pub fn Token.number(self) -> Int? {
  match self {
    :digits(digits) => digits.to_int()
    :spelled(number) => number
    else => none
  }
}

pub fn Token.month_number(self) -> Int? {
  match self {
    :month(number) => number
    :may | :of_may => 5
    else => none
  }
}

// Whether this is "and", "to" or a dash, which can stand between two days or two times that share
// the rest of their words.
pub fn Token.is_connective(self) -> Bool { self == :also or @marks_range() }

pub fn Token.marks_range(self) -> Bool { self is :to | :joint('-' | '–') }

// Whether this could stand between a weekday and its date.
pub fn Token.is_link(self) -> Bool {
  self is :link
    | :loose_link
    | :line_break
    | :joint('-' | '–')
    | :period(_)
    | :during(_)
    | :suffix(_)
}

// More names for noon and midnight, which are ordinary words anywhere but in a time line.
fn name_for_twelve(words: [Text]) -> (Token, Int)? {
  match words {
    ["midday", ..] => (:suffix(:noon), 1)
    ["mid", "day", ..] => (:suffix(:noon), 2)
    ["in", "the", "noon", ..] => (:suffix(:noon), 3)
    ["mid", "night", ..] => (:suffix(:midnight), 2)
    ["दोपहर", "तक", ..] => (:period(:noon), 1)
    ["आधी" | "मध्य", "रात" | "रात्रि" | "रात्री", ..] => (:period(:midnight), 2)
    else => none
  }
}

// Returns the token that begins there, and how many words it takes.
fn token_at(words: Words, at: Int) -> (Token, Int) {
  if are_initials(words, at) { return (:word, 2) }
  if means_auspicious(words, at) { return (:word, 1) }
  if words.all[at] == "दिन" and means_auspicious(words, at + 1) { return (:loose_link, 1) }
  if means_mister(words, at) or is_relative_time(words, at) { return (:word, 1) }
  if hides_minutes(words, at) {
    return (:unread_minutes, 1 + first_token(words.all[at + 1..]).1)
  }

  first_token(words.all[at..])
}

// मि. is short for मिनट, but not in "संयोजक मि. शर्मा".
fn means_mister(words: Words, at: Int) -> Bool {
  ["मि", next, ..] = words.all[at..] else return false
  meaning_of(next) == :word and not (at > 0 and is_number(words.all[at - 1]))
}

// "Come 15 minutes before 7 pm" gives the event's time, as the Hindi for it does. But "Pheras at 15
// minutes before 7 pm" gives 6:45.
fn is_relative_time(words: Words, at: Int) -> Bool {
  [unit, "before" | "after", ..] = words.all[at..] else return false
  vocabulary.english_minutes.has(unit)
    and words.all[..at].last_where(word => not is_number(word)) is some(lead)
    and lead != "at"
    and meaning_of(lead) == :word
}

// Whether this is the unknown word of "७ बजे कुछ मिनट".
fn hides_minutes(words: Words, at: Int) -> Bool {
  [word, unit, ..] = words.all[at..] else return false
  meaning_of(unit) == :minutes
    and not means_mister(words, at + 1)
    and meaning_of(word) == :word
    and words.all[..at] is [.., "बजे" | "बजकर" | "बजके"] | [.., "बज", "कर" | "के"]
}

fn means_auspicious(words: Words, at: Int) -> Bool {
  ["मंगल", next, ..] = words.all[at..] else return false
  vocabulary.occasions.has(next) and not words.has(:comma, at + 1)
}

// Whether these two letters are part of an address, as in "12A, M.G. Road" or "14 P.M. Road".
fn are_initials(words: Words, at: Int) -> Bool {
  ["a" | "p", "m", next, ..] = words.all[at..] else return false
  if words.has(:comma, at + 2) { return false }
  if vocabulary.streets.has(next) { return true }
  not words.has(:full_stop, at + 1)
    and (next == "block" or (next.size == 1 and next[0] is 'a'..='z'))
}

// Returns the token that the words begin with, and how many of them it takes.
fn first_token(words: [Text]) -> (Token, Int) {
  match words {
    ["in", "the", word, ..] if meaning_of(word) is :period(period) => (:suffix(period), 3)
    ["a", "m", ..] => (:suffix(:am), 2)
    ["p", "m", ..] => (:suffix(:pm), 2)
    ["at", "night", ..] => (:suffix(:night), 2)
    ["दोपहर" | "दोप", "बाद", ..] => (:during(:afternoon), 2)
    ["दिन", "में" | "के", ..] => (:during(:daytime), 2)
    // दिन is part of the weekday in "दिन मंगल", but not in "के दिन मंगल परिणय".
    ["के", "दिन", word, ..] if meaning_of(word) is :short_weekday(_) => (:loose_link, 2)
    [stem, "वार", ..] if meaning_of("{stem}वार") is :weekday(day) => (:weekday(day), 2)
    ["दिन", stem, "वार", ..] if meaning_of("{stem}वार") is :weekday(day) => (:weekday(day), 3)
    ["दिन", word, ..] if meaning_of(word) is :weekday(_) | :short_weekday(_) =>
      (meaning_of(word), 2)
    ["of", "may", ..] if words[2..] is not ["'" | "’", "s", ..] => (:of_may, 2)
    [word, day, ..] if vocabulary.fortnights.has(word) and is_number(day) => (:tithi, 1)
    ["बज", "कर" | "के", ..] => (:and_minutes, 2)
    ["बजे", "और", count, unit, ..] if is_number(count) and meaning_of(unit) == :minutes =>
      (:and_minutes, 2)
    [unit, "पर", ..] if meaning_of(unit) == :minutes => (:minutes, 2)
    [unit, "past" | "after", ..] if vocabulary.english_minutes.has(unit) => (:minutes_from(1), 2)
    [unit, "to" | "till" | "before", ..] if vocabulary.english_minutes.has(unit) =>
      (:minutes_from(-1), 2)
    ["half", "past" | "after", ..] => (:fraction(30), 2)
    ["quarter", "past" | "after", ..] => (:fraction(15), 2)
    ["quarter", "to" | "till" | "before", ..] => (:fraction(-15), 2)
    else => {
      (number, size) = spelled_number(words) else return (meaning_of(words[0]), 1)
      (:spelled(number), size)
    }
  }
}

// Reads a number in words, which may be a year such as "two thousand and twenty-seven".
fn spelled_number(words: [Text]) -> (Int, Int)? {
  (number, size) = try small_number(words)
  if number != 2 or small_number(words[size..]) is not some((1000, _)) { return (number, size) }
  start = if words[2..] is ["and", ..] { 3 } else { 2 }
  (rest, rest_size) = small_number(words[start..]) else return (2000, 2)
  (2000 + rest, start + rest_size)
}

fn small_number(words: [Text]) -> (Int, Int)? {
  :spelled(number) = meaning_of(try words.first()) else return none
  if number is 20 | 30 | 40 | 50 and words.get(1) is some(next) {
    if meaning_of(next) is :spelled(units) and units < 10 { return (number + units, 2) }
  }

  (number, 1)
}
