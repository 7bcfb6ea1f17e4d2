// Splits wording into the pieces that dates and times are made of. The same tokens come from either
// language and either kind of digit, so the code that reads them needn't know which it was.
//
// What a word means by itself is in vocabulary.stet, and what several mean together is in
// phrases.stet. Anything that depends on what stands round them is in exceptions.stet.
import ./calendar { Weekday }
import ./exceptions { Sense, exception_at }
import ./marks { Marked }
import ./phrases { first_token }
import ./splitting { Words, split_words }

// संध्या is the evening, but it's also in the names of events.
pub type Period =
  | am
  | pm
  | morning
  | noon
  | afternoon
  | evening
  | sandhya
  | night
  | midnight
  | daytime

pub type Token =
  | digits(Text)
  | verse(Text)  // Digits that are no part of a date or a time, as in "Mark 10:9".
  | spelled(Int)
  | joint(Char)  // The mark between the digits of 7:30 or 19/02/2027.
  | weekday(Weekday)
  | short_weekday(Weekday)
  | month(Int)
  | may  // It's a month, or the start of a blessing.
  | of_may
  | period(Period)
  | during(Period)  // A period that often has no time with it, such as "दिन में".
  | suffix(Period)  // A period that makes a time of the number before it, as "pm" does.
  | twelve(Period)  // Noon or midnight, where that's a time by itself.
  | fraction(Int)   // Minutes to add to the hour that follows, as in "half past" or पौने.
  | tithi           // A word such as शुक्ल, after which a number is a day of the lunar month.
  | oclock
  | and_minutes
  | minutes
  | unread_minutes           // A word that isn't known stands where their number should.
  | minutes_from(sign: Int)  // It stands between the minutes and the hour, as "minutes to" does.
  | to
  | also   // "And" lists two days, where "to" makes a range of them.
  | until  // The तक that closes a range.
  | filler
  | link        // It may stand between a weekday and its date, as a bracket does.
  | loose_link  // The same, but only if the weekday is written in full.
  | line_break
  | word  // It has nothing to do with dates or times.
  | other

pub type Tokens = Marked<Token>

pub fn tokens_of(text: Str) -> Tokens { tokens_by(text, first_token) }

// `first_phrase` is `first_token`, or something that knows more phrases than it does.
pub fn tokens_by(text: Str, first_phrase: fn([Text]) -> (Token, Int)) -> Tokens {
  words = split_words(text)
  var tokens = Tokens {}, at = 0
  while at < words.all.size {
    (usual, usual_size) = first_phrase(words.all[at..])
    (sense, size) = exception_at(words, at, tokens.all.last(), usual, usual_size)
      else (Sense.token(usual), usual_size)
    carry_marks(edit tokens, words, at, size)
    match sense {
      :token(:filler) => {}
      :token(token) => tokens.all.push(token)
      :afresh(token) => tokens.all.extend([:other, token])
      :amendment(token) => tokens.all[tokens.all.size - 1] = token
      :mark(mark) => tokens.add_mark(mark)
    }

    at += size
  }

  tokens
}

// The next token is made of `size` words, and gets the marks before them and the stops among them.
fn carry_marks(edit tokens: Tokens, words: Words, at: Int, size: Int) {
  if words.marks.get(at) is some(found) {
    for mark in found { tokens.add_mark(mark) }
  }

  for inner in at + 1..at + size {
    if words.has(:full_stop, inner) { tokens.add_mark(:inner_stop) }
  }
}

pub fn Token.number(self) -> Int? {
  match self {
    :digits(digits) => digits.to_int()
    :spelled(number) => number
    else => none
  }
}

pub fn Token.month_number(self) -> Int? {
  match self {
    :month(number) => number
    :may | :of_may => 5
    else => none
  }
}

// Whether this is "and", "to" or a dash, which can stand between two days or two times that share
// the rest of their words.
pub fn Token.is_connective(self) -> Bool { self == :also or @marks_range() }

pub fn Token.marks_range(self) -> Bool { self is :to | :joint('-' | '–') }

// Whether this could stand between a weekday and its date.
pub fn Token.is_link(self) -> Bool {
  self is :link
    | :loose_link
    | :line_break
    | :joint('-' | '–')
    | :period(_)
    | :during(_)
    | :suffix(_)
}
