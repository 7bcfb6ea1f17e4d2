// Every exception to what a word or a phrase usually means, because of what stands round it. Each
// is an arm of `exception_at`, under an example.
import ./marks { Mark }
import ./phrases { first_token }
import ./splitting { Words }
import ./tokens { Token }
import ./vocabulary { is_number, meaning_of }

// What some words add to the tokens.
pub type Sense =
  | token(Token)
  | afresh(Token)     // It begins another subject, so no time is read across to it.
  | amendment(Token)  // It takes the place of the token before it.
  | mark(Mark)

// Returns the sense of the words at that place, and how many it takes, unless they're just the
// `usual` token, of `size` words. `before` is the token that they follow.
pub fn exception_at(
  words: Words,
  at: Int,
  before: Token?,
  usual: Token,
  size: Int,
) -> (Sense, Int)? {
  (here, after) = (words.all[at..], words.all[at + size..])
  is_after_stop = words.has(:full_stop, at)
  is_after_comma = not is_after_stop and words.has(:comma, at)
  is_aside = is_after_stop or is_after_comma or words.has(:bracket, at)
  match (before, usual, here) {
    // "12A, M.G. Road" and "14 P.M. Road"
    (_, :suffix(:am | :pm), _) if are_initials(words, at) => (:token(:word), 2)
    // "मंगल परिणय"
    (_, _, ["मंगल", ..]) if means_auspicious(words, at) => (:token(:word), 1)
    // "दिन मंगल परिणय"
    (_, _, ["दिन", ..]) if means_auspicious(words, at + 1) => (:token(:loose_link), 1)
    // "संयोजक मि. शर्मा"
    (_, :minutes, _) if means_mister(words, at) => (:token(:word), 1)
    // "Come 15 minutes before 7 pm"
    (_, :minutes_from(_), _) if is_relative_time(words, at) => (:token(:word), 1)
    // "७ बजे कुछ मिनट", though "७ बजे (कुछ मिनट पहले पधारें)" is on the hour
    (_, :word, _) if hides_minutes(words, at) => {
      is_apart = is_aside and before == :oclock
      sense = if is_apart { Sense.afresh(:unread_minutes) } else { :token(:unread_minutes) }
      (sense, 1 + first_token(after).1)
    }
    // "सायं ७ बजे, ३० मिनट की आरती"
    (some(:oclock), _, _)
      if is_aside and usual.number() is not none and next_token(after) == :minutes =>
        (:afresh(usual), size)
    // "संध्या ५ बजे, रात्रि भोज"
    (some(:digits(_) | :spelled(_) | :oclock | :minutes), :period(_) | :during(_), _)
      if (is_after_stop or is_after_comma) and next_token(after) == :word => (:afresh(usual), size)
    // "5, A.M. Jain Hall"
    (some(:digits(_)), :suffix(:am | :pm), _) if is_after_comma => (:afresh(usual), size)
    // "Day 1, noon"
    (some(:digits(digits)), :suffix(:noon | :midnight), _) if is_after_comma and digits.size == 1 =>
      (:afresh(usual), size)
    // "Evening 7-30. May you be with us"
    (some(:digits(_)), :may, _) if is_after_stop and next_token(after) is not some(:digits(_)) =>
      (:afresh(usual), size)
    // "रात्रि में"
    (some(:period(period) | :during(period)), _, ["में", ..]) => (:amendment(:during(period)), 1)
    // "फरवरी को ११ पंडित", where को ends the date as a comma would
    (some(:month(_)), _, ["को", ..]) => (:mark(:comma), 1)
    // "Friday – 19-Feb-2027" and "सायं - ७ बजे"
    (_, :joint('-' | '–'), [_, next, ..]) if is_idle_dash(before, next) => (:mark(:dash), 1)
    else => none
  }
}

// Whether these two letters are part of an address.
fn are_initials(words: Words, at: Int) -> Bool {
  ["a" | "p", "m", next, ..] = words.all[at..] else return false
  if words.has(:comma, at + 2) { return false }
  if vocabulary.streets.has(next) { return true }
  not words.has(:full_stop, at + 1)
    and (next == "block" or (next.size == 1 and next[0] is 'a'..='z'))
}

fn means_auspicious(words: Words, at: Int) -> Bool {
  ["मंगल", next, ..] = words.all[at..] else return false
  vocabulary.occasions.has(next) and not words.has(:comma, at + 1)
}

// मि. is short for मिनट, unless it has a name after it and no number before it.
fn means_mister(words: Words, at: Int) -> Bool {
  ["मि", next, ..] = words.all[at..] else return false
  meaning_of(next) == :word and not (at > 0 and is_number(words.all[at - 1]))
}

// A request to come early gives the event's time, as the Hindi for it does. But "Pheras at 15
// minutes before 7 pm" gives 6:45.
fn is_relative_time(words: Words, at: Int) -> Bool {
  [unit, "before" | "after", ..] = words.all[at..] else return false
  vocabulary.english_minutes.has(unit)
    and words.all[..at].last_where(word => not is_number(word)) is some(lead)
    and lead != "at"
    and meaning_of(lead) == :word
}

// Whether this word, which isn't known, stands where the number of the minutes should.
fn hides_minutes(words: Words, at: Int) -> Bool {
  words.all[..at] is [.., "बजे" | "बजकर" | "बजके"] | [.., "बज", "कर" | "के"]
    and words.all.get(at + 1) is some(unit)
    and meaning_of(unit) == :minutes
    and not means_mister(words, at + 1)
}

// Looks past the words that a part of the day may end with.
fn next_token(words: [Text]) -> Token? {
  first_token(words[try words.find_where(word => word is not "में" | "काल")..]).0
}

// Whether a dash between this token and that word doesn't mark a range.
fn is_idle_dash(before: Token?, next: Str) -> Bool {
  match before {
    some(:weekday(_) | :short_weekday(_) | :period(_) | :during(_)) => true
    some(:month(_) | :may | :of_may) => next.size == 4
    else => meaning_of(next).month_number() is not none
  }
}
