// Noon and midnight, and all the words for them. In a time line they're times, unless they have an
// hour of their own.
import ./calendar { half_day }
import ./phrases { first_token }
import ./reading { Part, part_at }
import ./times { WrittenTime }
import ./tokens { Period, Token, Tokens, tokens_by }

// These are in the vocabulary, since they can give an hour its half of the day in any wording.
pub const names: List<(Text, Token)> = [
  ("noon", :suffix(:noon)),
  ("midnight", :suffix(:midnight)),
  ("मध्याह्न मध्यान्ह", :period(:noon)),
  ("मध्यरात्रि", :period(:midnight)),
]

pub fn time_line_tokens(line: Str) -> Tokens { tokens_by(line, first_in_time_line) }

// These are names for them too, but are ordinary words anywhere else.
fn first_in_time_line(words: [Text]) -> (Token, Int) {
  match words {
    ["midday", ..] => (:suffix(:noon), 1)
    ["mid", "day", ..] => (:suffix(:noon), 2)
    ["in", "the", "noon", ..] => (:suffix(:noon), 3)
    ["mid", "night", ..] => (:suffix(:midnight), 2)
    ["दोपहर", "तक", ..] => (:period(:noon), 1)
    ["आधी" | "मध्य", "रात" | "रात्रि" | "रात्री", ..] => (:period(:midnight), 2)
    else => first_token(words)
  }
}

// Marks each that's a time. One that gives an hour its half of the day, as in "12 noon" or
// "मध्यरात्रि १ बजे", is inside that hour's part, and so is never looked at.
pub fn mark_twelves(edit written: Tokens) {
  var at = 0, before = Part.token(:other)
  while at < written.all.size {
    if part_at(written, at).0 is :token(:period(period) | :during(period) | :suffix(period))
        and period is :noon | :midnight
        and not follows_own_hour(written, at, period, before)
        and not leads_own_hour(written, at, period) {
      written.all[at] = :twelve(period)
    }

    (part, size) = part_at(written, at)
    if part != :token(:word) { before = part }
    at += size
  }
}

// "11.45 pm (midnight)" and "1 am, after midnight" are each one time, but "11am-noon" is two.
fn follows_own_hour(written: Tokens, at: Int, period: Period, before: Part) -> Bool {
  // The dot of "p.m." doesn't set it off.
  is_apart =
    written.all.get(at - 1) == :word or (is_set_off(written, at) and not written.has_stop(at))
  match before {
    :times([.., time]) =>
      minutes_from(period, time) is some(minutes) and (minutes >= 0 or not is_apart)
    :token(token) => is_other_hour(token) and not is_apart
    else => false
  }
}

// "Noon 1 pm" is one time, but "noon, 1 pm" is two.
fn leads_own_hour(written: Tokens, at: Int, period: Period) -> Bool {
  if at + 1 == written.all.size { return false }
  is_apart = is_set_off(written, at + 1)
  match part_at(written, at + 1).0 {
    :times([time, ..]) =>
      minutes_from(period, time) is some(minutes) and (minutes == 0 or not is_apart)
    :token(token) => is_other_hour(token) and not is_apart
    else => false
  }
}

// "मध्यरात्रि १" can't be read without its बजे, but it isn't twelve o'clock.
fn is_other_hour(token: Token) -> Bool { token.number() is some(1..=11) }

fn is_set_off(written: Tokens, at: Int) -> Bool { written.has_pause(at) or written.has(:dash, at) }

// People call the hour before it and the three after it noon or midnight too. Any other time is
// none.
fn minutes_from(period: Period, time: WrittenTime) -> Int? {
  :exact(minute) = time else return none
  twelve = if period == :noon { half_day } else { 0 }
  minutes = (minute - twelve + 60).floor_mod(2 * half_day) - 60
  if minutes < 3 * 60 { minutes } else { none }
}
