// What words mean together, as "half past" and "दिन में" do, wherever they stand.
import ./tokens { Token }
import ./vocabulary { is_number, meaning_of }

// Returns the token that the words usually begin with, and how many of them it takes.
pub fn first_token(words: [Text]) -> (Token, Int) {
  match words {
    ["in", "the", word, ..] if meaning_of(word) is :period(period) => (:suffix(period), 3)
    ["a", "m", ..] => (:suffix(:am), 2)
    ["p", "m", ..] => (:suffix(:pm), 2)
    ["at", "night", ..] => (:suffix(:night), 2)
    ["दोपहर" | "दोप", "बाद", ..] => (:during(:afternoon), 2)
    ["दिन", "में" | "के", ..] => (:during(:daytime), 2)
    // दिन is part of the weekday in "दिन मंगल", but not in "के दिन मंगल परिणय".
    ["के", "दिन", word, ..] if meaning_of(word) is :short_weekday(_) => (:loose_link, 2)
    [stem, "वार", ..] if meaning_of("{stem}वार") is :weekday(day) => (:weekday(day), 2)
    ["दिन", stem, "वार", ..] if meaning_of("{stem}वार") is :weekday(day) => (:weekday(day), 3)
    ["दिन", word, ..] if meaning_of(word) is :weekday(_) | :short_weekday(_) =>
      (meaning_of(word), 2)
    ["of", "may", ..] if words[2..] is not ["'" | "’", "s", ..] => (:of_may, 2)
    [word, day, ..] if vocabulary.fortnights.has(word) and is_number(day) => (:tithi, 1)
    ["बज", "कर" | "के", ..] => (:and_minutes, 2)
    ["बजे", "और", count, unit, ..] if is_number(count) and meaning_of(unit) == :minutes =>
      (:and_minutes, 2)
    [unit, "पर", ..] if meaning_of(unit) == :minutes => (:minutes, 2)
    [unit, "past" | "after", ..] if vocabulary.english_minutes.has(unit) => (:minutes_from(1), 2)
    [unit, "to" | "till" | "before", ..] if vocabulary.english_minutes.has(unit) =>
      (:minutes_from(-1), 2)
    ["half", "past" | "after", ..] => (:fraction(30), 2)
    ["quarter", "past" | "after", ..] => (:fraction(15), 2)
    ["quarter", "to" | "till" | "before", ..] => (:fraction(-15), 2)
    else => {
      (number, size) = spelled_number(words) else return (meaning_of(words[0]), 1)
      (:spelled(number), size)
    }
  }
}

// Reads a number in words, which may be a year such as "two thousand and twenty-seven".
fn spelled_number(words: [Text]) -> (Int, Int)? {
  (number, size) = try small_number(words)
  if number != 2 or small_number(words[size..]) is not some((1000, _)) { return (number, size) }
  start = if words[2..] is ["and", ..] { 3 } else { 2 }
  (rest, rest_size) = small_number(words[start..]) else return (2000, 2)
  (2000 + rest, start + rest_size)
}

fn small_number(words: [Text]) -> (Int, Int)? {
  :spelled(number) = meaning_of(try words.first()) else return none
  if number is 20 | 30 | 40 | 50 and words.get(1) is some(next) {
    if meaning_of(next) is :spelled(units) and units < 10 { return (number + units, 2) }
  }

  (number, 1)
}
