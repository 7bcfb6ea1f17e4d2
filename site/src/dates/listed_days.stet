// Finds the days that borrow their month and year from a date beside them.
import ./named_days { back, is_weekday, neighbour }
import ./reading { Part, WrittenDate, day_of, token_at }
import ./times
import ./tokens { Token }

// Makes dates of the 18 in "18, 19 & 20 February" and in "Thursday 18 & Friday 19 February".
pub fn with_days_before(parts: [Part]) -> List<Part> {
  var backward = List<Part>(), end = parts.size
  while end > 0 {
    end -= 1
    :dates(found, is_range) = parts[end] else {
      backward.push(parts[end])
      continue
    }

    var dates = copy found
    loop {
      if listed_day(parts[..end], dates) is some((at, day)) {
        dates.insert(0, WrittenDate { ..dates[0], day })
        end = at
      } else if named_day(parts[..end], dates[0].day) is some((at, day)) {
        backward.push(:dates(dates, is_range: false))
        backward.extend(parts[at + 1..end].reversed())
        dates = [WrittenDate { ..dates[0], day }]
        end = at
      } else {
        break
      }
    }

    backward.push(:dates(dates, is_range: is_range and dates == found))
  }

  backward.reversed()
}

// Returns the place and the number of a day that ends these parts, and is listed with the dates.
fn listed_day(before: [Part], dates: [WrittenDate]) -> (Int, Int)? {
  last = before.size - 1
  at = if is_between_days(token_at(before, last)) { last - 1 } else { last }
  day = try day_at(before, at, dates[0].day)

  // "Hall 2, 19 February" has one date, and "Hall 2, 18 & 19 February" has two.
  gap = dates[0].day - day
  is_label = token_at(before, at - 1) == :word and gap > days_in_a_week
  if gap == 1 or (dates.size > 1 and not is_label) { (at, day) } else { none }
}

const days_in_a_week = 7

// The same, for parts that end as "Thursday 18 & Friday" does.
fn named_day(before: [Part], next_day: Int) -> (Int, Int)? {
  weekday = neighbour(before, before.size, back)
  if not is_weekday(token_at(before, weekday)) { return none }
  at = if is_between_days(token_at(before, weekday - 1)) { weekday - 2 } else { weekday - 1 }
  day = try day_at(before, at, next_day)
  if is_weekday(token_at(before, neighbour(before, at, back))) { (at, day) } else { none }
}

// A number that's a tithi, or the end of something like 7.15, isn't a day.
pub fn day_at(parts: [Part], at: Int, next_day: Int = Int.max_value()) -> Int? {
  if token_at(parts, at - 1) is some(:tithi | :joint('.' | ':')) { return none }
  day = try day_of(try token_at(parts, at))
  if 0 < day < next_day { day } else { none }
}

// The tokens follow "February 18". Returns the rest of its days, as in "& 19" or ", 19 & 20", and
// how many tokens they take.
pub fn days_after(first_day: Int, tokens: [Token]) -> (List<Int>, Int) {
  var days = List<Int>(), at = 0, listed = 0, size = 0
  loop {
    is_joined = is_between_days(tokens.get(at))
    if is_joined { at += 1 }
    day = bare_day(tokens[at..]) else break
    gap = day - (days.last() else first_day)
    if gap <= 0 { break }
    days.push(day)
    at += 1

    // "February 5, 12 rooms" has one date, and so has "Reply by February 1 to 22 Civil Lines".
    if (is_joined and gap <= days_in_a_week) or reading.first_year(tokens[at..]) is not none {
      listed = days.size
      size = at
    }
  }

  days.truncate(listed)
  (days, size)
}

// Reads a number that doesn't begin a time or another date.
fn bare_day(tokens: [Token]) -> Int? {
  if tokens is not [:digits(_), ..] or times.first_times(tokens) is not none { return none }
  if tokens is [_, :month(_) | :of_may | :joint('.' | ':'), ..] { return none }
  day_of(tokens[0])
}

fn is_between_days(token: Token?) -> Bool { token is some(:to | :also | :joint('-' | '–' | '/')) }
