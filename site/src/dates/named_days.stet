// Decides which date, if any, each weekday was given for.
import ./reading { Part, WrittenDate, token_at }
import ./tokens { Token }

// Returns the date of each weekday that has one, by the weekday's place among the parts.
pub fn dates_named(parts: [Part]) -> Map<Int, WrittenDate> {
  var named = Map<Int, WrittenDate>()
  for at in 0..parts.size {
    step = side_of_date(parts, at) else continue
    dates = dates_beside(parts, at, step)
    weekdays = weekdays_from(parts, at, -step, dates.size)
    if weekdays.size == dates.size {
      for i, place in weekdays { named[place] = dates[i] }
    } else if weekdays.size > 1 {
      // "Thursday to Saturday, 18, 19 & 20 February" names the first day and the last.
      named[weekdays[0]] = dates[0]
      named[weekdays[weekdays.size - 1]] = dates[dates.size - 1]
    } else {
      named[at] = dates[if step == ahead { 0 } else { dates.size - 1 }]
    }
  }

  named
}

// Whether there's one weekday here, beside one date, so that nobody could take it for another's.
pub fn has_own_date(parts: [Part], at: Int) -> Bool {
  [step] = sides_with_dates(parts, at) else return false
  dates_beside(parts, at, step).size == 1 and partner(parts, at, -step) is none
}

// The places of a list of weekdays that goes on from here, in the order of the text.
fn weekdays_from(parts: [Part], at: Int, step: Int, most: Int) -> List<Int> {
  var places: List<Int> = [at]
  while places.size < most and partner(parts, places[places.size - 1], step) is some(next) {
    places.push(next)
  }

  places.sorted()
}

// Finds the other weekday of "Thursday & Friday", unless it has a date of its own.
fn partner(parts: [Part], at: Int, step: Int) -> Int? {
  other = next_in_list(parts, at, step)
  if is_weekday(token_at(parts, other)) and not has_date_beside(parts, other, step) {
    other
  } else {
    none
  }
}

fn next_in_list(parts: [Part], at: Int, step: Int) -> Int {
  next = neighbour(parts, at, step)
  if token_at(parts, next) is some(:to | :also) { neighbour(parts, next, step) } else { next }
}

// The places of the whole list of weekdays on that side, in the order of the text. A list that
// leads to a date with no other weekday is left to that date.
pub fn weekdays_beside(parts: [Part], edge: Int, step: Int) -> List<Int> {
  var places = List<Int>(), at = neighbour(parts, edge, step)
  if token_at(parts, at) is some(:short_weekday(_)) and is_plain_word(parts, at, -step) {
    return []
  }

  while is_weekday(token_at(parts, at)) {
    if not are_all_named(parts, at, step) { return [] }
    places.push(at)
    at = next_in_list(parts, at, step)
  }

  places.sorted()
}

pub fn is_weekday(token: Token?) -> Bool { token is some(:weekday(_) | :short_weekday(_)) }

// A step is a direction in the text.
pub const back = -1
pub const ahead = 1

// A weekday between two dates goes the way of the others in its list, or else to the nearer date.
fn side_of_date(parts: [Part], at: Int) -> Int? {
  sides_with_dates(parts, at)
    .min_by(step => (are_all_named(parts, at, step), distance(gap(parts, at, step)), step))
}

fn sides_with_dates(parts: [Part], at: Int) -> List<Int> {
  [back, ahead].filter(step => has_date_beside(parts, at, step))
}

// Whether each date of the list on that side has a weekday of its own, beyond it.
fn are_all_named(parts: [Part], from: Int, step: Int) -> Bool {
  var at = from
  while has_date_beside(parts, at, step) {
    at = neighbour(parts, neighbour(parts, at, step), step)
    if not has_date_beside(parts, at, -step) { return false }
  }

  true
}

fn distance(links: [Token]) -> (Bool, Bool, Int) {
  (links.has(:line_break), links.any(link => link.is_connective()), links.size)
}

// Whether there's a weekday here, with nothing but links between it and a date on that side.
fn has_date_beside(parts: [Part], at: Int, step: Int) -> Bool {
  match token_at(parts, at) {
    some(:weekday(_)) => not dates_beside(parts, at, step).is_empty()
    some(:short_weekday(_)) =>
      not dates_beside(parts, at, step).is_empty() and not is_plain_word(parts, at, step)
    else => false
  }
}

// There's no weekday in "to be wed on 19 February" or "१९ फरवरी – मंगल परिणय".
fn is_plain_word(parts: [Part], at: Int, step: Int) -> Bool {
  links = gap(parts, at, step)
  if links.any(link => link is :loose_link | :line_break | :during(:sandhya)) { return true }
  if step == ahead or token_at(parts, at + 1) is not some(:word | :to | :also | :during(:sandhya)) {
    return false
  }

  not links.is_empty() or has_date_beside(parts, neighbour(parts, at - 1, back), ahead)
}

// The nearest place on that side that isn't a link, which may be just off the end.
pub fn neighbour(parts: [Part], from: Int, step: Int) -> Int {
  var at = from + step
  while token_at(parts, at) is some(token) and token.is_link() { at += step }

  at
}

fn gap(parts: [Part], at: Int, step: Int) -> List<Token> {
  other = neighbour(parts, at, step)
  parts[min(at, other) + 1..max(at, other)].filter_map(part => part.as_token())
}

fn dates_beside(parts: [Part], at: Int, step: Int) -> List<WrittenDate> {
  if parts.get(neighbour(parts, at, step)) is some(:dates(dates, _)) { dates } else { [] }
}
