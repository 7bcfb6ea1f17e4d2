// Decides which date, if any, each weekday was given for.
import ./reading { Part, WrittenDate }
import ./tokens { Token }

// Returns the date of each weekday that has one, by the weekday's place among the parts.
pub fn dates_named(parts: [Part]) -> Map<Int, WrittenDate> {
  var named = Map<Int, WrittenDate>()
  for at in 0..parts.size {
    step = side_of_date(parts, at) else continue
    if parts[neighbour(parts, at, step)] is :date(date) { named[at] = date }
  }

  named
}

// A step is a direction in the text.
const back = -1
const ahead = 1

// A weekday between two dates goes the way of the others in its list, or else to the nearer date.
fn side_of_date(parts: [Part], at: Int) -> Int? {
  [back, ahead]
    .filter(step => has_date_beside(parts, at, step))
    .min_by(step => (are_all_named(parts, at, step), distance(gap(parts, at, step)), step))
}

// Whether each date of the list on that side has a weekday of its own, beyond it.
fn are_all_named(parts: [Part], from: Int, step: Int) -> Bool {
  var at = from
  while has_date_beside(parts, at, step) {
    at = neighbour(parts, neighbour(parts, at, step), step)
    if not has_date_beside(parts, at, -step) { return false }
  }

  true
}

fn distance(links: [Token]) -> (Bool, Bool, Int) {
  (links.has(:line_break), links.any(link => link.is_dash()), links.size)
}

// Whether there's a weekday here, with nothing but links between it and a date on that side.
fn has_date_beside(parts: [Part], at: Int, step: Int) -> Bool {
  match token_at(parts, at) {
    some(:weekday(_)) => is_date(parts, neighbour(parts, at, step))
    some(:short_weekday(_)) =>
      is_date(parts, neighbour(parts, at, step)) and not is_plain_word(parts, at, step)
    else => false
  }
}

// There's no weekday in "to be wed on 19 February" or "१९ फरवरी – मंगल परिणय".
fn is_plain_word(parts: [Part], at: Int, step: Int) -> Bool {
  links = gap(parts, at, step)
  if links.has(:loose_link) or links.has(:line_break) { return true }
  if step == ahead or token_at(parts, at + 1) is not some(:word | :to) { return false }
  not links.is_empty() or has_date_beside(parts, neighbour(parts, at - 1, back), ahead)
}

// The nearest place on that side that isn't a link, which may be just off the end.
fn neighbour(parts: [Part], from: Int, step: Int) -> Int {
  var at = from + step
  while token_at(parts, at) is some(token) and token.is_link() { at += step }

  at
}

fn gap(parts: [Part], at: Int, step: Int) -> List<Token> {
  other = neighbour(parts, at, step)
  parts[min(at, other) + 1..max(at, other)].filter_map(part => part.as_token())
}

fn token_at(parts: [Part], at: Int) -> Token? { (try parts.get(at)).as_token() }

fn is_date(parts: [Part], at: Int) -> Bool { parts.get(at) is some(:date(_)) }
