// Makes a date of each day in a range that stands beside a weekday for each of them, as in
// "Thursday, Friday & Saturday, 18 to 20 February 2027". Any other range is just its two ends.
import ./named_days { ahead, back, weekdays_beside }
import ./reading { Part, WrittenDate, token_at }

// It takes the parts from `start` to `end`, inclusive.
data Range { first: WrittenDate, last: WrittenDate, start: Int, end: Int }

// `named` has the date of each weekday, by its place among the parts, and no part changes its
// place.
pub fn fill_in(edit parts: List<Part>, edit named: Map<Int, WrittenDate>) {
  for at in 0..parts.size {
    range = range_at(parts, at) else continue
    for (edge, step) in [(range.start, back), (range.end, ahead)] {
      weekdays = weekdays_beside(parts, edge, step)
      days = range.days(weekdays.size) else continue
      for i, place in weekdays { named[place] = days[i] }

      // A last day that has a part of its own keeps it.
      has_own_part = parts[at] is :dates([_], _)
      parts[at] = :dates(if has_own_part { days[..days.size - 1] } else { days }, is_range: false)
      break
    }
  }
}

fn range_at(parts: [Part], start: Int) -> Range? {
  (first, last, size) = match parts[start..] {
    [:dates([from, to], true), ..] => (from, to, 1)
    [:dates([from], _), :token(mark), :dates([to], _), ..] if mark.marks_range() => (from, to, 3)
    else => return none
  }

  end = if token_at(parts, start + size) == :until { start + size } else { start + size - 1 }
  Range { first, last, start, end }
}

// Returns its days if it has just so many. The first may leave its year to the last.
fn Range.days(self, count: Int) -> List<WrittenDate>? {
  if count < 2 { return none }
  last = try @last.on_calendar()
  days = (try last.plus_days(1 - count)).through(last)
    .map(date => WrittenDate { day: date.day, month: date.month, year: Int(date.year) })
  if days[0] == WrittenDate { ..@first, year: @first.year else days[0].year } { days } else { none }
}
