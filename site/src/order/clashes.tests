import sim
import time { Date }
import ../dates/calendar
import ../dates/generators { day_number }
import ../language { Versions, both }
import ./cards { Card, Role }
import ./fixtures { small_wedding }
import ./review { remarks_about }

// What's said under the closing, when the Haldi has this date line.
fn cautions(closing: Versions, date: Versions) -> List<Text> {
  var wedding = small_wedding()
  wedding.events[0].date = date
  clashes_in(Passage { role: :closing, text: closing }, :main, wedding).map(remark => remark.text)
}

// Days are counted from 20 December 2027, so they run over the end of a year.
type Day = Int where 0 <= it < 25
type ExtraDays = Int where 0 <= it < 8
type Form = weekday | day_and_month | whole_date | last_year

data Stay { first: Day, extra_days: ExtraDays, is_named: Bool, is_readable: Bool }

fn date_of(day: Int) -> Date { Date.from_day_number(day_number(2027, 12, 20) + day) }

fn day_written(day: Int, form: Form, language: Language) -> Text {
  date = date_of(day)
  (whole, weekday) = (calendar.write_day(date, language), calendar.weekday_of(date))
  match form {
    :weekday => if language == :english { weekday.english } else { weekday.hindi }
    :day_and_month => whole.replace(" {date.year}", "")
    :whole_date => whole
    :last_year => whole.replace("{date.year}", "{date.year - 1}")
  }
}

fn in_each(write: fn(Language) -> Text) -> Versions { both(write(:english), write(:hindi)) }

fn date_line_of(stay: Stay) -> Versions {
  if not stay.is_readable { return sim.one_of([Versions {}, both("Soon", "जल्द")]) }
  ends = [stay.first, stay.first + stay.extra_days]
  in_each(language => ends.map(day => day_written(day, :whole_date, language)).join(" – "))
}

test "one caution gives each stray day, and the days of each event" {
  closing = both("Haldi on Thursday, Sangeet on Monday, 22 February 2027 or Monday", "")
  expect cautions(closing, both("16 & 18 February 2027", "")) == [
    "This says Monday and 22 February 2027, but Haldi runs from Tuesday, 16 February 2027 to Thursday, 18 February 2027, and Sangeet is on Friday, 19 February 2027.",
  ]
}

test "a date line in one language alone serves for both" {
  expect cautions(both("Haldi on Sunday", ""), both("", "२० फरवरी २०२७"))
    == ["This says Sunday, but Haldi is on Saturday, 20 February 2027."]
}

test "while a date line's versions differ, each text goes by its own language's" {
  expect cautions(both("Haldi on Friday", "हल्दी शुक्रवार को"), both("19 Feb 2027", "१६ फरवरी २०२७"))
    == ["This says Friday, but Haldi is on Tuesday, 16 February 2027."]
}

test "a date line can't be read if one of its dates has no year, or isn't on the calendar" {
  date = each("20 February", "30 February 2027", "28 February to 2 March 2027")
  expect cautions(both("Haldi on 1 May", ""), both(date, "")) == []
}

test "an event has the days between its dates, in any order and however far apart" {
  date = each("1 March 2028 and 28 February 2028", "1 January 0001 to 31 December 9999")
  expect cautions(both("Haldi on Tuesday, and on 29 February", ""), both(date, "")) == []
}

test "a line that isn't wording is never compared" {
  role = each(Role.date, Role.time, Role.venue, Role.host, Role.family)
  passage = Passage { role, text: both("Haldi on Sunday, 21 February 2027", "") }
  expect clashes_in(passage, :insert("haldi"), small_wedding()) == []
}

// The first event is on the main card, and it's the one whose name or wording is typed.
test "a text brings a caution just if it gives a day that none of its events has" (
  stays: [Stay; 3],
  day: Day,
  form: Form,
) {
  role = each(Role.invocation, Role.request, Role.closing, Role.title, Role.note)
  var wedding = small_wedding()
  wedding.events[0].is_on_main_card = true
  wedding.events[0].note = Versions {}
  var named = List<Versions>(), about = List<Stay>()
  for at, stay in stays {
    wedding.events[at].date = date_line_of(stay)
    if stay.is_named { named.push(wedding.events[at].name) }
    if stay.is_named or (at == 0 and role is :title | :note) { about.push(stay) }
  }

  text = in_each(language => {
    names = named.map(name => name.get(language)).join(", ")
    "{names} x {day_written(day, form, language)}"
  })

  match role {
    :invocation => wedding.wording.invocation = text
    :request => wedding.wording.request = text
    :closing => wedding.wording.closing = text
    :title => wedding.events[0].name = text
    else => wedding.events[0].note = text
  }

  is_their_day = about.any(stay => {
    days = List.filled_by(1 + stay.extra_days, i => stay.first + i)
    form != :last_year
      and days.any(each => each == day or (form == :weekday and each % 7 == day % 7))
  })

  is_due = not about.is_empty() and about.all(stay => stay.is_readable) and not is_their_day
  for piece in [Piece.main, :insert("haldi")] {
    for language in Language.all {
      is_printed = cards.passages(wedding, piece).any(passage => passage.text == text)
      remarks = remarks_about(wedding, Card { piece, language })
        .filter(remark => remark.text.starts_with("{role.label}: "))
      expect remarks.size == if is_printed and is_due { 1 } else { 0 }
      for remark in remarks {
        expect not remark.must_be_fixed and remark.text.contains(day_written(day, form, :english))
        expect about.all(
          stay => remark.text.contains(day_written(stay.first, :whole_date, :english))
        )
      }
    }
  }
}
