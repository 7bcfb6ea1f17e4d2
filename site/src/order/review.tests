// Everyday wording, typed into the sample order.
import sim
import time { Date }
import ../dates/calendar
import ../dates/generators { day_number }
import ../dates/trials { remarks_after }
import ../language { Language, Versions, both }
import ./cards { Piece, Role }
import ./fixtures { small_wedding }

test "versions that agree on a time or a date that doesn't exist are both stopped" {
  expect remarks_after(:time, "7:60 pm", "सायं ७:६० बजे") == [
    "Time: The English has a time that isn't on the clock.",
    "Time: The Hindi has a time that isn't on the clock.",
  ]
  expect remarks_after(:date, "2/19/2027", "२/१९/२०२७") == [
    "Date: The English says day 2 of month 19, which isn't on the calendar.",
    "Date: The Hindi says day 2 of month 19, which isn't on the calendar.",
  ]
}

// Days are counted from 20 December 2027, so they run over the end of a year.
type Day = Int where 0 <= it < 25
type ExtraDays = Int where 0 <= it < 8
type Form = weekday | day_and_month | whole_date | last_year

data Stay { first: Day, extra_days: ExtraDays, is_named: Bool, is_readable: Bool }

fn date_of(day: Int) -> Date { Date.from_day_number(day_number(2027, 12, 20) + day) }

fn day_written(day: Int, form: Form, language: Language) -> Text {
  date = date_of(day)
  (whole, weekday) = (calendar.write_day(date, language), calendar.weekday_of(date))
  match form {
    :weekday => if language == :english { weekday.english } else { weekday.hindi }
    :day_and_month => whole.replace(" {date.year}", "")
    :whole_date => whole
    :last_year => whole.replace("{date.year}", "{date.year - 1}")
  }
}

fn in_each(write: fn(Language) -> Text) -> Versions { both(write(:english), write(:hindi)) }

fn date_line_of(stay: Stay) -> Versions {
  if not stay.is_readable { return sim.one_of([Versions {}, both("Soon", "जल्द")]) }
  ends = [stay.first, stay.first + stay.extra_days]
  in_each(language => ends.map(day => day_written(day, :whole_date, language)).join(" – "))
}

// The first event is on the main card, and it's the one whose name or wording is typed.
test "a text brings a caution just if it gives a day that none of its events has" (
  stays: [Stay; 3],
  day: Day,
  form: Form,
) {
  role = each(Role.invocation, Role.request, Role.closing, Role.title, Role.note)
  var wedding = small_wedding()
  wedding.events[0].is_on_main_card = true
  wedding.events[0].note = Versions {}
  var named = List<Versions>(), about = List<Stay>()
  for at, stay in stays {
    wedding.events[at].date = date_line_of(stay)
    if stay.is_named { named.push(wedding.events[at].name) }
    if stay.is_named or (at == 0 and role is :title | :note) { about.push(stay) }
  }

  text = in_each(language => {
    names = named.map(name => name.get(language)).join(", ")
    "{names} x {day_written(day, form, language)}"
  })

  match role {
    :invocation => wedding.wording.invocation = text
    :request => wedding.wording.request = text
    :closing => wedding.wording.closing = text
    :title => wedding.events[0].name = text
    else => wedding.events[0].note = text
  }

  is_their_day = about.any(stay => {
    days = List.filled_by(1 + stay.extra_days, i => stay.first + i)
    form != :last_year
      and days.any(each => each == day or (form == :weekday and each % 7 == day % 7))
  })

  is_due = not about.is_empty() and about.all(stay => stay.is_readable) and not is_their_day
  for piece in [Piece.main, :insert("haldi")] {
    for language in Language.all {
      is_printed = cards.passages(wedding, piece).any(passage => passage.text == text)
      remarks = remarks_about(wedding, Card { piece, language })
        .filter(remark => remark.text.starts_with("{role.label}: "))
      expect remarks.size == if is_printed and is_due { 1 } else { 0 }
      for remark in remarks {
        expect not remark.must_be_fixed and remark.text.contains(day_written(day, form, :english))
        expect about.all(
          stay => remark.text.contains(day_written(stay.first, :whole_date, :english))
        )
      }
    }
  }
}

test "a number that each version of a date or time line has alone stops both inserts" {
  expect remarks_after(:time, "7 pm to 10", "सायं ७ बजे से ११ तक")
    == List.filled(2, "Time: The numbers differ: 10 in English, but 11 in Hindi.")
  expect remarks_after(:time, "7 pm to 10", "सायं ७ बजे से १० तक") == []
  expect remarks_after(:date, "15, 18 February 2027", "१६, १८ फरवरी २०२७")
    == List.filled(2, "Date: The numbers differ: 15 in English, but 16 in Hindi.")
}

test "so does one that's written in words" {
  expect remarks_after(:time, "7 pm to ten", each("सायं ७ बजे से ११ तक", "सायं सात बजे से ग्यारह तक"))
    == List.filled(2, "Time: The numbers differ: 10 in English, but 11 in Hindi.")
}

test "a tithi in the Hindi alone is only a caution" {
  expect remarks_after(
    :date,
    "Friday, 19 February 2027",
    "शुक्रवार, माघ शुक्ल १३, संवत् २०८३, १९ फरवरी २०२७",
  )
    == List.filled(
      2,
      "Caution. Date: The numbers differ: none in English, but 13 and 2083 in Hindi.",
    )
}
