import ../language { Versions, both }
import ./cards { Role }
import ./fixtures { small_wedding }

// What's said under the closing, when the Haldi has this date line.
fn cautions(closing: Versions, date: Versions) -> List<Text> {
  var wedding = small_wedding()
  wedding.events[0].date = date
  clashes_in(Passage { role: :closing, text: closing }, :main, wedding).map(remark => remark.text)
}

test "one caution gives each stray day, and the days of each event" {
  closing = both("Haldi on Thursday, Sangeet on Monday, 22 February 2027 or Monday", "")
  expect cautions(closing, both("16 & 18 February 2027", "")) == [
    "This says Monday and 22 February 2027, but Haldi runs from Tuesday, 16 February 2027 to Thursday, 18 February 2027, and Sangeet is on Friday, 19 February 2027.",
  ]
}

test "a date line in one language alone serves for both" {
  expect cautions(both("Haldi on Sunday", ""), both("", "२० फरवरी २०२७"))
    == ["This says Sunday, but Haldi is on Saturday, 20 February 2027."]
}

test "while a date line's versions differ, each text goes by its own language's" {
  expect cautions(both("Haldi on Friday", "हल्दी शुक्रवार को"), both("19 Feb 2027", "१६ फरवरी २०२७"))
    == ["This says Friday, but Haldi is on Tuesday, 16 February 2027."]
}

test "a date line can't be read if one of its dates has no year, or isn't on the calendar" {
  date = each("20 February", "30 February 2027", "28 February to 2 March 2027")
  expect cautions(both("Haldi on 1 May", ""), both(date, "")) == []
}

test "an event has the days between its dates, in any order and however far apart" {
  date = each("1 March 2028 and 28 February 2028", "1 January 0001 to 31 December 9999")
  expect cautions(both("Haldi on Tuesday, and on 29 February", ""), both(date, "")) == []
}

test "a line that isn't wording is never compared" {
  role = each(Role.date, Role.time, Role.venue, Role.host, Role.family)
  passage = Passage { role, text: both("Haldi on Sunday, 21 February 2027", "") }
  expect clashes_in(passage, :insert("haldi"), small_wedding()) == []
}
