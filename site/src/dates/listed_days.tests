// Days that share a month, as in "18, 19 & 20 February", and their weekdays.
import sim
import time { Date }
import ./checks { Content, read_as }
import ./generators {
  Slip, any_days_of_month, any_link, any_list, any_month, any_of, any_weekday, in_any_digits,
  with_shared_month, with_weekdays,
}
import ./reading { read_address, read_date_line, read_prose }
import ./trials { clash, nineteenth, passes, remarks_after }

// The first of three days that are in the same month.
fn early_in_month(day: Int) -> Int {
  if Date.from_day_number(day).day > 26 { day - 5 } else { day }
}

// Writes days of one month with their weekdays, as in "Thursday & Friday, 18 & 19 February 2027".
fn any_days(weekdays: [Int], days: [Int]) -> Text {
  names = any_list(weekdays.map(any_weekday))
  first = Date.from_day_number(days[0])
  numbers = any_list(days.map(day => "{Date.from_day_number(day).day}"))
  dates = "{numbers} {any_month(first)} {first.year}"
  if Sim.below(2) == 0 { "{names}{any_link()}{dates}" } else { "{dates}{any_link()}{names}" }
}

test "every day that shares a month is read, and no other number is taken for one" (any_day: u16) {
  days = any_days_of_month(any_day)
  lead = any_of("|On |उत्सव |माघ शुक्ल 1, |मिति फाल्गुन बदी 2, |7.05 pm, |Gate 2. ")
  text = lead + with_shared_month(days) + any_of("|, 11 am| - 9 pm|, 25 rooms")
  found = read_as(each(Content.date_line, Content.prose), in_any_digits(text))
  expect found.dates.map(date => date.on_calendar())
    == days.map(day => some(Date.from_day_number(day)))
}

test "versions that differ in the first of three days are stopped" {
  expect remarks_after(:date, "18, 19 & 20 February 2027", "१७, १९ व २० फरवरी २०२७") == List.filled(
    2,
    "Date: The dates differ: 18 February 2027 and 19 February 2027 and 20 February 2027 in English, but 17 February 2027 and 19 February 2027 and 20 February 2027 in Hindi.",
  )
}

test "a number before two days is a third, unless it's a tithi or a label" {
  expect read_prose("Hall 2, 18 & 19 February").dates.size == 2
  expect read_date_line("गुरुवार व शुक्रवार, माघ शुक्ल १३, १८ व १९ फ़रवरी २०२७").dates.size == 2
  expect read_date_line("Wed, Thu & Fri, 17, 18 & 19 February 2027").dates.map(date => date.day)
    == [17, 18, 19]
}

test "a number beside one date is a day only if it's plainly one" {
  expect read_prose(each("18, 19 February", "18/19 February", "February 18/19")).dates.size == 2
  text = each("Hall 2, 19 February", "7.18, 19 February", "February 19, 25 rooms", "Feb 19 - 21.30")
  expect read_prose(text).dates == [WrittenDate { ..nineteenth, year: none }]
  expect read_prose("Gate 2, February 19, 2027").dates == [nineteenth]
}

test "what only looks like part of a list of days or of an address keeps its own meaning" {
  expect read_prose("Reply by February 1 to 22 Civil Lines").dates.size == 1
  expect read_prose("February 1 to 22, 2027").dates.size == 2
  expect read_prose("१९ फरवरी २०२७ – मंगल कृष्ण लीला").weekdays == []
  expect read_address("Baraat 6 p.m. Block C").times == [:exact(18 * 60)]
}

test "correct days that share a month can be approved" {
  (english, hindi) = each(
    ("Thursday 18 & Friday 19 February 2027", "गुरुवार १८ व शुक्रवार १९ फरवरी २०२७"),
    ("February 18 & 19, 2027", "१८ व १९ फरवरी २०२७"),
    ("Thursday to Saturday, 18, 19 & 20 February 2027", "गुरुवार से शनिवार, १८-१९-२० फरवरी २०२७"),
  )
  expect remarks_after(:date, english, hindi) == []
}

test "two days may be followed by their weekdays" {
  expect remarks_after(
    :date,
    "18 & 19 February 2027 (Thursday & Friday)",
    "१८ व १९ फरवरी २०२७ (गुरुवार व शुक्रवार)",
  ) == []
}

test "the wrong weekdays for two days stop the insert" {
  expect remarks_after(
    :date,
    "Monday & Tuesday, 18 & 19 February 2027",
    "सोमवार व मंगलवार, १८ व १९ फरवरी २०२७",
  )
    == [
      "Date: The English says Monday, but 18 February 2027 is a Thursday.",
      "Date: The English says Tuesday, but 19 February 2027 is a Friday.",
      "Date: The Hindi says Monday, but 18 February 2027 is a Thursday.",
      "Date: The Hindi says Tuesday, but 19 February 2027 is a Friday.",
    ]
  expect remarks_after(
    :date,
    "Friday & Thursday, 18 & 19 February 2027",
    "शुक्रवार व गुरुवार, १८ व १९ फरवरी २०२७",
  )
    == [
      "Date: The English says Friday, but 18 February 2027 is a Thursday.",
      "Date: The English says Thursday, but 19 February 2027 is a Friday.",
      "Date: The Hindi says Friday, but 18 February 2027 is a Thursday.",
      "Date: The Hindi says Thursday, but 19 February 2027 is a Friday.",
    ]
}

test "a day that shares its month has its weekday checked" {
  expect remarks_after(
    :note,
    "Rooms on Monday 18 & Friday 19 February 2027",
    "सोमवार १८ व शुक्रवार १९ फरवरी २०२७ को कमरे",
  )
    == [
      "Wording: The English says Monday, but 18 February 2027 is a Thursday.",
      clash("Monday and Friday and 19 February 2027"),
      "Wording: The Hindi says Monday, but 18 February 2027 is a Thursday.",
      clash("Monday and Friday and 19 February 2027"),
    ]
}

expect read_prose("Thursday to Saturday, 17, 18 & 19 February 2027").named_days
  == [(:thursday, WrittenDate { ..nineteenth, day: 17 }), (:saturday, nineteenth)]

expect read_prose("Thu & Fri, 18 & 19 February 2027").named_days
  == [(:thursday, WrittenDate { ..nineteenth, day: 18 }), (:friday, nineteenth)]

expect read_prose(each("Sunday, 19–20 February 2027", "18–19 February 2027, Sunday")).named_days
  == [(:sunday, nineteenth)]

test "two days pass just if both weekdays are right, and in order" (any_day: u16, slip: Slip) {
  (day, content) = (early_in_month(any_day), each(Content.date_line, Content.prose))
  days = [day, day + 1]
  expect passes(any_days(days, days), content)
  for wrong in [[day + slip, day + 1], [day, day + 1 + slip], [day + 1, day]] {
    expect not passes(any_days(wrong, days), content)
  }
}

test "a date line's three days pass just if each weekday is right" (any_day: u16, slip: Slip) {
  day = early_in_month(any_day)
  days = [day, day + 1, day + 2]
  expect passes(any_days(days, days), :date_line)

  var wrong = copy days
  wrong[Sim.below(3)] += slip
  expect not passes(any_days(wrong, days), :date_line)
}

test "a date line's only weekday may be that of either of its two days" (any_day: u16, slip: Slip) {
  day = early_in_month(any_day)
  expect passes(any_days([day], [day, day + 1]), :date_line)
  expect passes(any_days([day + slip], [day, day + 1]), :date_line) == (slip == 1)
}

test "days that share a month pass just if every weekday is right" (any_day: u16, slip: Slip) {
  (days, content) = (any_days_of_month(any_day), each(Content.date_line, Content.prose))
  expect passes(with_weekdays(days, days), content)

  var wrong = copy days
  wrong[Sim.below(days.size)] += slip
  expect not passes(with_weekdays(wrong, days), content)
}
