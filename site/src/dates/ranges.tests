// Ranges of days, as in "18 to 20 February", and their weekdays.
import sim
import time { Date }
import ./checks { Content, read_as }
import ./generators {
  Slip, any_date, any_link, any_list, any_month, any_of, any_weekday, day_number,
}
import ./reading { read_date_line, read_prose }
import ./trials { nineteenth, passes, remarks_after }

// Writes the first and the last day, with as little as may be repeated or with all of it.
fn any_ends(first_day: Int, last_day: Int, between: Str) -> Text {
  (first, last) = (Date.from_day_number(first_day), Date.from_day_number(last_day))
  var ways: List<Text> = [
    "{any_date(first_day)} {between} {any_date(last_day)}",
    "{first.day} {any_month(first)} {between} {last.day} {any_month(last)} {last.year}",
    "{any_month(first)} {first.day} {between} {any_month(last)} {last.day}, {last.year}",
  ]
  if first.month == last.month {
    days = "{first.day}{any_of(if between is "-" | "–" { "{between}| {between} " } else { " {between} " })}{last.day}"
    ways += ["{days} {any_month(last)} {last.year}", "{any_month(last)} {days}, {last.year}"]
  }

  sim.one_of(ways)
}

fn any_range(first: Int, last: Int) -> Text {
  any_ends(first, last, any_of("to|till|until|से|-|–")) + any_of("|| तक")
}

fn beside(weekdays: [Int], dates: Str, is_weekday_first: Bool) -> Text {
  names = any_list(weekdays.map(any_weekday))
  if is_weekday_first { "{names}{any_link()}{dates}" } else { "{dates}{any_link()}{names}" }
}

type RangeSize = Int where 2 <= it <= 9

// Many of these run over the end of a month or a year.
fn days_from(any_day: Int, size: Int) -> List<Int> {
  first = sim.one_of([any_day, day_number(2027, 12, 24) + any_day % 9])
  List.filled_by(size, i => first + i)
}

fn days_in(text: Str) -> List<Int> { read_prose(text).dates.map(date => date.day) }

test "a range of days is two dates" {
  reading = read_date_line(each("18–19 February 2027", "१८ व १९ फ़रवरी २०२७"))
  expect reading.dates == [WrittenDate { ..nineteenth, day: 18 }, nineteenth]
}

test "a range may have a weekday for each of its days" {
  english = "Thursday, Friday & Saturday, 18 to 20 February 2027"
  hindi = "गुरुवार, शुक्रवार व शनिवार, १८ से २० फरवरी २०२७"
  expect remarks_after(:date, english, hindi) == []
  expect remarks_after(:date, english.replace("Friday", "Monday"), hindi.replace("शुक्र", "सोम")) == [
    "Date: The English says Monday, but 19 February 2027 is a Friday.",
    "Date: The Hindi says Monday, but 19 February 2027 is a Friday.",
  ]
}

test "a range beside a weekday for each day is those days, and passes just if each is right" (
  any_day: u16,
  size: RangeSize,
  slip: Slip,
  is_first: Bool,
) {
  (days, content) = (days_from(any_day, size), each(Content.date_line, Content.prose))
  range = any_range(days[0], days[size - 1])
  text = beside(days, range, is_first)
  expect read_as(content, text).dates.map(date => date.on_calendar())
    == days.map(day => some(Date.from_day_number(day)))
  expect passes(text, content)

  var wrong = copy days, swapped = copy days
  wrong[Sim.below(size)] += slip
  swapped.swap(0, 1)
  other_date = any_of("|; {any_date(days[0] + 40)}")
  expect not passes(beside(wrong, range, is_first) + other_date, content)
  expect not passes(beside(swapped, range, is_first) + other_date, content)
}

test "each of two ranges has its own weekdays" (
  any_day: u16,
  sizes: [RangeSize; 2],
  is_first: Bool,
) {
  written = sizes.map(size => {
    days = days_from(any_day + 20 * size, size)
    beside(days, any_range(days[0], days[size - 1]), is_first)
  })

  expect passes(written.join(any_of("; |। |. ")), each(Content.date_line, Content.prose))
}

test "a range takes short weekdays, but not another date's, or those that stand apart" {
  expect days_in(each("Thu, Fri & Sat, 18-20 Feb 2027", "18–20 Feb 2027 (Thu, Fri, Sat)"))
    == [18, 19, 20]
  expect days_in("Thu, Fri & Sat, 18-20 Feb 2027, Mon, Tue & Wed, 22-24 Feb 2027")
    == [18, 19, 20, 22, 23, 24]
  expect days_in("17 Feb 2027, Wednesday, Thursday & Friday, 18 to 20 Feb 2027") == [17, 18, 20]
  expect days_in("Thursday to Saturday, 18–20 February 2027, with pheras on Saturday") == [18, 20]
  expect days_in("15, 18 to 20 February 2027 (Monday, Thursday & Saturday)") == [15, 18, 20]
}

test "a range's only weekday has to be that of one of its ends" {
  expect remarks_after(:date, "Friday, 18 to 20 February 2027", "शुक्रवार, १८ से २० फरवरी २०२७") == [
    "Date: The English says Friday, but 18 February 2027 is a Thursday.",
    "Date: The English says Friday, but 20 February 2027 is a Saturday.",
    "Date: The Hindi says Friday, but 18 February 2027 is a Thursday.",
    "Date: The Hindi says Friday, but 20 February 2027 is a Saturday.",
  ]
}

test "a range without a weekday for each day, or a pair of dates, is just its two ends" (
  any_day: u16,
  size: RangeSize,
  weekdays: RangeSize,
  is_first: Bool,
) {
  days = days_from(any_day, size)
  dates = if weekdays == size {
    any_ends(days[0], days[size - 1], any_of("&|and|व|एवं|और"))
  } else {
    any_range(days[0], days[size - 1])
  }

  text = beside(List.filled_by(weekdays, i => days[0] + i), dates, is_first)
  found = read_as(each(Content.date_line, Content.prose), text)
  expect found.dates == read_as(:date_line, dates).dates and found.dates.size == 2
}

test "a range that runs backward, or to a day that doesn't exist, isn't filled in" {
  expect days_in("Thursday, Friday & Saturday, 20 to 18 February 2027") == [20, 18]
  expect days_in("Saturday, Sunday & Monday, 27 to 29 February 2027") == [27, 29]
  expect days_in("Thursday, Friday & Saturday, 18 Feb 2026 to 20 Feb 2027") == [18, 20]
}
