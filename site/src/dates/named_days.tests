// Which date a weekday is given for, and whether it's that date's.
import sim
import ./checks { Content, read_as }
import ./generators { Slip, any_date, any_link, any_of, any_weekday }
import ./reading { Reading, read_prose }
import ./trials { clash, nineteenth, passes, remarks_after }

fn any_named_day(weekday: Int, day: Int, is_weekday_first: Bool) -> Text {
  (name, date) = (any_weekday(weekday), any_date(day))
  if is_weekday_first { "{name}{any_link()}{date}" } else { "{date}{any_link()}{name}" }
}

test "a wrong weekday for the reply stops the main card" {
  english = "Kindly reply by Sunday, 1 February 2027"
  hindi =
    each("कृपया १ फरवरी २०२७, दिन रविवार तक सूचित करें", "कृपया रविवार, दि. १ फरवरी २०२७ तक सूचित करें")
  expect remarks_after(:closing, english, hindi) == [
    "Closing: The English says Sunday, but 1 February 2027 is a Monday.",
    "Closing: The Hindi says Sunday, but 1 February 2027 is a Monday.",
  ]
  expect remarks_after(:closing, english.replace("Sunday", "Monday"), hindi.replace("रवि", "सोम"))
    == []
}

test "a wrong weekday in an event's wording stops its insert" {
  expect remarks_after(
    :note,
    "Join us on Sunday evening, 22 February 2027",
    "२२ फरवरी २०२७, दिन रविवार को पधारें",
  )
    == [
      "Wording: The English says Sunday, but 22 February 2027 is a Monday.",
      clash("Sunday and 22 February 2027"),
      "Wording: The Hindi says Sunday, but 22 February 2027 is a Monday.",
      clash("Sunday and 22 February 2027"),
    ]
}

test "a wrong weekday is caught in the forms that Hindi cards use" {
  date = "{each("रविवासरे", "रवीवार", "रवि वार")}, १९ फरवरी २०२७"
  expect remarks_after(:note, "19 February 2027", date)
    .has("Wording: The Hindi says Sunday, but 19 February 2027 is a Friday.")
}

test "a weekday that's about something else isn't held to the date" {
  expect remarks_after(
    :note,
    "Reply by 1 February 2027 for the lunch on Sunday",
    "रविवार के भोज के लिए १ फरवरी २०२७ तक सूचित करें",
  ) == List.filled(2, clash("Sunday and 1 February 2027"))
}

test "wording passes just if a date's weekday is right" (day: u16, slip: Slip, is_first: Bool) {
  expect passes("Reply by {any_named_day(day, day, is_first)} please", :prose)
  expect not passes("Reply by {any_named_day(day + slip, day, is_first)} please", :prose)
}

test "a date may have a weekday on each side" (day: u16, slip: Slip) {
  expect passes("{any_named_day(day, day, true)}{any_link()}{any_weekday(day)}", :prose)
  expect not passes("{any_named_day(day, day, true)}{any_link()}{any_weekday(day + slip)}", :prose)
}

test "a weekday belongs to its date across a dash" {
  found = read_prose("Ring Mr. Sharma.Monday – 19 February 2027")
  expect found.named_days == [(:monday, nineteenth)]
}

test "a weekday belongs to its date across a colon or a bar" {
  found = read_prose("Monday{each(":", " |", " ·")} 19 February 2027")
  expect found.named_days == [(:monday, nineteenth)]
}

test "an ordinary word, or a full stop, parts a weekday from a date" (day: u16, slip: Slip) {
  between = any_of(" for lunch| के भोज|.|!|।") + any_link()
  expect passes("{any_weekday(day + slip)}{between}{any_date(day)}", :prose)
  expect passes("{any_date(day)}{between}{any_weekday(day + slip)}", :prose)
}

test "a short weekday belongs to the date beside it" {
  text = each(
    "Tue. evening, 19 Feb. 2027",
    "19 February 2027 – Tue",
    "मंगल, दि० १९ फरवरी २०२७",
    "१९ फरवरी २०२७, दिन मंगल को पधारें",
  )
  expect read_prose(text)
    == Reading { weekdays: [:tuesday], dates: [nineteenth], named_days: [(:tuesday, nineteenth)] }
}

test "an ordinary word near a date isn't a short weekday" {
  text = each(
    "Fun in the sun\n19 February 2027",
    "19 February 2027, a sun-kissed day",
    "मंगल संध्या, 19.02.2027",
    "इस मंगल दिन, १९ फरवरी २०२७",
    "१९ फरवरी २०२७ – मंगल परिणय",
    "१९ फरवरी २०२७ के दिन मंगल परिणय",
    "१९ फरवरी २०२७, सायं रवि एवं सीमा का विवाह",
  )
  expect read_prose(text) == Reading { dates: [nineteenth] }
  expect read_prose("शुक्रवार, १९ फरवरी २०२७ को मंगल परिणय").weekdays == [:friday]
}

test "an auspicious wedding isn't on a Tuesday" {
  expect remarks_after(:note, "The wedding, 19 February 2027", "१९ फरवरी २०२७, मंगल परिणय")
    == List.filled(2, clash("19 February 2027"))
}

test "मंगल before an occasion is never Tuesday, however near a date it stands" (day: u16) {
  occasion = "मंगल{any_of(" |-")}{any_of("परिणय|विवाह|बेला|अवसर|उत्सव|कार्यक्रम|गीत|फेरे")}"
  text = any_of("{any_date(day)}{any_link()}{occasion}|{occasion}{any_link()}{any_date(day)}")
  expect read_as(each(Content.date_line, Content.prose), text).weekdays == []
}

expect read_prose("१९ फरवरी २०२७, दिन मंगल, विवाह").named_days == [(:tuesday, nineteenth)]

test "a lone weekday between two dates belongs to the nearer" {
  text = each(
    "1 February 2027 – Friday evening, 19 February 2027",
    "1 February 2027\nOn Friday, 19 February 2027",
    "19 February 2027 – Friday\n20 February 2027",
    "१९ फरवरी २०२७, दिन शुक्रवार, २० फरवरी २०२७",
  )
  expect read_prose(text).named_days == [(:friday, nineteenth)]
}

test "each date in a list has its own weekday" (days: [u16; 3], slip: Slip, is_first: Bool) {
  var named = days.map(day => any_named_day(day, day, is_first))
  between = any_of(", | – |\n| and ")
  expect passes(named.join(between), :prose)

  wrong = Sim.below(3)
  named[wrong] = any_named_day(days[wrong] + slip, days[wrong], is_first)
  expect not passes(named.join(between), :prose)
}

test "another date in a date line doesn't excuse a date's wrong weekday" (
  day: u16,
  slip: Slip,
  is_first: Bool,
) {
  other = any_date(day + slip)
  expect passes("{any_named_day(day, day, is_first)} and {other}", :date_line)
  expect not passes("{any_named_day(day + slip, day, is_first)} and {other}", :date_line)
}
