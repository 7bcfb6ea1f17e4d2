import ../language { Language }
import ./trials { nineteenth }

test "one day is read the same, however a family writes it" {
  reading = read_date_line(
    each(
      "Friday, 19 February 2027",
      "Fri. Feb. 19th, 2027",
      "Friday, the nineteenth of February, two thousand and twenty-seven",
      "on Friday the 19th of February, twenty twenty-seven",
      "19/02/2027 (Friday)",
      "Friday 19.2.27",
      "Friday 19-Feb-2027",
      "2027-02-19, which is a Fri",
      "शुक्रवार, दिनांक १९ फरवरी सन् २०२७",
      "१९-०२-२०२७, शुक्रवार",
      "शुक्रवार, उन्नीस फ़रवरी दो हज़ार सत्ताईस",
      "शुक्र, 1९ फ़रवरी 20२७",
    )
  )
  expect reading
    == Reading { weekdays: [:friday], dates: [nineteenth], named_days: [(:friday, nineteenth)] }
}

test "a tithi is left as plain numbers" {
  reading = read_date_line("मिति माघ शुक्ल १४, संवत् २०८३ तदनुसार १९ फ़रवरी २०२७")
  expect reading == Reading { dates: [nineteenth], other_numbers: ["14", "2083"] }
}

test "dates and times are found in sentences" {
  reading =
    read_prose("Baraat at 6 pm from Gate 2. Brunch on Sunday. Ring 0141-222-3344 by 1 February.")
  expect reading == Reading {
    weekdays: [:sunday],
    dates: [WrittenDate { day: 1, month: 2, year: none }],
    times: [:exact(18 * 60)],
    other_numbers: ["2", "0141", "222", "3344"],
  }
}

test "ordinary words aren't taken for dates" {
  text =
    each("Sat Sri Akal", "Fun in the sun", "You may march with us", "मंगल परिणय", "संगीत की एक शाम")
  expect read_prose(text) == Reading {}
}

expect read_prose("to be wed on 19 February 2027") == Reading { dates: [nineteenth] }
expect not read_prose(each("29 February 2027", "३१ अप्रैल", "02/19/2027")).dates[0].exists()
expect read_prose(each("29 February 2028", "29 February")).dates[0].exists()

test "any date reads back as it was written" (days: u16, language: Language) {
  date = Date.from_day_number(days)
  reading = read_date_line(calendar.with_devanagari_digits(calendar.write_date(date, language)))
  expect reading.dates.map(written => written.on_calendar()) == [some(date)]
  expect reading.weekdays == [Weekday.all[(Int(days) + 3) % 7]]  // Day 0 was a Thursday.
}

const fragments: [Str] = [
  "7",
  "१९",
  "2027",
  "9223372036854775807",
  " ",
  " ",
  ":",
  ".",
  "-",
  "/",
  " pm ",
  " सायं ",
  " बजे ",
  " पौने ",
  " may ",
  " sun ",
  " two ",
  " thousand ",
  " and ",
  " past ",
  "30",
  " of ",
  " sunday ",
  " दिन ",
  " में ",
  " संध्या ",
  ",",
  " & ",
  " to ",
  " तक ",
  "18",
  " feb ",
  " a m ",
  " मिनट ",
  " मंगल ",
  " वार ",
  " शुक्ल ",
  "\u{200d}",
]

test "no jumble of date words makes the reader panic" (picks: List<u8>, noise: Text) {
  text = picks.map(pick => fragments[Int(pick) % fragments.size]).join("") + noise
  _ = (read_date_line(text), read_time_line(text), read_prose(text), read_address(text))
  _ = read_invocation(text)
}
