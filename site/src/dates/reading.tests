import ../language { Language }
import ./trials { nineteenth }

test "one day, as different families would write it" {
  reading = read_date_line(
    each(
      "Friday, 19 February 2027",
      "Fri. Feb. 19th, 2027",
      "Friday, the nineteenth of February, two thousand and twenty-seven",
      "on Friday the 19th of February, twenty twenty-seven",
      "19/02/2027 (Friday)",
      "Friday 19.2.27",
      "Friday 19-Feb-2027",
      "2027-02-19, which is a Fri",
      "शुक्रवार, दिनांक १९ फरवरी सन् २०२७",
      "१९-०२-२०२७, शुक्रवार",
      "शुक्रवार, उन्नीस फ़रवरी दो हज़ार सत्ताईस",
      "शुक्र, 1९ फ़रवरी 20२७",
    )
  )
  expect reading
    == Reading { weekdays: [:friday], dates: [nineteenth], named_days: [(:friday, nineteenth)] }
}

test "a tithi is left as plain numbers" {
  reading = read_date_line("मिति माघ शुक्ल १४, संवत् २०८३ तदनुसार १९ फ़रवरी २०२७")
  expect reading == Reading { dates: [nineteenth], other_numbers: ["14", "2083"] }
}

test "a range of days is two dates" {
  reading = read_date_line(each("18–19 February 2027", "१८ व १९ फ़रवरी २०२७"))
  expect reading.dates == [WrittenDate { ..nineteenth, day: 18 }, nineteenth]
}

test "dates and times are found in sentences" {
  reading =
    read_prose("Baraat at 6 pm from Gate 2. Brunch on Sunday. Ring 0141-222-3344 by 1 February.")
  expect reading == Reading {
    weekdays: [:sunday],
    dates: [WrittenDate { day: 1, month: 2, year: none }],
    times: [:exact(18 * 60)],
    other_numbers: ["2", "0141", "222", "3344"],
  }
}

test "ordinary words aren't taken for dates" {
  text =
    each("Sat Sri Akal", "Fun in the sun", "You may march with us", "मंगल परिणय", "संगीत की एक शाम")
  expect read_prose(text) == Reading {}
}

expect read_prose("to be wed on 19 February 2027") == Reading { dates: [nineteenth] }
expect not read_prose(each("29 February 2027", "३१ अप्रैल", "02/19/2027")).dates[0].exists()
expect read_prose(each("29 February 2028", "29 February")).dates[0].exists()

test "any date reads back as it was written" (days: u16, language: Language) {
  date = Date.from_day_number(days)
  reading = read_date_line(calendar.with_devanagari_digits(calendar.write_date(date, language)))
  expect reading.dates.map(written => written.on_calendar()) == [some(date)]
  expect reading.weekdays == [Weekday.all[(Int(days) + 3) % 7]]  // Day 0 was a Thursday.
}

const fragments: [Str] = [
  "7",
  "१९",
  "2027",
  "9223372036854775807",
  " ",
  " ",
  ":",
  ".",
  "-",
  "/",
  " pm ",
  " सायं ",
  " बजे ",
  " पौने ",
  " may ",
  " sun ",
  " two ",
  " thousand ",
  " and ",
  " past ",
  "30",
  " of ",
  " sunday ",
  " दिन ",
  " में ",
  " संध्या ",
  ",",
  " & ",
  " to ",
  " तक ",
  "18",
  " feb ",
  " a m ",
  " मिनट ",
  " मंगल ",
  " वार ",
  " शुक्ल ",
  "\u{200d}",
]

test "no jumble of date words makes the reader panic" (picks: List<u8>, noise: Text) {
  text = picks.map(pick => fragments[Int(pick) % fragments.size]).join("") + noise
  _ = (read_date_line(text), read_time_line(text), read_prose(text), read_address(text))
  _ = read_invocation(text)
}

test "a number before two days is a third, unless it's a tithi or a label" {
  expect read_prose("Hall 2, 18 & 19 February").dates.size == 2
  expect read_date_line("गुरुवार व शुक्रवार, माघ शुक्ल १३, १८ व १९ फ़रवरी २०२७").dates.size == 2
  expect read_date_line("Wed, Thu & Fri, 17, 18 & 19 February 2027").dates.map(date => date.day)
    == [17, 18, 19]
}

test "a number beside one date is a day only if it's plainly one" {
  expect read_prose(each("18, 19 February", "18/19 February", "February 18/19")).dates.size == 2
  text = each("Hall 2, 19 February", "7.18, 19 February", "February 19, 25 rooms", "Feb 19 - 21.30")
  expect read_prose(text).dates == [WrittenDate { ..nineteenth, year: none }]
  expect read_prose("Gate 2, February 19, 2027").dates == [nineteenth]
}

expect read_prose("Thursday to Saturday, 17, 18 & 19 February 2027").named_days
  == [(:thursday, WrittenDate { ..nineteenth, day: 17 }), (:saturday, nineteenth)]

expect read_prose("Thu & Fri, 18 & 19 February 2027").named_days
  == [(:thursday, WrittenDate { ..nineteenth, day: 18 }), (:friday, nineteenth)]

expect read_prose(each("Sunday, 19–20 February 2027", "18–19 February 2027, Sunday")).named_days
  == [(:sunday, nineteenth)]

expect read_address("2 May Road").dates == []

test "a house's number isn't a time" {
  expect read_address("7-30, Morning Glory Lane") == Reading { other_numbers: ["7", "30"] }
  expect read_address("प्लॉट ७-३०, सायं ६ बजे")
    == Reading { times: [:exact(18 * 60)], other_numbers: ["7", "30"] }
}

expect read_prose("7 - 10-30 pm") == Reading { times: [:exact(19 * 60), :exact(22 * 60 + 30)] }

test "a time line may give its part of the day before an event's name" {
  expect read_time_line("प्रातः संगीत संध्या ११ बजे").times == [:exact(11 * 60)]
  expect read_time_line("दोपहर से संध्या ७ बजे तक").times == [:exact(19 * 60)]
  expect read_prose("प्रातः हल्दी, संध्या ७ बजे संगीत").times == [:exact(19 * 60)]
}

test "what only looks like part of a list of days or of an address keeps its own meaning" {
  expect read_prose("Reply by February 1 to 22 Civil Lines").dates.size == 1
  expect read_prose("February 1 to 22, 2027").dates.size == 2
  expect read_prose("१९ फरवरी २०२७ – मंगल कृष्ण लीला").weekdays == []
  expect read_address("Baraat 6 p.m. Block C").times == [:exact(18 * 60)]
}

fn days_in(text: Str) -> List<Int> { read_prose(text).dates.map(date => date.day) }

test "a range takes short weekdays, but not another date's, or those that stand apart" {
  expect days_in(each("Thu, Fri & Sat, 18-20 Feb 2027", "18–20 Feb 2027 (Thu, Fri, Sat)"))
    == [18, 19, 20]
  expect days_in("Thu, Fri & Sat, 18-20 Feb 2027, Mon, Tue & Wed, 22-24 Feb 2027")
    == [18, 19, 20, 22, 23, 24]
  expect days_in("17 Feb 2027, Wednesday, Thursday & Friday, 18 to 20 Feb 2027") == [17, 18, 20]
  expect days_in("Thursday to Saturday, 18–20 February 2027, with pheras on Saturday") == [18, 20]
  expect days_in("15, 18 to 20 February 2027 (Monday, Thursday & Saturday)") == [15, 18, 20]
}

test "a range that runs backward, or to a day that doesn't exist, isn't filled in" {
  expect days_in("Thursday, Friday & Saturday, 20 to 18 February 2027") == [20, 18]
  expect days_in("Saturday, Sunday & Monday, 27 to 29 February 2027") == [27, 29]
  expect days_in("Thursday, Friday & Saturday, 18 Feb 2026 to 20 Feb 2027") == [18, 20]
}
