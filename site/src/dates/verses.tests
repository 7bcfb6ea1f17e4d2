// A chapter and verse, as in "Mark 10:9", is no time in the invocation.
import sim
import ../order/cards { Role }
import ./calendar { Minute }
import ./checks { read_as }
import ./reading { Reading }
import ./trials { remarks_after }

fn read_in(role: Role, text: Str) -> Reading {
  read_as(role.content, sim.one_of(["{text}", calendar.with_devanagari_digits(text)]))
}

test "a verse in the invocation is just numbers" {
  expect remarks_after(
    :invocation,
    "And We created you in pairs. Quran 78:8",
    "और हमने तुम्हें जोड़ों में बनाया। क़ुरआन ७८:८",
  ) == []
  expect remarks_after(:invocation, "Mark 10:9", "मरकुस १०:८") == List.filled(
    2,
    "Caution. Invocation: The numbers differ: 10 and 9 in English, but 10 and 8 in Hindi.",
  )
}

test "a time with its half of the day is read in the invocation, and a colon makes one elsewhere" {
  expect remarks_after(:invocation, "Puja at 7:30 am", "पूजा प्रातः ८:३० बजे")
    == List.filled(2, "Invocation: The times differ: 7:30 am in English, but 8:30 am in Hindi.")
  expect remarks_after(:closing, "Dinner at 8:30", "भोजन ८:३०") == [
    "Closing: The English doesn't say whether 8:30 is morning or evening, as 7:30 pm does.",
    "Closing: The Hindi doesn't say whether 8:30 is morning or evening, as सायं ७:३० बजे does.",
  ]
}

test "any chapter and verse is just numbers in the invocation, and nowhere else" (
  chapter: u8,
  verse: u8,
  more: u8,
) {
  book = sim.one_of(["Quran", "Mark", "Mar", "गीता", "Joy comes in the morning. Psalm"])
  (reference, numbers) = sim.one_of([
    ("{chapter}:{verse}", [chapter, verse].list()),
    ("({chapter} : {verse})", [chapter, verse].list()),
    ("{chapter}:{verse}–{more}.", [chapter, verse, more].list()),
    ("{chapter}:{verse}:{more}", [chapter, verse, more].list()),
  ])

  text = "{book} {reference} {sim.one_of(["", "॥", "May God bless them"])}"
  expect read_in(:invocation, text) == Reading { other_numbers: numbers.map(number => "{number}") }
  for role in [Role.request, :closing, :title, :note] {
    expect read_in(role, "Mark {reference}").times.size == 1
  }
}

test "a time that says it's one is read in the invocation, even beside a verse" (minute: Minute) {
  dial = calendar.write_dial(minute)
  time = sim.one_of([
    calendar.write_time(minute, :english),
    calendar.write_time(minute, :hindi),
    calendar.write_time(minute, :hindi).replace(" बजे", ""),
    "{dial} बजे",
    "{dial} in the evening",
    "{dial} to 11:45 pm",
    "रात {dial} से 11:45 तक",
  ])

  expected = read_in(:closing, time).times
  expect not expected.is_empty()
  expect read_in(:invocation, sim.one_of(["Mark 10:9. Puja {time}", "{time} puja, Mark 10:9"]))
    == Reading { times: expected, other_numbers: ["10", "9"] }
}
