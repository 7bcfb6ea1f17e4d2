// Times, their halves of the day, and their ranges. minutes.tests and twelves.tests have the rest.
import sim
import ../language { Language }
import ./checks { read_as }
import ./generators { Length, any_dial, any_english_time, any_hindi_time, any_of, any_part_of_day }
import ./reading { Reading, read_prose, read_time_line }
import ./trials { first_times_in, remarks_after, times_in }

test "half past seven in the evening is read in each of its English forms" {
  text = each(
    "7:30 pm",
    "7.30 P.M.",
    "7 : 30 p. m.",
    "19:30",
    "19.30 hrs",
    "half past seven in the evening",
    "seven thirty pm",
    "Evening 7.30",
  )
  expect first_times_in(text) == "7:30 pm"
}

test "half past seven in the evening is read in each of its Hindi forms" {
  text = each(
    "सायं ७:३० बजे",
    "शाम 7.30 बजे से",
    "सायंकाल साढ़े सात बजे",
    "रात्रि ७ बजकर ३० मिनट",
    "७.३० बजे सायं",
    "१९:३०",
    "सायं - ७ : ३० बजे",
    "शाम के साढ़े सात बजे",
  )
  expect first_times_in(text) == "7:30 pm"
}

test "everyday Hindi times agree with the English" {
  (english, hindi) = each(
    ("7 pm", "संध्या ७ बजे"),
    ("8 pm", "रात्रि में ८ बजे"),
    ("3 pm", "दोपहर बाद ३ बजे"),
    ("1 pm", "दोप. १ बजे"),
    ("11 am", "दिन में ११ बजे"),
    ("1 pm", "दिन के १ बजे"),
    ("11 am", "संगीत संध्या ११ बजे प्रातः"),
  )
  expect remarks_after(:time, english, hindi) == []
}

expect first_times_in(each("७ बजे", "7:00", "seven o’clock")) == "7:00"

expect first_times_in(each("25:00", "7:60 pm", "19:00 am", "सायं १ बजे")) == "an impossible time"

expect first_times_in(each("7", "2.50", "एक शाम", "2 night stay", "99999999999999999999 pm"))
  == "none"

test "every minute of the day reads back as it was written" {
  language = each(Language.english, Language.hindi)
  for minute in 0..2 * half_day {
    text = calendar.with_devanagari_digits(calendar.write_time(minute, language))
    expect first_times(tokens.tokens_of(text).all)?.0 == [:exact(minute)]
  }
}

test "Hindi times are read as they were meant" (minutes: List<Minute>, is_part_first: Bool) {
  written = minutes.map(minute => any_hindi_time(minute, is_part_first))
  text = any_of("|संगीत संध्या ") + written.join(any_of(", |। | भोज, "))
  expect times_in(text) == minutes.map(minute => WrittenTime.exact(minute))
}

test "English times and ranges are read as they were meant" (from: Minute, length: Length) {
  to = (from + length) % (2 * calendar.half_day)
  expect times_in(any_english_time(from)) == [:exact(from)]
  start = any_of("{any_dial(from)}|{any_english_time(from)}")
  text = start + any_of(" to |–| - ") + any_english_time(to)
  expect read_as(:time_line, text) == Reading { times: [:exact(from), :exact(to)] }
}

test "a label's number isn't the hour of the time after it" (minute: Minute) {
  text = "Day {1 + Sim.below(12)}{any_of(": |. |, ")}{any_english_time(minute)}"
  expect times_in(text) == [:exact(minute)]
}

test "the night runs on past midnight" {
  expect first_times_in("रात्रि ११ बजे") == "11:00 pm"
  expect first_times_in(each("रात्रि १२ बजे", "12 midnight", "12 am", "0:00")) == "12:00 am"
  expect first_times_in(each("रात्रि १:३० बजे", "1.30 at night")) == "1:30 am"
  expect first_times_in(each("दोपहर १२ बजे", "12 noon", "12 pm")) == "12:00 pm"
}

test "दिन में runs from six in the morning to six in the evening" {
  expect first_times_in("दिन में ६ बजे") == "6:00 am"
  expect first_times_in("दिन के ५:५९ बजे") == "5:59 pm"
  expect first_times_in("दिन में १८:००") == "an impossible time"
}

test "संध्या isn't the morning, and a bare hour is refused" {
  expect remarks_after(:time, "7 am", "संध्या ७ बजे")
    == List.filled(2, "Time: The times differ: 7:00 am in English, but 7:00 pm in Hindi.")
  expect remarks_after(:time, "7 pm", "७ बजे")
    .has("Time: The Hindi doesn't say whether 7:00 is morning or evening, as सायं ७:३० बजे does.")
}

test "संध्या gives way to another part of the day" {
  expect first_times_in(each("संध्या ११ बजे दिन में", "संध्या 11 am", "प्रातः ११ बजे संध्या")) == "11:00 am"
  expect first_times_in("संध्या १४:००") == "2:00 pm"
  expect first_times_in(each("संध्या ११ से २ बजे दोपहर", "संध्या ११ बजे से दोपहर २ बजे"))
    == "11:00 am, 2:00 pm"
  expect first_times_in("संध्या ७ से प्रातः ८ बजे") == "7:00 pm, 8:00 am"
  expect first_times_in("संध्या ५ बजे, रात्रि ९ से १० बजे") == "5:00 pm"
}

expect first_times_in(each("संध्या साढ़े सात तक", "संध्या - ७.३० पधारें")) == "7:30 pm"

expect first_times_in(each("दिन में दो-तीन बार", "संध्या में सवा सौ दीप")) == "none"

expect first_times_in(each("७ बजे, सायं", "७ बजे, शाम में", "7 o'clock, evening onwards")) == "7:00 pm"

test "a time line may give its part of the day before an event's name" {
  expect read_time_line("प्रातः संगीत संध्या ११ बजे").times == [:exact(11 * 60)]
  expect read_time_line("दोपहर से संध्या ७ बजे तक").times == [:exact(19 * 60)]
  expect read_prose("प्रातः हल्दी, संध्या ७ बजे संगीत").times == [:exact(19 * 60)]
}

test "the night of a dinner isn't the half of the day for the time before it" {
  expect remarks_after(:time, "5 pm, dinner follows", "संध्या ५ बजे, रात्रि भोज") == []
  expect remarks_after(:note, "Dinner at 8 o'clock. Morning tea follows", "भोज ८ बजे. प्रातः चाय")
    .has("Wording: The English doesn't say whether 8:00 is morning or evening, as 7:30 pm does.")
}

expect first_times_in("सायं ६ से ७ बजे, दिन में हल्दी") == "6:00 pm, 7:00 pm"

test "the next phrase's part of the day changes no time" (from: Minute, to: Minute) {
  time = match Sim.below(4) {
    0 => any_hindi_time(from, is_part_first: true)
    1 => "{any_hindi_time(from, is_part_first: true)} से {any_dial(to)} बजे"
    2 => "{any_dial(from)} {any_of("बजे|o'clock")}"
    else => calendar.write_dial(from)
  }

  part = any_of("{any_part_of_day(Sim.below(24))}|morning|evening|night")
  text = "{time}{any_of(", |. |,")}{part} {any_of("भोज|tea")}"
  expect read_as(:time_line, text).times == read_as(:time_line, time).times
}

test "one end of a range tells the half of the day for the other" {
  expect first_times_in(each("7–10 pm", "7-10 pm", "सायं ७ से १० बजे तक", "सायं ७ बजे से रात्रि १० बजे"))
    == "7:00 pm, 10:00 pm"
  expect first_times_in(each("11 to 2 pm", "प्रातः ११ से २ बजे तक")) == "11:00 am, 2:00 pm"
}

test "a range of times may last more than twelve hours" {
  expect first_times_in("रात्रि में १२:०१ बजे से रात्रि १२ बजे तक") == "12:01 am, 12:00 am"
  expect first_times_in(each("प्रातः ६ से संध्या ८ बजे", "६ बजे प्रातः से ८ बजे संध्या तक"))
    == "6:00 am, 8:00 pm"
}

test "both ends of a Hindi range of times are read as they were meant" (
  from: Minute,
  length: Length,
  is_part_first: Bool,
) {
  to = (from + length) % (2 * calendar.half_day)
  text = "{any_hindi_time(from, is_part_first)} से {any_hindi_time(to, is_part_first)} तक"
  expect times_in(text) == [:exact(from), :exact(to)]
}
