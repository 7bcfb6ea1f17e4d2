// The minutes of a time, in each of the ways that they're written.
import sim
import time { Date }
import ../language { both }
import ./advice
import ./calendar { Minute }
import ./checks { Content, problems_with, read_as }
import ./generators {
  any_english_time, any_hindi_time, any_month, any_of, any_part_of_day, in_any_digits,
}
import ./reading { Reading, read_prose }
import ./trials { first_times_in, remarks_after, times_in }

// The numbers from 1 to 59, written out apart from the page's own vocabulary.
const hindi_numbers = """
  एक दो तीन चार पाँच छह सात आठ नौ दस ग्यारह बारह तेरह चौदह पंद्रह सोलह सत्रह अठारह उन्नीस बीस
  इक्कीस बाईस तेईस चौबीस पच्चीस छब्बीस सत्ताईस अट्ठाईस उनतीस तीस इकतीस बत्तीस तैंतीस चौंतीस पैंतीस
  छत्तीस सैंतीस अड़तीस उनतालीस चालीस इकतालीस बयालीस तैंतालीस चौवालीस पैंतालीस छियालीस सैंतालीस
  अड़तालीस उनचास पचास इक्यावन बावन तिरपन चौवन पचपन छप्पन सत्तावन अट्ठावन उनसठ
  """

const english_numbers = """
  one two three four five six seven eight nine ten eleven twelve thirteen fourteen fifteen sixteen
  seventeen eighteen nineteen
  """

fn any_hindi_number(number: Int) -> Text {
  any_of("{number}|{hindi_numbers.words().list()[number - 1]}")
}

fn any_english_number(number: Int) -> Text {
  small = english_numbers.words().list()
  if number < 20 { return any_of("{number}|{small[number - 1]}") }
  tens = ["twenty", "thirty", "forty", "fifty"][number / 10 - 2]
  any_of("{number}|{tens}{if number % 10 == 0 { "" } else { "-{small[number % 10 - 1]}" }}")
}

fn on_dial(hour: Int) -> Int { (hour + 11) % 12 + 1 }

fn any_english_hour(hour: Int) -> Text {
  half = if hour % 24 < 12 { "am" } else { "pm" }
  any_of("{any_english_number(on_dial(hour))}|{on_dial(hour)}") + " {half}"
}

// A Hindi time with anything at all for its minutes.
fn with_hindi_minutes(hour: Int, minutes: Str) -> Text {
  part = any_part_of_day(hour)
  dial = "{any_hindi_number(on_dial(hour))} {any_of("बजे|बजकर|बज कर")} {minutes} "
    + any_of("मिनट|मिनिट|मि.|मि|मि०|मि॰")
  any_of("{part} {dial}|{part} {dial} पर पधारें|{dial} {part}")
}

// No word that the page knows begins with ङ.
fn any_unknown_word() -> Text { any_of("कुछ|चंद|साठ|few|ङ{any_of("क|ात|ीस")}") }

type Hour = Int where 0 <= it < 24

test "halves and quarters of an hour are read in both languages" {
  expect first_times_in("प्रातः सवा दस बजे") == "10:15 am"
  expect first_times_in("दोपहर पौने एक बजे") == "12:45 pm"
  expect first_times_in("रात पौने बारह बजे") == "11:45 pm"
  expect first_times_in("दोपहर डेढ़ बजे") == "1:30 pm"
  expect first_times_in("दोपहर ढाई बजे") == "2:30 pm"
  expect first_times_in("quarter past seven in the evening") == "7:15 pm"
  expect first_times_in("quarter to eight in the evening") == "7:45 pm"
  expect first_times_in("ten minutes past seven in the morning") == "7:10 am"
  expect first_times_in("twenty past seven in the evening") == "7:20 pm"
}

test "a correct time with minutes can be approved" {
  (english, hindi) = each(
    ("7.30 am", "७ बजकर ३० मिनट प्रातः"),
    ("20 past 7 pm", "सायं ७ बज कर २० मिनट"),
    ("7.30 pm", "संध्या ७-३० पधारें"),
    ("Evening 7-30. May you be with us", "सायं ७:३० बजे"),
  )
  expect remarks_after(:time, english, hindi) == []
}

test "minutes that stand apart from their hour are still its minutes" {
  expect advice.agreed_facts(both("7: 15 pm", "सायं ७: १५ बजे"), :time_line) == "7:15 pm"
  expect remarks_after(:time, "7 pm", each("सायं ७ बजे ३० मिनट", "साड़े सात बजे सायं"))
    == List.filled(2, "Time: The times differ: 7:00 pm in English, but 7:30 pm in Hindi.")
}

test "minutes are read before the hour, in short, and in any Hindi number" {
  (english, hindi, agreed) = each(
    ("a quarter before seven in the evening", "सायं पौने सात बजे", "6:45 pm"),
    ("6:45 pm", "पौन सात बजे सायं", "6:45 pm"),
    ("7:30 pm", "सायं ७ बजे ३० मि.", "7:30 pm"),
    ("7:42 pm", "सायं ७ बजे बयालीस मिनट", "7:42 pm"),
    ("10 minutes to 7 pm", "सायं ६:५० बजे", "6:50 pm"),
  )
  expect remarks_after(:time, english, hindi) == []
  expect advice.agreed_facts(both(english, hindi), :time_line) == agreed
  expect remarks_after(:time, "7 pm", hindi)
    == List.filled(2, "Time: The times differ: 7:00 pm in English, but {agreed} in Hindi.")
  expect remarks_after(:time, english, "सायं ७ बजे")
    == List.filled(2, "Time: The times differ: {agreed} in English, but 7:00 pm in Hindi.")
}

expect first_times_in("सायं ७ बजकर ३० मिनट से ९ बजे") == "7:30 pm, 9:00 pm"
expect first_times_in(each("70 past 7 pm", "सायं ७ बजे ७० मिनट")) == "an impossible time"

test "minutes are never dropped, or taken for the hour" (minute: Minute) {
  (hour, minutes) = ((minute / 60 + 11) % 12 + 1, minute % 60)
  (part, half) =
    (any_part_of_day(minute / 60), if minute < calendar.half_day { "am" } else { "pm" })
  hindi = "{hour} {any_of("बजे|बजकर|बज कर|बजके|बज के")} {minutes} मिनट"
  var ways: List<Text> = [
    "{part} {hindi}",
    "{hindi} {any_of("|पर ")}{part}",
    "{minutes} {any_of("|minutes ")}past {hour} {half}",
  ]
  if minutes is 0 | 13..=59 {
    apart = "{hour}{any_of(" |: | :|. ")}{minutes.zero_pad(2)}"
    joined = "{hour}-{minutes.zero_pad(2)}"
    ways += [
      "{apart} {half}",
      "{part} {apart} बजे",
      "{part} {joined}{any_of(" पधारें|. May you come")}",
    ]
  }

  for way in ways { expect times_in(way) == [:exact(minute)] }
}

test "each minute of an hour is read, from either side and in words or digits" (hour: Hour) {
  for minutes in 1..60 {
    (past, to) = (any_english_number(minutes), any_english_number(60 - minutes))
    var ways: List<Text> = [
      with_hindi_minutes(hour, any_hindi_number(minutes)),
      "{any_part_of_day(hour)} {on_dial(hour)} बजे और {any_hindi_number(minutes)} मिनट",
      "{past} {any_of("past|minutes past|minutes after")} {any_english_hour(hour)}",
      "{to} {any_of("minutes|mins")} {any_of("to|till|before")} {any_english_hour(hour + 1)}",
    ]
    if minutes == 45 {
      ways += [
        "a quarter {any_of("to|till|before")} {any_english_hour(hour + 1)}",
        "{any_part_of_day(hour)} {any_of("पौने|पौन")} {any_hindi_number(on_dial(hour + 1))} बजे",
      ]
    }

    for way in ways {
      expect times_in(any_of("|Pheras at ") + way) == [:exact(hour * 60 + minutes)]
    }
  }
}

test "a hyphen may stand before the minutes" {
  (english, hindi, agreed) = each(
    ("7-30 p.m.", "सायं ७-३० बजे", "7:30 pm"),
    ("7 pm", "सायं 7-00 बजे", "7:00 pm"),
    ("7-10 pm", "सायं ७-१० बजे", "7:00 pm, 10:00 pm"),
  )
  expect remarks_after(:time, english, hindi) == []
  expect advice.agreed_facts(both(english, hindi), :time_line) == agreed
}

test "minutes after a hyphen are compared" {
  expect remarks_after(:time, "7:30 pm", "सायं ७-१५ बजे")
    == List.filled(2, "Time: The times differ: 7:30 pm in English, but 7:15 pm in Hindi.")
}

test "only 00 and 13 to 59 are minutes, and only after a hyphen" {
  expect first_times_in(each("7-13 pm", "7\u{2011}13 pm")) == "7:13 pm"
  expect first_times_in("7-12 at night") == "7:00 pm, 12:00 am"
  expect first_times_in("प्रातः १०–१३ बजे") == "10:00 am, 1:00 pm"
  expect first_times_in("सायं १९-२२ बजे") == "7:00 pm, 10:00 pm"
}

expect first_times_in(each("सायं ७-३० से १०-१५ बजे", "सायं ७-३० - १०-१५ बजे")) == "7:30 pm, 10:15 pm"

expect read_prose("7 - 10-30 pm") == Reading { times: [:exact(19 * 60), :exact(22 * 60 + 30)] }

test "a hyphen between two hours is a range" {
  for from in 1..=11 {
    for to in from + 1..=11 {
      expect read_as(:time_line, "{from}-{to} pm").times
        == [:exact((from + 12) * 60), :exact((to + 12) * 60)]
    }

    for to in 13..from + 12 {
      expect read_as(:time_line, "{from}-{to} hrs").times == [:exact(from * 60), :exact(to * 60)]
    }
  }
}

test "a date's hyphens are never a time's" (days: u16, minute: Minute) {
  date = Date.from_day_number(days)
  year = (Int(date.year) % 100).zero_pad(2)
  written = any_of(
    "{date.day}-{date.month}-{year}|{date.day}-28 {any_month(date)}|20{year}-{Int(date.month).zero_pad(2)}-28"
  )
  found =
    read_as(:prose, "{any_of("|Evening, |संगीत संध्या ")}{written}, {any_hindi_time(minute, true)}")
  expect found == Reading { ..read_as(:prose, written), times: [:exact(minute)] }
}

test "minutes that can't be read stop the card, and no offer is made from them" {
  hindi = "सायं ७ बजे कुछ मिनट"
  differ = "Time: The times differ: 7:00 pm in English, but a time that can't be read in Hindi."
  expect remarks_after(:time, "7 pm", hindi) == [
    differ,
    differ,
    "Time: The Hindi has a time whose minutes can't be read, as those of सायं ७:३० बजे can.",
  ]
  expect advice.suggestions_for(both("7 pm", hindi), :time_line).map(offer => offer.language)
    == [:hindi]
}

test "an unknown word for the minutes stops its card, whatever the other version says" (
  minute: Minute,
) {
  hindi = in_any_digits(with_hindi_minutes(minute / 60, any_unknown_word()))
  other = any_of("|{hindi}|{any_english_hour(minute / 60)}|{any_english_time(minute)}")
  for content in [Content.time_line, :prose, :invocation, :address] {
    text = both(other, any_of("|प्रातः ६ बजे से ") + hindi)
    expect problems_with(text, content, false).any(problem => problem.blocks(:hindi))
    expect advice.suggestions_for(text, content).all(offer => offer.language == :hindi)
  }
}

test "a range, or a request to come early, has no minutes in it" {
  (english, hindi, agreed) = each(
    ("10 to 7 pm", "प्रातः १० से सायं ७ बजे", "10:00 am, 7:00 pm"),
    ("7 pm, please come 15 minutes early", "सायं ७ बजे, १५ मिनट पहले पधारें", "7:00 pm"),
    ("7 pm, please come a little early", "सायं ७ बजे, कुछ मिनट पहले पधारें", "7:00 pm"),
    ("Come 15 minutes before 7 pm", "सायं ७ बजे से १५ मिनट पहले पधारें", "7:00 pm"),
  )
  expect remarks_after(:time, english, hindi) == []
  expect advice.agreed_facts(both(english, hindi), :time_line) == agreed
}

expect first_times_in(each("सायं ७ बजे, ३० मिनट की आरती", "सायं ७ बजे ३० दीप")) == "7:00 pm"

test "minutes that are set off from a time, or a Mr after it, leave it as it is" (hour: Hour) {
  count = any_of("{any_hindi_number(1 + Sim.below(59))}|{any_unknown_word()}")
  early = "{count} {any_of("मिनट|मि.")} पहले पधारें"
  aside = any_of(", {early}|. {early}|। {early}| ({early})| से {early}|\n{early}| संयोजक मि. शर्मा")
  expect times_in("{any_part_of_day(hour)} {on_dial(hour)} बजे{aside}") == [:exact(hour * 60)]
}
