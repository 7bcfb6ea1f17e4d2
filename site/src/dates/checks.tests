// Draws wording whose meaning is known, and sees whether it would stop a card.
import sim
import ../language { both }
import ./advice
import ./generators {
  Length, any_dial, any_english_time, any_hindi_time, any_month, any_of, any_part_of_day,
  in_any_digits,
}
import ./trials { times_in }

test "Hindi times are read as they were meant" (minutes: List<Minute>, is_part_first: Bool) {
  written = minutes.map(minute => any_hindi_time(minute, is_part_first))
  text = any_of("|संगीत संध्या ") + written.join(any_of(", |। | भोज, "))
  expect times_in(text) == minutes.map(minute => WrittenTime.exact(minute))
}

test "so are both ends of a range" (from: Minute, length: Length, is_part_first: Bool) {
  to = (from + length) % (2 * calendar.half_day)
  text = "{any_hindi_time(from, is_part_first)} से {any_hindi_time(to, is_part_first)} तक"
  expect times_in(text) == [:exact(from), :exact(to)]
}

test "English times and ranges are read as they were meant" (from: Minute, length: Length) {
  to = (from + length) % (2 * calendar.half_day)
  expect times_in(any_english_time(from)) == [:exact(from)]
  start = any_of("{any_dial(from)}|{any_english_time(from)}")
  text = start + any_of(" to |–| - ") + any_english_time(to)
  expect read_as(:time_line, text) == Reading { times: [:exact(from), :exact(to)] }
}

test "minutes are never dropped, or taken for the hour" (minute: Minute) {
  (hour, minutes) = ((minute / 60 + 11) % 12 + 1, minute % 60)
  (part, half) =
    (any_part_of_day(minute / 60), if minute < calendar.half_day { "am" } else { "pm" })
  hindi = "{hour} {any_of("बजे|बजकर|बज कर|बजके|बज के")} {minutes} मिनट"
  var ways: List<Text> = [
    "{part} {hindi}",
    "{hindi} {any_of("|पर ")}{part}",
    "{minutes} {any_of("|minutes ")}past {hour} {half}",
  ]
  if minutes is 0 | 13..=59 {
    apart = "{hour}{any_of(" |: | :|. ")}{minutes.zero_pad(2)}"
    joined = "{hour}-{minutes.zero_pad(2)}"
    ways += [
      "{apart} {half}",
      "{part} {apart} बजे",
      "{part} {joined}{any_of(" पधारें|. May you come")}",
    ]
  }

  for way in ways { expect times_in(way) == [:exact(minute)] }
}

test "the next phrase's part of the day changes no time" (from: Minute, to: Minute) {
  time = match Sim.below(4) {
    0 => any_hindi_time(from, is_part_first: true)
    1 => "{any_hindi_time(from, is_part_first: true)} से {any_dial(to)} बजे"
    2 => "{any_dial(from)} {any_of("बजे|o'clock")}"
    else => calendar.write_dial(from)
  }

  part = any_of("{any_part_of_day(Sim.below(24))}|morning|evening|night")
  text = "{time}{any_of(", |. |,")}{part} {any_of("भोज|tea")}"
  expect read_as(:time_line, text).times == read_as(:time_line, time).times
}

test "an address gives just the time that's written in it" (house: u8, minute: Minute) {
  street =
    any_of("M.G. Road|M.I. Road|M G Marg|M.B.S. Nagar|M Block|P.M. Road|A.M. Street|Mall Road")
  address =
    any_of("{house}{any_of("|A|-A| A|P|/A")}{any_of(", | ")}{street}|{house}, A.M. Jain Hall")
  expect times_in(address) == []
  text = "{address}, from {any_english_time(minute)}{any_of("| A bus will wait| I hope|, Block B|, {street}")}"
  expect times_in(text) == [:exact(minute)]
}

test "a label's number isn't the hour of the time after it" (minute: Minute) {
  text = "Day {1 + Sim.below(12)}{any_of(": |. |, ")}{any_english_time(minute)}"
  expect times_in(text) == [:exact(minute)]
}

test "a hyphen between two hours is a range" {
  for from in 1..=11 {
    for to in from + 1..=11 {
      expect read_as(:time_line, "{from}-{to} pm").times
        == [:exact((from + 12) * 60), :exact((to + 12) * 60)]
    }

    for to in 13..from + 12 {
      expect read_as(:time_line, "{from}-{to} hrs").times == [:exact(from * 60), :exact(to * 60)]
    }
  }
}

test "a date's hyphens are never a time's" (days: u16, minute: Minute) {
  date = Date.from_day_number(days)
  year = (Int(date.year) % 100).zero_pad(2)
  written = any_of(
    "{date.day}-{date.month}-{year}|{date.day}-28 {any_month(date)}|20{year}-{Int(date.month).zero_pad(2)}-28"
  )
  found =
    read_as(:prose, "{any_of("|Evening, |संगीत संध्या ")}{written}, {any_hindi_time(minute, true)}")
  expect found == Reading { ..read_as(:prose, written), times: [:exact(minute)] }
}

type Label = Int where 0 <= it < 3

// Each row has the ways of writing one number.
const labels: [Str; 3] = ["2|02|two|दो", "10|ten|दस", "21|twenty-one|इक्कीस"]

fn with_labels(line: Str, numbers: [Label]) -> Text {
  in_any_digits(line + numbers.map(number => ", Gate {any_of(labels[number])}").join(""))
}

test "other numbers stop a date or time line just if each version has one to spare" (
  english: List<Label>,
  hindi: List<Label>,
) {
  (content, line) = each(
    (Content.date_line, "19 February 2027"),
    (Content.time_line, "7 pm"),
    (Content.prose, "Dinner at 7 pm"),
    (Content.address, "Home"),
  )

  var only_english = copy english, only_hindi = List<Label>()
  for number in hindi {
    if only_english.find(number) is some(at) {
      _ = only_english.remove(at)
    } else {
      only_hindi.push(number)
    }
  }

  is_line = content is :date_line | :time_line
  is_stopped = is_line and not only_english.is_empty() and not only_hindi.is_empty()
  problems =
    problems_with(both(with_labels(line, english), with_labels(line, hindi)), content, true)
  for language in Language.all {
    expect problems.any(problem => problem.blocks(language)) == is_stopped
  }

  if is_line {
    expect problems.size == min(1, only_english.size + only_hindi.size)
  }
}

// The numbers from 1 to 59, written out apart from the page's own vocabulary.
const hindi_numbers = """
  एक दो तीन चार पाँच छह सात आठ नौ दस ग्यारह बारह तेरह चौदह पंद्रह सोलह सत्रह अठारह उन्नीस बीस
  इक्कीस बाईस तेईस चौबीस पच्चीस छब्बीस सत्ताईस अट्ठाईस उनतीस तीस इकतीस बत्तीस तैंतीस चौंतीस पैंतीस
  छत्तीस सैंतीस अड़तीस उनतालीस चालीस इकतालीस बयालीस तैंतालीस चौवालीस पैंतालीस छियालीस सैंतालीस
  अड़तालीस उनचास पचास इक्यावन बावन तिरपन चौवन पचपन छप्पन सत्तावन अट्ठावन उनसठ
  """

const english_numbers = """
  one two three four five six seven eight nine ten eleven twelve thirteen fourteen fifteen sixteen
  seventeen eighteen nineteen
  """

fn any_hindi_number(number: Int) -> Text {
  any_of("{number}|{hindi_numbers.words().list()[number - 1]}")
}

fn any_english_number(number: Int) -> Text {
  small = english_numbers.words().list()
  if number < 20 { return any_of("{number}|{small[number - 1]}") }
  tens = ["twenty", "thirty", "forty", "fifty"][number / 10 - 2]
  any_of("{number}|{tens}{if number % 10 == 0 { "" } else { "-{small[number % 10 - 1]}" }}")
}

fn on_dial(hour: Int) -> Int { (hour + 11) % 12 + 1 }

fn any_english_hour(hour: Int) -> Text {
  half = if hour % 24 < 12 { "am" } else { "pm" }
  any_of("{any_english_number(on_dial(hour))}|{on_dial(hour)}") + " {half}"
}

// A Hindi time with anything at all for its minutes.
fn with_hindi_minutes(hour: Int, minutes: Str) -> Text {
  part = any_part_of_day(hour)
  dial = "{any_hindi_number(on_dial(hour))} {any_of("बजे|बजकर|बज कर")} {minutes} "
    + any_of("मिनट|मिनिट|मि.|मि|मि०|मि॰")
  any_of("{part} {dial}|{part} {dial} पर पधारें|{dial} {part}")
}

type Hour = Int where 0 <= it < 24

test "each minute of an hour is read, from either side and in words or digits" (hour: Hour) {
  for minutes in 1..60 {
    (past, to) = (any_english_number(minutes), any_english_number(60 - minutes))
    var ways: List<Text> = [
      with_hindi_minutes(hour, any_hindi_number(minutes)),
      "{any_part_of_day(hour)} {on_dial(hour)} बजे और {any_hindi_number(minutes)} मिनट",
      "{past} {any_of("past|minutes past|minutes after")} {any_english_hour(hour)}",
      "{to} {any_of("minutes|mins")} {any_of("to|till|before")} {any_english_hour(hour + 1)}",
    ]
    if minutes == 45 {
      ways += [
        "a quarter {any_of("to|till|before")} {any_english_hour(hour + 1)}",
        "{any_part_of_day(hour)} {any_of("पौने|पौन")} {any_hindi_number(on_dial(hour + 1))} बजे",
      ]
    }

    for way in ways {
      expect times_in(any_of("|Pheras at ") + way) == [:exact(hour * 60 + minutes)]
    }
  }
}

// No word that the page knows begins with ङ.
fn any_unknown_word() -> Text { any_of("कुछ|चंद|साठ|few|ङ{any_of("क|ात|ीस")}") }

test "an unknown word for the minutes stops its card, whatever the other says" (minute: Minute) {
  hindi = in_any_digits(with_hindi_minutes(minute / 60, any_unknown_word()))
  other = any_of("|{hindi}|{any_english_hour(minute / 60)}|{any_english_time(minute)}")
  for content in [Content.time_line, :prose, :invocation, :address] {
    text = both(other, any_of("|प्रातः ६ बजे से ") + hindi)
    expect problems_with(text, content, false).any(problem => problem.blocks(:hindi))
    expect advice.suggestions_for(text, content).all(offer => offer.language == :hindi)
  }
}

test "minutes that are set off from a time, or a Mr after it, leave it as it is" (hour: Hour) {
  count = any_of("{any_hindi_number(1 + Sim.below(59))}|{any_unknown_word()}")
  early = "{count} {any_of("मिनट|मि.")} पहले पधारें"
  aside = any_of(", {early}|. {early}|। {early}| ({early})| से {early}|\n{early}| संयोजक मि. शर्मा")
  expect times_in("{any_part_of_day(hour)} {on_dial(hour)} बजे{aside}") == [:exact(hour * 60)]
}
