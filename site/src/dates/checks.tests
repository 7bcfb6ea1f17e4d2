// Draws wording whose meaning is known, and sees whether it would stop a card.
import sim
import ../language { both }
import ./advice
import ./generators {
  Length, Slip, any_days_of_month, any_dial, any_english_time, any_hindi_time, any_month, any_of,
  any_part_of_day, any_weekday, day_number, in_any_digits, spellings, with_shared_month,
  with_weekdays,
}
import ./trials { dates_in, times_in }

test "Hindi times are read as they were meant" (minutes: List<Minute>, is_part_first: Bool) {
  written = minutes.map(minute => any_hindi_time(minute, is_part_first))
  text = any_of("|संगीत संध्या ") + written.join(any_of(", |। | भोज, "))
  expect times_in(text) == minutes.map(minute => WrittenTime.exact(minute))
}

test "so are both ends of a range" (from: Minute, length: Length, is_part_first: Bool) {
  to = (from + length) % (2 * calendar.half_day)
  text = "{any_hindi_time(from, is_part_first)} से {any_hindi_time(to, is_part_first)} तक"
  expect times_in(text) == [:exact(from), :exact(to)]
}

test "English times and ranges are read as they were meant" (from: Minute, length: Length) {
  to = (from + length) % (2 * calendar.half_day)
  expect times_in(any_english_time(from)) == [:exact(from)]
  start = any_of("{any_dial(from)}|{any_english_time(from)}")
  text = start + any_of(" to |–| - ") + any_english_time(to)
  expect read_as(:time_line, text) == Reading { times: [:exact(from), :exact(to)] }
}

test "minutes are never dropped, or taken for the hour" (minute: Minute) {
  (hour, minutes) = ((minute / 60 + 11) % 12 + 1, minute % 60)
  (part, half) =
    (any_part_of_day(minute / 60), if minute < calendar.half_day { "am" } else { "pm" })
  hindi = "{hour} {any_of("बजे|बजकर|बज कर|बजके|बज के")} {minutes} मिनट"
  var ways: List<Text> = [
    "{part} {hindi}",
    "{hindi} {any_of("|पर ")}{part}",
    "{minutes} {any_of("|minutes ")}past {hour} {half}",
  ]
  if minutes is 0 | 13..=59 {
    apart = "{hour}{any_of(" |: | :|. ")}{minutes.zero_pad(2)}"
    joined = "{hour}-{minutes.zero_pad(2)}"
    ways += [
      "{apart} {half}",
      "{part} {apart} बजे",
      "{part} {joined}{any_of(" पधारें|. May you come")}",
    ]
  }

  for way in ways { expect times_in(way) == [:exact(minute)] }
}

test "the next phrase's part of the day changes no time" (from: Minute, to: Minute) {
  time = match Sim.below(4) {
    0 => any_hindi_time(from, is_part_first: true)
    1 => "{any_hindi_time(from, is_part_first: true)} से {any_dial(to)} बजे"
    2 => "{any_dial(from)} {any_of("बजे|o'clock")}"
    else => calendar.write_dial(from)
  }

  part = any_of("{any_part_of_day(Sim.below(24))}|morning|evening|night")
  text = "{time}{any_of(", |. |,")}{part} {any_of("भोज|tea")}"
  expect read_as(:time_line, text).times == read_as(:time_line, time).times
}

test "an address gives just the time that's written in it" (house: u8, minute: Minute) {
  street =
    any_of("M.G. Road|M.I. Road|M G Marg|M.B.S. Nagar|M Block|P.M. Road|A.M. Street|Mall Road")
  address =
    any_of("{house}{any_of("|A|-A| A|P|/A")}{any_of(", | ")}{street}|{house}, A.M. Jain Hall")
  expect times_in(address) == []
  text = "{address}, from {any_english_time(minute)}{any_of("| A bus will wait| I hope|, Block B|, {street}")}"
  expect times_in(text) == [:exact(minute)]
}

test "a label's number isn't the hour of the time after it" (minute: Minute) {
  text = "Day {1 + Sim.below(12)}{any_of(": |. |, ")}{any_english_time(minute)}"
  expect times_in(text) == [:exact(minute)]
}

test "a hyphen between two hours is a range" {
  for from in 1..=11 {
    for to in from + 1..=11 {
      expect read_as(:time_line, "{from}-{to} pm").times
        == [:exact((from + 12) * 60), :exact((to + 12) * 60)]
    }

    for to in 13..from + 12 {
      expect read_as(:time_line, "{from}-{to} hrs").times == [:exact(from * 60), :exact(to * 60)]
    }
  }
}

test "a date's hyphens are never a time's" (days: u16, minute: Minute) {
  date = Date.from_day_number(days)
  year = (Int(date.year) % 100).zero_pad(2)
  written = any_of(
    "{date.day}-{date.month}-{year}|{date.day}-28 {any_month(date)}|20{year}-{Int(date.month).zero_pad(2)}-28"
  )
  found =
    read_as(:prose, "{any_of("|Evening, |संगीत संध्या ")}{written}, {any_hindi_time(minute, true)}")
  expect found == Reading { ..read_as(:prose, written), times: [:exact(minute)] }
}

type Label = Int where 0 <= it < 3

// Each row has the ways of writing one number.
const labels: [Str; 3] = ["2|02|two|दो", "10|ten|दस", "21|twenty-one|इक्कीस"]

fn with_labels(line: Str, numbers: [Label]) -> Text {
  in_any_digits(line + numbers.map(number => ", Gate {any_of(labels[number])}").join(""))
}

test "other numbers stop a date or time line just if each version has one to spare" (
  english: List<Label>,
  hindi: List<Label>,
) {
  (content, line) = each(
    (Content.date_line, "19 February 2027"),
    (Content.time_line, "7 pm"),
    (Content.prose, "Dinner at 7 pm"),
    (Content.address, "Home"),
  )

  var only_english = copy english, only_hindi = List<Label>()
  for number in hindi {
    if only_english.find(number) is some(at) {
      _ = only_english.remove(at)
    } else {
      only_hindi.push(number)
    }
  }

  is_line = content is :date_line | :time_line
  is_stopped = is_line and not only_english.is_empty() and not only_hindi.is_empty()
  problems =
    problems_with(both(with_labels(line, english), with_labels(line, hindi)), content, true)
  for language in Language.all {
    expect problems.any(problem => problem.blocks(language)) == is_stopped
  }

  if is_line {
    expect problems.size == min(1, only_english.size + only_hindi.size)
  }
}

const century_start = day_number(2000, 1, 1)

// This leaves room for a few more days in 2099.
const century_end = day_number(2099, 12, 20)

type DayOfCentury = Int where century_start <= it < century_end

const read_for_dates: List<Content> = [:date_line, :time_line, :prose, :invocation]

// Each _ is a place where the line may be broken.
fn with_any_breaks(text: Str) -> Text {
  pieces = text.split('_').list()
  Text(pieces[0]) + pieces[1..].map(piece => any_of(" |\n|\n| \n |\r\n|\n\n") + piece).join("")
}

fn any_breakable_date(date: Date, has_year: Bool) -> Text {
  (day, month) = (date.day, any_month(date))
  in_words = spellings.first_where(row => row.0 == day).map(row => any_of(row.1)) else "{day}th"
  if not has_year {
    return any_of("{day}_{month}|{day}th_of_{month}|{month}_{day}")
  }

  year = if date.year == 2027 {
    any_of("2027|two thousand and twenty-seven|twenty twenty-seven|दो हज़ार सत्ताईस")
  } else {
    "{date.year}"
  }

  sim.one_of([
    "{day}_{month}{any_of("_|,_|_सन्_")}{year}",
    "the_{in_words}_of_{month},_{year}",
    "{month}_{any_of("{day}|{in_words}")},_{date.year}",
    "{day}-_{month}-_{date.year}",
    "{day}_-_{date.month}_-_{date.year}",
  ])
}

test "a date says the same wherever its line is broken" (any_day: DayOfCentury, has_year: Bool) {
  day = sim.one_of([any_day, day_number(2027, 1, 1) + any_day % 365])
  date = Date.from_day_number(day)
  weekday = any_weekday(day + Sim.below(2))
  before = any_of("|Lunch follows on |भोजन |Gate 2\n|7 pm, |{weekday}, ")
  after = any_of(
    "| को ११ पंडित|, 25 rooms| 7 pm|, 7:30 pm| 3 to 6 pm|, सायं ७ बजे| ({weekday})|\n25 rooms|\n0141-2345678"
  )
  written = any_breakable_date(date, has_year or date.month == 5)
  text = in_any_digits(before + written + after)
  unbroken = text.replace("_", " ")

  // With neither a year nor a day on its own line, the month could as well be the gate's.
  if before == "Gate 2\n" and not has_year and not written[0].is_digit() { return }
  for content in read_for_dates {
    found = read_as(content, with_any_breaks(text))
    expect found.dates.map(one => (one.day, one.month)) == [(Int(date.day), Int(date.month))]
    expect found == read_as(content, unbroken)
  }
}

test "so do days that share a month" (any_day: DayOfCentury, slip: Slip) {
  days = any_days_of_month(any_day)
  var weekdays = copy days
  weekdays[0] += Sim.below(2) * slip
  dates = any_of("{with_shared_month(days)}|{with_weekdays(weekdays, days)}")

  // No line is broken inside "मंगल वार", which is one word.
  text = dates.replace(" वार", "वार").replace(" ", "_")
  for content in read_for_dates {
    expect read_as(content, with_any_breaks(text)) == read_as(content, text.replace("_", " "))
  }
}

test "a line break adds nothing that a date has on its own line, nor a year that's far off" (
  any_day: DayOfCentury,
  number: u8,
  year: u16,
) {
  date = Date.from_day_number(any_day)
  (day, month) = (date.day, any_month(date))
  whole = any_of("{day} {month} {date.year}|{month} {day}, {date.year}")
  short = any_of("{day} {month}|{month} {day}")
  far_year = (if 2000 <= year <= 2099 { year + 100 } else { year }).zero_pad(4)
  (above, below) = each(
    (
      "Hall {any_of("{number}|{day - 1}")}",
      any_of("{whole}|{short}|{short} in the evening|- {day} {month}"),
    ),
    (
      any_of("{whole}|{short}"),
      any_of("{number} rooms|- {day + 1} rooms|March with us|7 pm|{whole}|2027-02-19"),
    ),
    (whole, "2028"),
    (short, "{far_year}-2345678"),
    ("Come in {month}", any_of("{day} March|7 pm|7:30 pm|19.02.2027")),
  )
  for content in read_for_dates {
    expect read_as(content, "{above}\n{below}").dates
      == read_as(content, above).dates + read_as(content, below).dates
  }
}

test "May on the next line is a month only in a date line, or before a year" (day: Slip) {
  blessing = "Gate {day}{any_of("\n|,\n|\nof ")}May{any_of("| God bless you| 1500 lamps shine")}"
  for content in [Content.time_line, :prose, :invocation] {
    expect dates_in(blessing, content) == ""
    expect dates_in(with_any_breaks("On {day}\nMay_2027"), content) == "{day} May 2027"
  }

  expect dates_in("{day}\nMay", :date_line) == "{day} May"
}

fn any_name_for(twelve: Minute) -> Text {
  if twelve == 0 {
    any_of("midnight|Mid-night|मध्यरात्रि|मध्य रात्रि|आधी रात")
  } else {
    any_of("noon|Midday|mid-day|मध्याह्न|मध्यान्ह")
  }
}

fn times_in_line(text: Str) -> List<WrittenTime> {
  found = read_as(:time_line, in_any_digits(text))
  expect found.other_numbers == []
  found.times
}

test "a time line may name noon or midnight wherever it could give a time" (length: Length) {
  twelve = each(0, calendar.half_day)
  (from, to) = ((twelve - length).floor_mod(2 * calendar.half_day), twelve + length)
  (name, end) = (any_name_for(twelve), if twelve == 0 { "आधी रात" } else { "दोपहर" })
  expect times_in_line("{any_of("|At |18 February 2027, ")}{name}{any_of("| onwards| से| को")}")
    == [:exact(twelve)]
  expect times_in_line("{any_name_for(calendar.half_day - twelve)}{any_of("-| to ")}{name}")
    == [:exact(calendar.half_day - twelve), :exact(twelve)]

  for text in [
    "{any_of("{any_dial(from)}|{any_english_time(from)}")}{any_of(" to | till |–| - ")}{name}",
    "{any_english_time(from)}{any_of("-|, |, lunch at |\n")}{name}",
    "{any_hindi_time(from, Sim.below(2) == 0)} से {any_of("{name}|{end}")} तक",
  ] {
    expect times_in_line(text) == [:exact(from), :exact(twelve)]
  }

  for text in [
    "{name}{any_of(" to | till |, tea at ")}{any_english_time(to)}",
    "{any_of(if twelve == 0 { "midnight" } else { "noon" })}{any_of(", |-| – ")}{any_english_time(to)}",
    "{name} से {any_of("{any_hindi_time(to, true)}|{any_dial(to)} बजे")} तक",
  ] {
    expect times_in_line(text) == [:exact(twelve), :exact(to)]
  }
}

type Soon = Int where 0 <= it < 180

test "beside an hour of its own, noon or midnight only gives the half of the day" (soon: Soon) {
  twelve = each(0, calendar.half_day)
  (minute, name) = (twelve + soon, any_name_for(twelve))
  hindi = any_of(if twelve == 0 { "मध्यरात्रि|आधी रात|आधी रात को" } else { "मध्याह्न" })
  for text in [
    "{any_dial(minute)} {any_of("o'clock|बजे")} {name}",
    "{any_dial(minute)} {if twelve == 0 { "midnight" } else { any_of("noon|midday") }}",
    "{any_english_time(minute)} {any_of("{name}|({name})")}",
    "{name} {any_english_time(minute)}",
    "{hindi} {any_dial(minute)} बजे",
    "{any_hindi_time(minute, true)} {hindi}",
  ] {
    expect times_in_line(text) == [:exact(minute)]
  }

  expect times_in_line("{any_english_time(minute)}, {any_of("|after ")}{name}") == [:exact(minute)]
  earlier = (twelve - 1 - soon % 60).floor_mod(2 * calendar.half_day)
  expect times_in_line("{any_english_time(earlier)} ({name})") == [:exact(earlier)]
  expect times_in_line("{any_dial(calendar.half_day + soon)} बजे दोपहर तक")
    == [:exact(calendar.half_day + soon)]

  // A Hindi hour with no बजे isn't read, but nor is it taken for twelve.
  hour = 1 + soon % 11
  expect read_as(:time_line, any_of("{hindi} {hour}|{hour} {hindi}")).times == []
}

expect read_as(:time_line, each("Day 1, noon", "Gate 2 at noon")).times == [:exact(12 * 60)]

test "only a time line reads them as times" (minute: Minute) {
  name = any_of("{any_name_for(0)}|{any_name_for(calendar.half_day)}|दोपहर तक")
  for content in [Content.date_line, :prose, :invocation, :address] {
    expect read_as(content, "{any_english_time(minute)} till {name}").times == [:exact(minute)]
  }
}

// The numbers from 1 to 59, written out apart from the page's own vocabulary.
const hindi_numbers = """
  एक दो तीन चार पाँच छह सात आठ नौ दस ग्यारह बारह तेरह चौदह पंद्रह सोलह सत्रह अठारह उन्नीस बीस
  इक्कीस बाईस तेईस चौबीस पच्चीस छब्बीस सत्ताईस अट्ठाईस उनतीस तीस इकतीस बत्तीस तैंतीस चौंतीस पैंतीस
  छत्तीस सैंतीस अड़तीस उनतालीस चालीस इकतालीस बयालीस तैंतालीस चौवालीस पैंतालीस छियालीस सैंतालीस
  अड़तालीस उनचास पचास इक्यावन बावन तिरपन चौवन पचपन छप्पन सत्तावन अट्ठावन उनसठ
  """

const english_numbers = """
  one two three four five six seven eight nine ten eleven twelve thirteen fourteen fifteen sixteen
  seventeen eighteen nineteen
  """

fn any_hindi_number(number: Int) -> Text {
  any_of("{number}|{hindi_numbers.words().list()[number - 1]}")
}

fn any_english_number(number: Int) -> Text {
  small = english_numbers.words().list()
  if number < 20 { return any_of("{number}|{small[number - 1]}") }
  tens = ["twenty", "thirty", "forty", "fifty"][number / 10 - 2]
  any_of("{number}|{tens}{if number % 10 == 0 { "" } else { "-{small[number % 10 - 1]}" }}")
}

fn on_dial(hour: Int) -> Int { (hour + 11) % 12 + 1 }

fn any_english_hour(hour: Int) -> Text {
  half = if hour % 24 < 12 { "am" } else { "pm" }
  any_of("{any_english_number(on_dial(hour))}|{on_dial(hour)}") + " {half}"
}

// A Hindi time with anything at all for its minutes.
fn with_hindi_minutes(hour: Int, minutes: Str) -> Text {
  part = any_part_of_day(hour)
  dial = "{any_hindi_number(on_dial(hour))} {any_of("बजे|बजकर|बज कर")} {minutes} "
    + any_of("मिनट|मिनिट|मि.|मि|मि०|मि॰")
  any_of("{part} {dial}|{part} {dial} पर पधारें|{dial} {part}")
}

type Hour = Int where 0 <= it < 24

test "each minute of an hour is read, from either side and in words or digits" (hour: Hour) {
  for minutes in 1..60 {
    (past, to) = (any_english_number(minutes), any_english_number(60 - minutes))
    var ways: List<Text> = [
      with_hindi_minutes(hour, any_hindi_number(minutes)),
      "{any_part_of_day(hour)} {on_dial(hour)} बजे और {any_hindi_number(minutes)} मिनट",
      "{past} {any_of("past|minutes past|minutes after")} {any_english_hour(hour)}",
      "{to} {any_of("minutes|mins")} {any_of("to|till|before")} {any_english_hour(hour + 1)}",
    ]
    if minutes == 45 {
      ways += [
        "a quarter {any_of("to|till|before")} {any_english_hour(hour + 1)}",
        "{any_part_of_day(hour)} {any_of("पौने|पौन")} {any_hindi_number(on_dial(hour + 1))} बजे",
      ]
    }

    for way in ways {
      expect times_in(any_of("|Pheras at ") + way) == [:exact(hour * 60 + minutes)]
    }
  }
}

test "so are the minutes to or past noon and midnight" {
  twelve = each(0, calendar.half_day)
  name = each(
    if twelve == 0 { "midnight" } else { "noon" },
    "12:00 {if twelve == 0 { "am" } else { "pm" }}",
  )
  for minutes in 1..60 {
    expect read_as(:time_line, "{minutes} past {name}").times == [:exact(twelve + minutes)]
    expect read_as(:time_line, "{minutes} minutes to {name}").times
      == [:exact((twelve - minutes).floor_mod(2 * calendar.half_day))]
  }
}

// No word that the page knows begins with ङ.
fn any_unknown_word() -> Text { any_of("कुछ|चंद|साठ|few|ङ{any_of("क|ात|ीस")}") }

test "an unknown word for the minutes stops its card, whatever the other says" (minute: Minute) {
  hindi = in_any_digits(with_hindi_minutes(minute / 60, any_unknown_word()))
  other = any_of("|{hindi}|{any_english_hour(minute / 60)}|{any_english_time(minute)}")
  for content in [Content.time_line, :prose, :invocation, :address] {
    text = both(other, any_of("|प्रातः ६ बजे से ") + hindi)
    expect problems_with(text, content, false).any(problem => problem.blocks(:hindi))
    expect advice.suggestions_for(text, content).all(offer => offer.language == :hindi)
  }
}

test "minutes that are set off from a time, or a Mr after it, leave it as it is" (hour: Hour) {
  count = any_of("{any_hindi_number(1 + Sim.below(59))}|{any_unknown_word()}")
  early = "{count} {any_of("मिनट|मि.")} पहले पधारें"
  aside = any_of(", {early}|. {early}|। {early}| ({early})| से {early}|\n{early}| संयोजक मि. शर्मा")
  expect times_in("{any_part_of_day(hour)} {on_dial(hour)} बजे{aside}") == [:exact(hour * 60)]
}
