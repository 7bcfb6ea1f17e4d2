// Noon and midnight.
import sim
import ../language { both }
import ./advice
import ./calendar { Minute }
import ./checks { Content, read_as }
import ./generators { Length, any_dial, any_english_time, any_hindi_time, any_of, in_any_digits }
import ./trials { remarks_after }

fn any_name_for(twelve: Minute) -> Text {
  if twelve == 0 {
    any_of("midnight|Mid-night|मध्यरात्रि|मध्य रात्रि|आधी रात")
  } else {
    any_of("noon|Midday|mid-day|मध्याह्न|मध्यान्ह")
  }
}

fn times_in_line(text: Str) -> List<WrittenTime> {
  found = read_as(:time_line, in_any_digits(text))
  expect found.other_numbers == []
  found.times
}

// Minutes after twelve.
type Soon = Int where 0 <= it < 180

test "noon isn't midnight" {
  expect remarks_after(:time, "10 am to noon", "प्रातः १० बजे से मध्यरात्रि तक") == List.filled(
    2,
    "Time: The times differ: 10:00 am and 12:00 pm in English, but 10:00 am and 12:00 am in Hindi.",
  )
}

test "noon and midnight are times in a time line, unless they have an hour of their own" {
  (english, hindi, agreed) = each(
    ("10 am to noon", "प्रातः १० बजे से दोपहर १२ बजे तक", "10:00 am, 12:00 pm"),
    ("10 am to noon", "प्रातः १० बजे से दोपहर तक", "10:00 am, 12:00 pm"),
    ("7 pm till midnight", "सायं ७ बजे से रात्रि १२ बजे तक", "7:00 pm, 12:00 am"),
    ("Noon", "दोपहर १२ बजे", "12:00 pm"),
    ("12 noon", "दोपहर १२ बजे", "12:00 pm"),
    ("1 am", "मध्यरात्रि १ बजे", "1:00 am"),
  )
  expect remarks_after(:time, english, hindi) == []
  expect advice.agreed_facts(both(english, hindi), :time_line) == agreed
}

test "a time line may name noon or midnight wherever it could give a time" (length: Length) {
  twelve = each(0, calendar.half_day)
  (from, to) = ((twelve - length).floor_mod(2 * calendar.half_day), twelve + length)
  (name, end) = (any_name_for(twelve), if twelve == 0 { "आधी रात" } else { "दोपहर" })
  expect times_in_line("{any_of("|At |18 February 2027, ")}{name}{any_of("| onwards| से| को")}")
    == [:exact(twelve)]
  expect times_in_line("{any_name_for(calendar.half_day - twelve)}{any_of("-| to ")}{name}")
    == [:exact(calendar.half_day - twelve), :exact(twelve)]

  for text in [
    "{any_of("{any_dial(from)}|{any_english_time(from)}")}{any_of(" to | till |–| - ")}{name}",
    "{any_english_time(from)}{any_of("-|, |, lunch at |\n")}{name}",
    "{any_hindi_time(from, Sim.below(2) == 0)} से {any_of("{name}|{end}")} तक",
  ] {
    expect times_in_line(text) == [:exact(from), :exact(twelve)]
  }

  for text in [
    "{name}{any_of(" to | till |, tea at ")}{any_english_time(to)}",
    "{any_of(if twelve == 0 { "midnight" } else { "noon" })}{any_of(", |-| – ")}{any_english_time(to)}",
    "{name} से {any_of("{any_hindi_time(to, true)}|{any_dial(to)} बजे")} तक",
  ] {
    expect times_in_line(text) == [:exact(twelve), :exact(to)]
  }
}

test "beside an hour of its own, noon or midnight only gives the half of the day" (soon: Soon) {
  twelve = each(0, calendar.half_day)
  (minute, name) = (twelve + soon, any_name_for(twelve))
  hindi = any_of(if twelve == 0 { "मध्यरात्रि|आधी रात|आधी रात को" } else { "मध्याह्न" })
  for text in [
    "{any_dial(minute)} {any_of("o'clock|बजे")} {name}",
    "{any_dial(minute)} {if twelve == 0 { "midnight" } else { any_of("noon|midday") }}",
    "{any_english_time(minute)} {any_of("{name}|({name})")}",
    "{name} {any_english_time(minute)}",
    "{hindi} {any_dial(minute)} बजे",
    "{any_hindi_time(minute, true)} {hindi}",
  ] {
    expect times_in_line(text) == [:exact(minute)]
  }

  expect times_in_line("{any_english_time(minute)}, {any_of("|after ")}{name}") == [:exact(minute)]
  earlier = (twelve - 1 - soon % 60).floor_mod(2 * calendar.half_day)
  expect times_in_line("{any_english_time(earlier)} ({name})") == [:exact(earlier)]
  expect times_in_line("{any_dial(calendar.half_day + soon)} बजे दोपहर तक")
    == [:exact(calendar.half_day + soon)]

  // A Hindi hour with no बजे isn't read, but nor is it taken for twelve.
  hour = 1 + soon % 11
  expect read_as(:time_line, any_of("{hindi} {hour}|{hour} {hindi}")).times == []
}

expect read_as(:time_line, each("Day 1, noon", "Gate 2 at noon")).times == [:exact(12 * 60)]

test "each minute to or past noon and midnight is read" {
  twelve = each(0, calendar.half_day)
  name = each(
    if twelve == 0 { "midnight" } else { "noon" },
    "12:00 {if twelve == 0 { "am" } else { "pm" }}",
  )
  for minutes in 1..60 {
    expect read_as(:time_line, "{minutes} past {name}").times == [:exact(twelve + minutes)]
    expect read_as(:time_line, "{minutes} minutes to {name}").times
      == [:exact((twelve - minutes).floor_mod(2 * calendar.half_day))]
  }
}

test "midnight in an event's wording is passed over" {
  expect remarks_after(:note, "Dance till midnight", "देर रात तक नृत्य") == []
}

test "only a time line reads noon and midnight as times" (minute: Minute) {
  name = any_of("{any_name_for(0)}|{any_name_for(calendar.half_day)}|दोपहर तक")
  for content in [Content.date_line, :prose, :invocation, :address] {
    expect read_as(content, "{any_english_time(minute)} till {name}").times == [:exact(minute)]
  }
}
