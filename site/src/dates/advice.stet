// Explains the problems with a text, and offers lines that would put them right.
import time
import ../language { Language, Versions, both }
import ./calendar { Minute, Weekday, weekday_of }
import ./checks { Content, Fault, Problem, read_as }
import ./reading { Reading, WrittenDate }
import ./times { WrittenTime }
import ../repeats { without_repeats }

pub data Remark { text: Text, must_be_fixed: Bool }

// A line to put in place of one version.
pub data Suggestion { language: Language, text: Text }

pub fn remarks_on(problems: [Problem]) -> List<Remark> {
  if problems is [:missing(_), :missing(_)] {
    return [Remark { text: "This is needed in both languages.", must_be_fixed: true }]
  }

  without_repeats(problems.map(problem => Remark {
    text: explain(problem),
    must_be_fixed: problem.must_be_fixed(),
  }))
}

fn explain(problem: Problem) -> Text {
  match problem {
    :missing(language) => "The {language.label} is missing."
    :only_in(language) => "This is only on the {language.label} card."
    :fault(language, fault) => "The {language.label} {explain_fault(fault, language)}."
    :weekdays_differ(english, hindi) =>
      contrast("weekdays", weekday_names(english), weekday_names(hindi))
    :dates_differ(english, hindi) => contrast("dates", date_names(english), date_names(hindi))
    :times_differ(english, hindi) => contrast("times", time_names(english), time_names(hindi))
    :numbers_differ(english, hindi) | :numbers_conflict(english, hindi) =>
      contrast("numbers", english, hindi)
  }
}

fn explain_fault(fault: Fault, language: Language) -> Text {
  date_example = if language == :english { "19 February 2027" } else { "१९ फ़रवरी २०२७" }
  time_example = if language == :english { "7:30 pm" } else { "सायं ७:३० बजे" }
  match fault {
    :no_date => "has no date that can be read, such as {date_example}"
    :no_year(date) => "needs a year for {date.describe()}"
    :no_such_date(date) => "says {date.describe()}, which isn't on the calendar"
    :wrong_weekday(said, date) => "says {said.english}, but {calendar.write_day(date, :english)} is a {weekday_of(date).english}"
    :no_time => "has no time that can be read, such as {time_example}"
    :either_half(minute) => "doesn't say whether {calendar.write_dial(minute)} is morning or evening, as {time_example} does"
    :no_such_time => "has a time that isn't on the clock"
    :unread_minutes => "has a time whose minutes can't be read, as those of {time_example} can"
  }
}

fn contrast(what: Str, english: [Text], hindi: [Text]) -> Text {
  "The {what} differ: {listed(english)} in English, but {listed(hindi)} in Hindi."
}

fn listed(items: [Text]) -> Text {
  if items.is_empty() { "none" } else { items.join(" and ") }
}

pub fn weekday_names(weekdays: [Weekday]) -> List<Text> {
  weekdays.map(weekday => "{weekday.english}")
}

pub fn date_names(dates: [WrittenDate]) -> List<Text> { dates.map(date => date.describe()) }
fn time_names(written: [WrittenTime]) -> List<Text> { written.map(one => one.describe()) }

// Says what both versions were read as, so that people can see what has been checked.
pub fn agreed_facts(text: Versions, content: Content) -> Text? {
  if checks.problems_with(text, content, true).any(problem => problem.must_be_fixed()) {
    return none
  }

  found = read_as(content, text.english)
  facts = weekday_names(found.weekdays) + date_names(found.dates) + time_names(found.times)
  if facts.is_empty() { none } else { facts.join(", ") }
}

// The page can't know which version is right, so it offers to follow each one that's sound. If
// neither is, it offers to put the right weekday to each date.
pub fn suggestions_for(text: Versions, content: Content) -> List<Suggestion> {
  if agreed_facts(text, content) is not none { return [] }

  // An offer has no other numbers, so it would hide a conflict between them and not settle it.
  if checks.problems_with(text, content, true).any(problem => problem is :numbers_conflict(_, _)) {
    return []
  }

  sound = Language.all.filter(
    each => checks.faults_in(read_as(content, text.get(each)), content).is_empty()
  )
  if sound.is_empty() {
    Language.all.filter_map(each => rewriting(text, content, each, each))
  } else {
    sound.filter_map(each => rewriting(text, content, each, each.other()))
  }
}

fn rewriting(text: Versions, content: Content, source: Language, target: Language) -> Suggestion? {
  line = try standard_line(read_as(content, text.get(source)), content, target)
  Suggestion { language: target, text: in_same_digits(line, text, target) }
}

// There's no offer for a line that says more than one day or one time, since it would lose the
// rest.
fn standard_line(said: Reading, content: Content, language: Language) -> Text? {
  match (content, said.weekdays.size, said.dates[..], said.times[..]) {
    (:date_line, 0, [date], []) => calendar.write_day(try date.on_calendar(), language)
    (:date_line, 1, [date], []) => calendar.write_date(try date.on_calendar(), language)
    (:time_line, 0, [], [:exact(minute)]) => calendar.write_time(minute, language)
    else => none
  }
}

pub fn date_line(date: time.Date, replaced: Versions) -> Versions {
  both(
    calendar.write_date(date, :english),
    in_same_digits(calendar.write_date(date, :hindi), replaced, :hindi),
  )
}

pub fn time_line(minute: Minute, replaced: Versions) -> Versions {
  both(
    calendar.write_time(minute, :english),
    in_same_digits(calendar.write_time(minute, :hindi), replaced, :hindi),
  )
}

// Hindi gets Devanagari digits, unless the family has been writing it with the other kind.
fn in_same_digits(line: Str, text: Versions, language: Language) -> Text {
  keeps_digits = language == :english or text.hindi.bytes.any(byte => byte.is_digit())
  if keeps_digits { line } else { calendar.with_devanagari_digits(line) }
}
