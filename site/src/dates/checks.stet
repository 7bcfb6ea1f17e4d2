// Checks that the two versions of a text agree with each other, and with the calendar.
import time { Date }
import ../language { Language, Versions, is_written }
import ./calendar { Minute, Weekday, weekday_of }
import ./reading {
  Reading, WrittenDate, read_address, read_date_line, read_invocation, read_prose, read_time_line,
}
import ./times { WrittenTime }

// What a text is for, which decides how it's read.
pub type Content = name | address | prose | invocation | date_line | time_line

// Something that's wrong with one version, whatever the other says.
pub type Fault =
  | no_date
  | no_year(WrittenDate)
  | no_such_date(WrittenDate)
  | wrong_weekday(Weekday, Date)
  | no_time
  | either_half(Minute)
  | no_such_time
  | unread_minutes

pub type Problem =
  | missing(Language)
  | fault(Language, Fault)
  | weekdays_differ(english: List<Weekday>, hindi: List<Weekday>)
  | dates_differ(english: List<WrittenDate>, hindi: List<WrittenDate>)
  | times_differ(english: List<WrittenTime>, hindi: List<WrittenTime>)
  | numbers_differ(english: List<Text>, hindi: List<Text>)
  | numbers_conflict(english: List<Text>, hindi: List<Text>)
  | only_in(Language)

// Whether this keeps the card in that language from being approved.
pub fn Problem.blocks(self, language: Language) -> Bool {
  match self {
    :missing(at_fault) | :fault(at_fault, _) => at_fault == language
    :weekdays_differ(_, _) | :dates_differ(_, _) | :times_differ(_, _) => true
    :numbers_conflict(_, _) => true
    :numbers_differ(_, _) | :only_in(_) => false
  }
}

pub fn Problem.must_be_fixed(self) -> Bool { @blocks(:english) or @blocks(:hindi) }

pub fn read_as(content: Content, text: Str) -> Reading {
  // The proof of `faults_in` needs this.
  claim if content == :date_line { is_paired_off(result) }

  match content {
    :name => Reading {}
    :address => read_address(text)
    :prose => read_prose(text)
    :invocation => read_invocation(text)
    :time_line => read_time_line(text)
    :date_line => read_date_line(text)
  }
}

spec fn is_paired_off(found: Reading) -> Bool {
  if found.weekdays.size == found.dates.size {
    every i in 0..found.dates.size { found.named_days.has((found.weekdays[i], found.dates[i])) }
  }
}

pub fn problems_with(text: Versions, content: Content, is_required: Bool) -> List<Problem> {
  // A card is stopped just if its version may not be printed.
  claim every language: Language {
    result.any(problem => problem.blocks(language))
      == not may_print(text, language, content, is_required)
  }

  // Sound versions that agree are never held up. The claim above doesn't cover this, since it says
  // nothing of `must_be_fixed`, which decides how a remark is shown.
  claim if is_sound(text.english, content)
      and is_sound(text.hindi, content)
      and match_up(read_as(content, text.english), read_as(content, text.hindi), content) {
    not result.any(problem => problem.must_be_fixed())
  }

  (english, hindi) = (read_as(content, text.english), read_as(content, text.hindi))
  in_english = own_problems(:english, english, content)
  in_hindi = own_problems(:hindi, hindi, content)
  match (is_written(text.english), is_written(text.hindi)) {
    (true, true) => differences(english, hindi, content) + in_english + in_hindi
    (true, false) => in_english + [absence(:hindi, english, is_required)]
    (false, true) => in_hindi + [absence(:english, hindi, is_required)]
    (false, false) => if is_required { [:missing(:english), :missing(:hindi)] } else { [] }
  }
}

// A version has to fit the calendar, and agree with the other if that's written. It may be left
// blank only if it's optional, and the other version doesn't tell guests when to come.
pub spec fn may_print(
  text: Versions,
  language: Language,
  content: Content,
  is_required: Bool,
) -> Bool {
  opaque

  claim if content == :name {
    result == (is_written(text.get(language)) or not is_required)
  }

  (own, other) = (text.get(language), text.get(language.other()))
  if is_written(own) {
    fits_calendar(read_as(content, own), content)
      and (not is_written(other)
        or match_up(read_as(content, own), read_as(content, other), content))
  } else {
    not is_required and (not is_written(other) or agree(Reading {}, read_as(content, other)))
  }
}

spec fn fits_calendar(found: Reading, content: Content) -> Bool {
  found.dates.all(date => date.exists())
    and found.named_days.all(((weekday, date)) => falls_on(date, weekday))
    and found.times.all(written => written is :exact(_))
    and (content != :date_line or gives_whole_dates(found))
    and (content != :time_line or not found.times.is_empty())
}

// No weekday that's read in a date line goes unchecked, wherever in the line it stands.
spec fn gives_whole_dates(found: Reading) -> Bool {
  not found.dates.is_empty()
    and found.dates.all(date => date.year is not none)
    and if found.weekdays.size == found.dates.size {
      every i in 0..found.dates.size { falls_on(found.dates[i], found.weekdays[i]) }
    } else {
      every weekday in found.weekdays {
        any date in found.dates { falls_on(date, weekday) }
      }
    }
}

spec fn is_sound(version: Str, content: Content) -> Bool {
  is_written(version) and faults_in(read_as(content, version), content).is_empty()
}

spec fn agree(english: Reading, hindi: Reading) -> Bool {
  english.weekdays == hindi.weekdays
    and english.dates == hindi.dates
    and english.times == hindi.times
}

spec fn match_up(one: Reading, other: Reading, content: Content) -> Bool {
  agree(one, other) and not numbers_conflict(one, other, content)
}

// Only one version of a date or time line may have extra numbers, such as a tithi.
pub spec fn numbers_conflict(one: Reading, other: Reading, content: Content) -> Bool {
  content is :date_line | :time_line
    and has_extra_number(one, other)
    and has_extra_number(other, one)
}

spec fn has_extra_number(one: Reading, other: Reading) -> Bool {
  any number in one.other_numbers {
    one.other_numbers.count(each => each == number)
      > other.other_numbers.count(each => each == number)
  }
}

fn own_problems(language: Language, found: Reading, content: Content) -> List<Problem> {
  proved require content != :date_line or is_paired_off(found)

  claim result.any(problem => problem.blocks(language)) == not faults_in(found, content).is_empty()

  faults_in(found, content).map(fault => Problem.fault(language, fault))
}

// An optional line may be in one language alone, unless it tells guests when to come.
fn absence(language: Language, other: Reading, is_required: Bool) -> Problem {
  says_when = other.weekdays.size + other.dates.size + other.times.size > 0
  if is_required or says_when { :missing(language) } else { :only_in(language.other()) }
}

fn differences(english: Reading, hindi: Reading, content: Content) -> List<Problem> {
  claim every language: Language {
    result.any(problem => problem.blocks(language)) == not match_up(english, hindi, content)
  }

  var found = List<Problem>()
  if english.weekdays != hindi.weekdays {
    found.push(:weekdays_differ(english.weekdays, hindi.weekdays))
  }

  if english.dates != hindi.dates { found.push(:dates_differ(english.dates, hindi.dates)) }
  if english.times != hindi.times { found.push(:times_differ(english.times, hindi.times)) }
  (ours, theirs) = (english.other_numbers, hindi.other_numbers)
  if content is :date_line | :time_line
      and not has_all(ours, theirs)
      and not has_all(theirs, ours) {
    found.push(:numbers_conflict(ours, theirs))
  } else if ours.sorted() != theirs.sorted() {
    found.push(:numbers_differ(ours, theirs))
  }

  found
}

// A number that's wanted twice has to be there twice.
fn has_all(numbers: [Text], wanted: [Text]) -> Bool {
  wanted.all(
    number => wanted.count(each => each == number) <= numbers.count(each => each == number)
  )
}

pub fn faults_in(found: Reading, content: Content) -> List<Fault> {
  // `read_as` always gives such a reading.
  proved require content != :date_line or is_paired_off(found)

  // Two versions can agree and both be wrong, so nobody may be sent the wrong weekday for a date,
  // or a time that could be morning or evening.
  claim result.is_empty() == fits_calendar(found, content)

  var faults = found.dates.filter_map(date => date_fault(date, content))
  faults.append(found.named_days.filter_map(((weekday, date)) => weekday_fault(weekday, date)))
  if content == :date_line and found.weekdays.size != found.dates.size {
    given = Weekday.all.filter(weekday => found.weekdays.has(weekday))
    faults.append(given.flat_map(weekday => faults_among(weekday, found.dates)))
  }

  faults.append(found.times.filter_map(time_fault))
  if content == :date_line and found.dates.is_empty() { faults.push(:no_date) }
  if content == :time_line and found.times.is_empty() { faults.push(:no_time) }
  prove if faults.is_empty() and is_paired_off(found) and found.weekdays.size == found.dates.size {
    every i in 0..found.dates.size { falls_on(found.dates[i], found.weekdays[i]) }
  }

  faults
}

pub spec fn falls_on(written: WrittenDate, weekday: Weekday) -> Bool {
  written.on_calendar() is some(date) and weekday_of(date) == weekday
}

fn date_fault(date: WrittenDate, content: Content) -> Fault? {
  if not date.exists() { return :no_such_date(date) }
  if content == :date_line and date.year is none { :no_year(date) } else { none }
}

fn weekday_fault(weekday: Weekday, written: WrittenDate) -> Fault? {
  claim (result is none) == falls_on(written, weekday)

  if written.year is none { return :no_year(written) }
  date = written.on_calendar() else return :no_such_date(written)
  if weekday_of(date) == weekday { none } else { :wrong_weekday(weekday, date) }
}

// A weekday that could be meant for any of the dates only has to fit one of them.
fn faults_among(weekday: Weekday, dates: [WrittenDate]) -> List<Fault> {
  claim result.is_empty() == (dates.is_empty() or any date in dates { falls_on(date, weekday) })

  if dates.any(date => weekday_fault(weekday, date) is none) { return [] }
  dates.filter_map(date => weekday_fault(weekday, date))
}

fn time_fault(written: WrittenTime) -> Fault? {
  match written {
    :exact(_) => none
    :either_half(minute) => :either_half(minute)
    :impossible => :no_such_time
    :unread => :unread_minutes
  }
}
