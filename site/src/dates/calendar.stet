// Weekdays, dates and times, and how a card writes them in each language.
import time { Date }
import ../language { Language }

pub table Weekday | english: Str | hindi: Str {
  monday          | "Monday"     | "सोमवार"
  tuesday         | "Tuesday"    | "मंगलवार"
  wednesday       | "Wednesday"  | "बुधवार"
  thursday        | "Thursday"   | "गुरुवार"
  friday          | "Friday"     | "शुक्रवार"
  saturday        | "Saturday"   | "शनिवार"
  sunday          | "Sunday"     | "रविवार"
}

pub const hindi_months: [Str; 12] = [
  "जनवरी", "फ़रवरी", "मार्च", "अप्रैल", "मई", "जून", "जुलाई", "अगस्त", "सितंबर", "अक्टूबर", "नवंबर", "दिसंबर",
]

const devanagari_digits: [Char; 10] = ['०', '१', '२', '३', '४', '५', '६', '७', '८', '९']

pub const half_day = 12 * 60

// Minutes since midnight.
pub type Minute = Int where 0 <= it < 2 * half_day

pub fn weekday_of(date: Date) -> Weekday {
  // Days are numbered from 1 January 1970, which was a Thursday.
  spec week = [Weekday.thursday, :friday, :saturday, :sunday, :monday, :tuesday, :wednesday]
  claim result == week[Int(date.day_number()).floor_mod(7)]

  Weekday.all[date.weekday() - 1]
}

pub fn write_date(date: Date, language: Language) -> Text {
  weekday = weekday_of(date)
  name = if language == :english { weekday.english } else { weekday.hindi }
  "{name}, {write_day(date, language)}"
}

// Writes a date without its weekday.
pub fn write_day(date: Date, language: Language) -> Text {
  match language {
    :english => "{date.day} {time.month_names[date.month - 1]} {date.year}"
    :hindi => "{date.day} {hindi_months[date.month - 1]} {date.year}"
  }
}

pub fn write_time(minute: Minute, language: Language) -> Text {
  match language {
    :english => "{write_dial(minute)} {if minute < half_day { "am" } else { "pm" }}"
    :hindi => "{hindi_period(minute / 60)} {write_dial(minute)} बजे"
  }
}

// Writes what a twelve-hour clock would show.
pub fn write_dial(minute: Minute) -> Text {
  "{(minute / 60 + 11) % 12 + 1}:{(minute % 60).zero_pad(2)}"
}

table hindi_period(hour: Int) -> Str {
  4..=11  => "प्रातः"
  12..=15 => "दोपहर"
  16..=19 => "सायं"
  else    => "रात्रि"
}

pub fn with_devanagari_digits(text: Str) -> Text {
  var written = ""
  for character in text.chars {
    written.push_char(character.to_digit(10).map(digit => devanagari_digits[digit]) else character)
  }

  written
}
