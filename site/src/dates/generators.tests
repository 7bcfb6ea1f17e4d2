// Draws wording whose meaning is known. What only one subject needs is at the top of its own tests.
import sim
import time { Date }
import ./calendar { Minute, Weekday }

// The choices are separated by bars.
pub fn any_of(choices: Str) -> Text { sim.one_of(choices.split('|').list()) }

pub fn in_any_digits(text: Str) -> Text {
  if Sim.below(2) == 0 { text } else { calendar.with_devanagari_digits(text) }
}

pub fn day_number(year: Int, month: Int, day: Int) -> Int {
  (Date.of(year, month, day) else panic("it's on the calendar")).day_number()
}

const hindi_stems: [Str; 7] = [
  "सोम", "मंगल", "बुध|बुद्ध", "गुरु|गुरू|बृहस्पति|वृहस्पति|ब्रहस्पति|वीर", "शुक्र", "शनि|शनी|शनिचर", "रवि|रवी|इत",
]

// Days are counted from 1 January 1970, which was a Thursday.
pub fn any_weekday(day: Int) -> Text {
  weekday = Weekday.all[(day + 3) % 7]
  stem = any_of(hindi_stems[Int(weekday)])
  any_of("{weekday.english}|{weekday.hindi}|{stem}{any_of("वार| वार|वासर|वासरे")}")
}

// How many days a weekday is off by.
pub type Slip = Int where 1 <= it <= 6

pub fn any_month(date: Date) -> Text {
  any_of("{time.month_names[date.month - 1]}|{calendar.hindi_months[date.month - 1]}")
}

pub fn any_date(day: Int) -> Text {
  date = Date.from_day_number(day)
  mark = any_of("/|.|-")
  match Sim.below(3) {
    0 => "{date.day} {any_month(date)} {date.year}"
    1 => "{any_month(date)} {date.day}, {date.year}"
    else => "{date.day}{mark}{Int(date.month).zero_pad(2)}{mark}{date.year}"
  }
}

// Some days of the month, in words.
pub const spellings: List<(Int, Text)> = [
  (1, "one|first"), (2, "two|second"), (7, "seven|seventh"), (12, "twelve|twelfth"),
  (20, "twenty|twentieth"), (21, "twenty-one|twenty first"), (31, "thirty one|thirty-first"),
]

// What may stand between a weekday and its date.
pub fn any_link() -> Text {
  var link = " "
  for _ in 0..Sim.below(4) {
    link += match Sim.below(4) {
      0 => any_of(", |(|) |[|] |- |– |— |\n")
      1 => any_of("a |the |on |दिन |दि. |दि.|दि० |दि०|दिनांक |तदनुसार ")
      2 => any_of("morning |evening |in the afternoon |at night |noon ")
      else => "{any_part_of_day(Sim.below(24))} "
    }
  }

  link
}

pub fn any_list(items: [Text]) -> Text {
  last = items.size - 1
  if last == 0 { return items[0] }
  items[..last].join(", ") + any_of(" & | and | व | एवं | to |–| - ") + items[last]
}

// Two to five days of one month, in order, which needn't follow each other.
pub fn any_days_of_month(any_day: Int) -> List<Int> {
  var days: List<Int> = [any_day - Date.from_day_number(any_day).day + 1 + Sim.below(12)]
  for at in 0..1 + Sim.below(4) { days.push(days[at] + 1 + Sim.below(4)) }

  days
}

// Writes the month and the year once, before or after all the days.
pub fn with_shared_month(days: [Int]) -> Text {
  first = Date.from_day_number(days[0])
  numbers = any_list(days.map(day => "{Date.from_day_number(day).day}"))
  any_of("{numbers} {any_month(first)} {first.year}|{any_month(first)} {numbers}, {first.year}")
}

// Puts the weekdays in a list of their own, or each in front of its day.
pub fn with_weekdays(weekdays: [Int], days: [Int]) -> Text {
  first = Date.from_day_number(days[0])
  names = weekdays.map(any_weekday)
  named = List.filled_by(
    days.size,
    i => "{names[i]}{any_of(" |, | the |, दि. |, दिनांक ")}{Date.from_day_number(days[i]).day}",
  )
  match Sim.below(3) {
    0 => "{any_list(names)}, {with_shared_month(days)}"
    1 => "{with_shared_month(days)} ({any_list(names)})"
    else => "{any_list(named)} {any_month(first)} {first.year}"
  }
}

// What a Hindi speaker could call that hour.
pub fn any_part_of_day(hour: Int) -> Text {
  if 6 <= hour <= 17 and Sim.below(3) == 0 { return any_of("दिन में|दिन के") }
  names = match hour {
    4..=11 => "प्रातः|सुबह|प्रातः काल"
    12..=15 => "दोपहर|दोप.|दोपहर बाद|अपराह्न"
    16..=20 => "सायं|शाम|संध्या|सन्ध्या"
    else => "रात्रि|रात"
  }

  any_of(names) + any_of("| में")
}

pub fn any_dial(minute: Minute) -> Text {
  dial = calendar.write_dial(minute)
  if minute % 60 is 0 | 13..=59 and Sim.below(2) == 0 { return dial.replace(":", "-") }
  any_of("{dial}|{dial.replace(":00", "")}|{dial.replace(":", ".")}")
}

pub fn any_hindi_time(minute: Minute, is_part_first: Bool) -> Text {
  (part, dial) = (any_part_of_day(minute / 60), any_dial(minute))
  if is_part_first { "{part} {dial} बजे" } else { "{dial} बजे {part}" }
}

pub fn any_english_time(minute: Minute) -> Text {
  any_dial(minute) + any_of(if minute < calendar.half_day { "am| a.m." } else { "pm| P.M." })
}

// How many minutes a range lasts.
pub type Length = Int where 0 < it < calendar.half_day
