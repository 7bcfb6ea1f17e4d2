// Draws wording whose meaning is known, and sees whether it would stop a card.
import sim
import ../language { both }

// Whether the text passes on its own merits, in a kind of digit that's drawn.
fn passes(text: Str, content: Content) -> Bool {
  typed = in_any_digits(text)
  not problems_with(both(typed, typed), content, true).any(problem => problem.must_be_fixed())
}

fn in_any_digits(text: Str) -> Text {
  if Sim.below(2) == 0 { text } else { calendar.with_devanagari_digits(text) }
}

// The choices are separated by bars.
fn any_of(choices: Str) -> Text { sim.one_of(choices.split('|').list()) }

// Days are counted from 1 January 1970, which was a Thursday.
fn any_weekday(day: Int) -> Text {
  weekday = Weekday.all[(day + 3) % 7]
  any_of("{weekday.english}|{weekday.hindi}")
}

fn any_month(date: Date) -> Text {
  any_of("{time.month_names[date.month - 1]}|{calendar.hindi_months[date.month - 1]}")
}

fn any_date(day: Int) -> Text {
  date = Date.from_day_number(day)
  mark = any_of("/|.|-")
  match Sim.below(3) {
    0 => "{date.day} {any_month(date)} {date.year}"
    1 => "{any_month(date)} {date.day}, {date.year}"
    else => "{date.day}{mark}{Int(date.month).zero_pad(2)}{mark}{date.year}"
  }
}

// What may stand between a weekday and its date.
fn any_link() -> Text {
  var link = " "
  for _ in 0..Sim.below(4) {
    link += match Sim.below(3) {
      0 => any_of(", |(|) |[|] |- |– |— |\n")
      1 => any_of("a |the |on |दिन |दि. |दि.|दि० |दि०|दिनांक |तदनुसार ")
      else => any_of("morning |evening |in the afternoon |at night |noon |प्रातः |सायं |रात्रि ")
    }
  }

  link
}

fn any_named_day(weekday: Int, day: Int, is_weekday_first: Bool) -> Text {
  (name, date) = (any_weekday(weekday), any_date(day))
  if is_weekday_first { "{name}{any_link()}{date}" } else { "{date}{any_link()}{name}" }
}

type Slip = Int where 1 <= it <= 6

test "wording passes just if a date's weekday is right" (day: u16, slip: Slip, is_first: Bool) {
  expect passes("Reply by {any_named_day(day, day, is_first)} please", :prose)
  expect not passes("Reply by {any_named_day(day + slip, day, is_first)} please", :prose)
}

test "a date may have a weekday on each side" (day: u16, slip: Slip) {
  expect passes("{any_named_day(day, day, true)}{any_link()}{any_weekday(day)}", :prose)
  expect not passes("{any_named_day(day, day, true)}{any_link()}{any_weekday(day + slip)}", :prose)
}

test "each date in a list has its own weekday" (days: [u16; 3], slip: Slip, is_first: Bool) {
  var named = days.map(day => any_named_day(day, day, is_first))
  between = any_of(", | – |\n| and ")
  expect passes(named.join(between), :prose)

  wrong = Sim.below(3)
  named[wrong] = any_named_day(days[wrong] + slip, days[wrong], is_first)
  expect not passes(named.join(between), :prose)
}

test "any other word, or a full stop, parts a weekday from a date" (day: u16, slip: Slip) {
  between = any_of(" for lunch| के भोज|.|!|।") + any_link()
  expect passes("{any_weekday(day + slip)}{between}{any_date(day)}", :prose)
  expect passes("{any_date(day)}{between}{any_weekday(day + slip)}", :prose)
}
