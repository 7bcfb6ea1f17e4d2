// Draws wording whose meaning is known, and sees whether it would stop a card.
import sim
import ../language { both }
import ./generators {
  Length, any_dial, any_english_time, any_hindi_time, any_of, any_part_of_day, in_any_digits,
}
import ./trials { times_in }

test "Hindi times are read as they were meant" (minutes: List<Minute>, is_part_first: Bool) {
  written = minutes.map(minute => any_hindi_time(minute, is_part_first))
  text = any_of("|संगीत संध्या ") + written.join(any_of(", |। | भोज, "))
  expect times_in(text) == minutes.map(minute => WrittenTime.exact(minute))
}

test "so are both ends of a range" (from: Minute, length: Length, is_part_first: Bool) {
  to = (from + length) % (2 * calendar.half_day)
  text = "{any_hindi_time(from, is_part_first)} से {any_hindi_time(to, is_part_first)} तक"
  expect times_in(text) == [:exact(from), :exact(to)]
}

test "English times and ranges are read as they were meant" (from: Minute, length: Length) {
  to = (from + length) % (2 * calendar.half_day)
  expect times_in(any_english_time(from)) == [:exact(from)]
  start = any_of("{any_dial(from)}|{any_english_time(from)}")
  text = start + any_of(" to |–| - ") + any_english_time(to)
  expect read_as(:time_line, text) == Reading { times: [:exact(from), :exact(to)] }
}

test "the next phrase's part of the day changes no time" (from: Minute, to: Minute) {
  time = match Sim.below(4) {
    0 => any_hindi_time(from, is_part_first: true)
    1 => "{any_hindi_time(from, is_part_first: true)} से {any_dial(to)} बजे"
    2 => "{any_dial(from)} {any_of("बजे|o'clock")}"
    else => calendar.write_dial(from)
  }

  part = any_of("{any_part_of_day(Sim.below(24))}|morning|evening|night")
  text = "{time}{any_of(", |. |,")}{part} {any_of("भोज|tea")}"
  expect read_as(:time_line, text).times == read_as(:time_line, time).times
}

test "an address gives just the time that's written in it" (house: u8, minute: Minute) {
  street =
    any_of("M.G. Road|M.I. Road|M G Marg|M.B.S. Nagar|M Block|P.M. Road|A.M. Street|Mall Road")
  address =
    any_of("{house}{any_of("|A|-A| A|P|/A")}{any_of(", | ")}{street}|{house}, A.M. Jain Hall")
  expect times_in(address) == []
  text = "{address}, from {any_english_time(minute)}{any_of("| A bus will wait| I hope|, Block B|, {street}")}"
  expect times_in(text) == [:exact(minute)]
}

test "a label's number isn't the hour of the time after it" (minute: Minute) {
  text = "Day {1 + Sim.below(12)}{any_of(": |. |, ")}{any_english_time(minute)}"
  expect times_in(text) == [:exact(minute)]
}

type Label = Int where 0 <= it < 3

// Each row has the ways of writing one number.
const labels: [Str; 3] = ["2|02|two|दो", "10|ten|दस", "21|twenty-one|इक्कीस"]

fn with_labels(line: Str, numbers: [Label]) -> Text {
  in_any_digits(line + numbers.map(number => ", Gate {any_of(labels[number])}").join(""))
}

test "other numbers stop a date or time line just if each version has one to spare" (
  english: List<Label>,
  hindi: List<Label>,
) {
  (content, line) = each(
    (Content.date_line, "19 February 2027"),
    (Content.time_line, "7 pm"),
    (Content.prose, "Dinner at 7 pm"),
    (Content.address, "Home"),
  )

  var only_english = copy english, only_hindi = List<Label>()
  for number in hindi {
    if only_english.find(number) is some(at) {
      _ = only_english.remove(at)
    } else {
      only_hindi.push(number)
    }
  }

  is_line = content is :date_line | :time_line
  is_stopped = is_line and not only_english.is_empty() and not only_hindi.is_empty()
  problems =
    problems_with(both(with_labels(line, english), with_labels(line, hindi)), content, true)
  for language in Language.all {
    expect problems.any(problem => problem.blocks(language)) == is_stopped
  }

  if is_line {
    expect problems.size == min(1, only_english.size + only_hindi.size)
  }
}
