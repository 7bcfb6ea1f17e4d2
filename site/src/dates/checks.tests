// What stops a card whichever way its dates and times are written: a date or a time that doesn't
// exist, and other numbers that conflict.
import ../language { both }
import ./generators { any_of, in_any_digits }
import ./trials { remarks_after }

type Label = Int where 0 <= it < 3

// Each row has the ways of writing one number.
const labels: [Str; 3] = ["2|02|two|दो", "10|ten|दस", "21|twenty-one|इक्कीस"]

fn with_labels(line: Str, numbers: [Label]) -> Text {
  in_any_digits(line + numbers.map(number => ", Gate {any_of(labels[number])}").join(""))
}

test "versions that agree on a time or a date that doesn't exist are both stopped" {
  expect remarks_after(:time, "7:60 pm", "सायं ७:६० बजे") == [
    "Time: The English has a time that isn't on the clock.",
    "Time: The Hindi has a time that isn't on the clock.",
  ]
  expect remarks_after(:date, "2/19/2027", "२/१९/२०२७") == [
    "Date: The English says day 2 of month 19, which isn't on the calendar.",
    "Date: The Hindi says day 2 of month 19, which isn't on the calendar.",
  ]
}

test "a number that each version of a date or time line has alone stops both inserts" {
  expect remarks_after(:time, "7 pm to 10", "सायं ७ बजे से ११ तक")
    == List.filled(2, "Time: The numbers differ: 10 in English, but 11 in Hindi.")
  expect remarks_after(:time, "7 pm to 10", "सायं ७ बजे से १० तक") == []
  expect remarks_after(:date, "15, 18 February 2027", "१६, १८ फरवरी २०२७")
    == List.filled(2, "Date: The numbers differ: 15 in English, but 16 in Hindi.")
}

test "a number in words that each version of a time line has alone stops both inserts" {
  expect remarks_after(:time, "7 pm to ten", each("सायं ७ बजे से ११ तक", "सायं सात बजे से ग्यारह तक"))
    == List.filled(2, "Time: The numbers differ: 10 in English, but 11 in Hindi.")
}

test "a tithi in the Hindi alone is only a caution" {
  expect remarks_after(
    :date,
    "Friday, 19 February 2027",
    "शुक्रवार, माघ शुक्ल १३, संवत् २०८३, १९ फरवरी २०२७",
  )
    == List.filled(
      2,
      "Caution. Date: The numbers differ: none in English, but 13 and 2083 in Hindi.",
    )
}

test "other numbers stop a date or time line just if each version has one to spare" (
  english: List<Label>,
  hindi: List<Label>,
) {
  (content, line) = each(
    (Content.date_line, "19 February 2027"),
    (Content.time_line, "7 pm"),
    (Content.prose, "Dinner at 7 pm"),
    (Content.address, "Home"),
  )

  var only_english = copy english, only_hindi = List<Label>()
  for number in hindi {
    if only_english.find(number) is some(at) {
      _ = only_english.remove(at)
    } else {
      only_hindi.push(number)
    }
  }

  is_line = content is :date_line | :time_line
  is_stopped = is_line and not only_english.is_empty() and not only_hindi.is_empty()
  problems =
    problems_with(both(with_labels(line, english), with_labels(line, hindi)), content, true)
  for language in Language.all {
    expect problems.any(problem => problem.blocks(language)) == is_stopped
  }

  if is_line {
    expect problems.size == min(1, only_english.size + only_hindi.size)
  }
}
