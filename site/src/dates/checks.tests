// Draws wording whose meaning is known, and sees whether it would stop a card.
import ../language { both }
import ./generators { any_of, in_any_digits }

type Label = Int where 0 <= it < 3

// Each row has the ways of writing one number.
const labels: [Str; 3] = ["2|02|two|दो", "10|ten|दस", "21|twenty-one|इक्कीस"]

fn with_labels(line: Str, numbers: [Label]) -> Text {
  in_any_digits(line + numbers.map(number => ", Gate {any_of(labels[number])}").join(""))
}

test "other numbers stop a date or time line just if each version has one to spare" (
  english: List<Label>,
  hindi: List<Label>,
) {
  (content, line) = each(
    (Content.date_line, "19 February 2027"),
    (Content.time_line, "7 pm"),
    (Content.prose, "Dinner at 7 pm"),
    (Content.address, "Home"),
  )

  var only_english = copy english, only_hindi = List<Label>()
  for number in hindi {
    if only_english.find(number) is some(at) {
      _ = only_english.remove(at)
    } else {
      only_hindi.push(number)
    }
  }

  is_line = content is :date_line | :time_line
  is_stopped = is_line and not only_english.is_empty() and not only_hindi.is_empty()
  problems =
    problems_with(both(with_labels(line, english), with_labels(line, hindi)), content, true)
  for language in Language.all {
    expect problems.any(problem => problem.blocks(language)) == is_stopped
  }

  if is_line {
    expect problems.size == min(1, only_english.size + only_hindi.size)
  }
}
