// A line break inside a date counts as a space, and one beside a date adds nothing to it.
import sim
import time { Date }
import ../language { both }
import ../order/cards { Role }
import ./advice
import ./checks { Content, read_as }
import ./generators {
  Slip, any_days_of_month, any_month, any_of, any_weekday, day_number, in_any_digits, spellings,
  with_shared_month, with_weekdays,
}
import ./trials { clash, dates_in, remarks_after }

const century_start = day_number(2000, 1, 1)

// This leaves room for a few more days in 2099.
const century_end = day_number(2099, 12, 20)

type DayOfCentury = Int where century_start <= it < century_end

const read_for_dates: List<Content> = [:date_line, :time_line, :prose, :invocation]

// Each _ is a place where the line may be broken.
fn with_any_breaks(text: Str) -> Text {
  pieces = text.split('_').list()
  Text(pieces[0]) + pieces[1..].map(piece => any_of(" |\n|\n| \n |\r\n|\n\n") + piece).join("")
}

fn any_breakable_date(date: Date, has_year: Bool) -> Text {
  (day, month) = (date.day, any_month(date))
  in_words = spellings.first_where(row => row.0 == day).map(row => any_of(row.1)) else "{day}th"
  if not has_year {
    return any_of("{day}_{month}|{day}th_of_{month}|{month}_{day}")
  }

  year = if date.year == 2027 {
    any_of("2027|two thousand and twenty-seven|twenty twenty-seven|दो हज़ार सत्ताईस")
  } else {
    "{date.year}"
  }

  sim.one_of([
    "{day}_{month}{any_of("_|,_|_सन्_")}{year}",
    "the_{in_words}_of_{month},_{year}",
    "{month}_{any_of("{day}|{in_words}")},_{date.year}",
    "{day}-_{month}-_{date.year}",
    "{day}_-_{date.month}_-_{date.year}",
  ])
}

test "a line break doesn't hide a date" {
  (year, hindi_year) = each((" 2027", " २०२७"), ("", ""))
  english = "Lunch follows on 18\nFebruary{year}"
  differ = "Wording: The dates differ: 18 February{year} in English, but 18 March{year} in Hindi."
  expect remarks_after(:note, english, "भोजन १८\nमार्च{hindi_year} को")
    == [differ, differ, clash("18 March{year}")]
  expect advice.agreed_facts(both(english, "भोजन १८\nफरवरी{hindi_year} को"), :prose)
    == "18 February{year}"
}

test "a date line's year may have a line of its own" {
  english = each(
    "Thursday, 18 February\n2027",
    "Thursday, the eighteenth of February\ntwo thousand twenty-seven",
  )
  expect remarks_after(:date, english, "गुरुवार, १८ फरवरी २०२७") == []
}

test "a date says the same wherever its line is broken" (any_day: DayOfCentury, has_year: Bool) {
  day = sim.one_of([any_day, day_number(2027, 1, 1) + any_day % 365])
  date = Date.from_day_number(day)
  weekday = any_weekday(day + Sim.below(2))
  before = any_of("|Lunch follows on |भोजन |Gate 2\n|7 pm, |{weekday}, ")
  after = any_of(
    "| को ११ पंडित|, 25 rooms| 7 pm|, 7:30 pm| 3 to 6 pm|, सायं ७ बजे| ({weekday})|\n25 rooms|\n0141-2345678"
  )
  written = any_breakable_date(date, has_year or date.month == 5)
  text = in_any_digits(before + written + after)
  unbroken = text.replace("_", " ")

  // With neither a year nor a day on its own line, the month could as well be the gate's.
  if before == "Gate 2\n" and not has_year and not written[0].is_digit() { return }
  for content in read_for_dates {
    found = read_as(content, with_any_breaks(text))
    expect found.dates.map(one => (one.day, one.month)) == [(Int(date.day), Int(date.month))]
    expect found == read_as(content, unbroken)
  }
}

test "days that share a month say the same wherever their line is broken" (
  any_day: DayOfCentury,
  slip: Slip,
) {
  days = any_days_of_month(any_day)
  var weekdays = copy days
  weekdays[0] += Sim.below(2) * slip
  dates = any_of("{with_shared_month(days)}|{with_weekdays(weekdays, days)}")

  // No line is broken inside "मंगल वार", which is one word.
  text = dates.replace(" वार", "वार").replace(" ", "_")
  for content in read_for_dates {
    expect read_as(content, with_any_breaks(text)) == read_as(content, text.replace("_", " "))
  }
}

test "a hall, a blessing or a telephone number on the next line isn't part of a date" {
  (role, english, hindi, agreed) = each<(Role, Text, Text, Text?)>(
    (Role.note, "Hall 2\nFebruary 18, 2027", "हॉल २\n१८ फरवरी २०२७", "18 February 2027"),
    (
      Role.note,
      "Meet at Gate 14\nMay God bless the couple",
      "गेट १४ पर मिलें\nईश्वर वर-वधू पर कृपा करें",
      none,
    ),
    (
      Role.closing,
      "Kindly reply by 1 February\n0141-2345678",
      "कृपया १ फ़रवरी तक सूचित करें\n०१४१-२३४५६७८",
      "1 February",
    ),
  )
  expect remarks_after(role, english, hindi) == []
  expect advice.agreed_facts(both(english, hindi), role.content) == agreed
}

test "a line break adds nothing that a date has on its own line, nor a year that's far off" (
  any_day: DayOfCentury,
  number: u8,
  year: u16,
) {
  date = Date.from_day_number(any_day)
  (day, month) = (date.day, any_month(date))
  whole = any_of("{day} {month} {date.year}|{month} {day}, {date.year}")
  short = any_of("{day} {month}|{month} {day}")
  far_year = (if 2000 <= year <= 2099 { year + 100 } else { year }).zero_pad(4)
  (above, below) = each(
    (
      "Hall {any_of("{number}|{day - 1}")}",
      any_of("{whole}|{short}|{short} in the evening|- {day} {month}"),
    ),
    (
      any_of("{whole}|{short}"),
      any_of("{number} rooms|- {day + 1} rooms|March with us|7 pm|{whole}|2027-02-19"),
    ),
    (whole, "2028"),
    (short, "{far_year}-2345678"),
    ("Come in {month}", any_of("{day} March|7 pm|7:30 pm|19.02.2027")),
  )
  for content in read_for_dates {
    expect read_as(content, "{above}\n{below}").dates
      == read_as(content, above).dates + read_as(content, below).dates
  }
}

test "May on the next line is a month only in a date line, or before a year" (day: Slip) {
  blessing = "Gate {day}{any_of("\n|,\n|\nof ")}May{any_of("| God bless you| 1500 lamps shine")}"
  for content in [Content.time_line, :prose, :invocation] {
    expect dates_in(blessing, content) == ""
    expect dates_in(with_any_breaks("On {day}\nMay_2027"), content) == "{day} May 2027"
  }

  expect dates_in("{day}\nMay", :date_line) == "{day} May"
}
