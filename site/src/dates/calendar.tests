test "a date is written with its weekday" {
  date = Date { year: 2027, month: 2, day: 19 }
  expect write_date(date, :english) == "Friday, 19 February 2027"
  expect write_date(date, :hindi) == "शुक्रवार, 19 फ़रवरी 2027"
  expect write_date(Date { year: 2028, month: 12, day: 31 }, :hindi) == "रविवार, 31 दिसंबर 2028"
}

test "noon and midnight are twelve o'clock" {
  expect write_time(0, :english) == "12:00 am"
  expect write_time(0, :hindi) == "रात्रि 12:00 बजे"
  expect write_time(725, :english) == "12:05 pm"
  expect write_time(725, :hindi) == "दोपहर 12:05 बजे"
}

expect write_time(19 * 60 + 30, :hindi) == "सायं 7:30 बजे"
expect with_devanagari_digits("No. 1234567890") == "No. १२३४५६७८९०"
