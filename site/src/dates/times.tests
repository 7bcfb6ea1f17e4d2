import ../language { Language }
import ./trials { first_times_in }

test "half past seven in the evening, in English" {
  text = each(
    "7:30 pm",
    "7.30 P.M.",
    "7 : 30 p. m.",
    "19:30",
    "19.30 hrs",
    "half past seven in the evening",
    "seven thirty pm",
    "Evening 7.30",
  )
  expect first_times_in(text) == "7:30 pm"
}

test "half past seven in the evening, in Hindi" {
  text = each(
    "सायं ७:३० बजे",
    "शाम 7.30 बजे से",
    "सायंकाल साढ़े सात बजे",
    "रात्रि ७ बजकर ३० मिनट",
    "७.३० बजे सायं",
    "१९:३०",
    "सायं - ७ : ३० बजे",
    "शाम के साढ़े सात बजे",
  )
  expect first_times_in(text) == "7:30 pm"
}

test "the night runs on past midnight" {
  expect first_times_in("रात्रि ११ बजे") == "11:00 pm"
  expect first_times_in(each("रात्रि १२ बजे", "12 midnight", "12 am", "0:00")) == "12:00 am"
  expect first_times_in(each("रात्रि १:३० बजे", "1.30 at night")) == "1:30 am"
  expect first_times_in(each("दोपहर १२ बजे", "12 noon", "12 pm")) == "12:00 pm"
}

test "one end of a range tells the half of the day for the other" {
  expect first_times_in(each("7–10 pm", "7-10 pm", "सायं ७ से १० बजे तक", "सायं ७ बजे से रात्रि १० बजे"))
    == "7:00 pm, 10:00 pm"
  expect first_times_in(each("11 to 2 pm", "प्रातः ११ से २ बजे तक")) == "11:00 am, 2:00 pm"
}

expect first_times_in(each("७ बजे", "7:00", "seven o’clock")) == "7:00"
expect first_times_in(each("25:00", "7:60 pm", "19:00 am", "सायं १ बजे")) == "an impossible time"

expect first_times_in(each("7", "2.50", "एक शाम", "2 night stay", "99999999999999999999 pm"))
  == "none"

test "every minute of the day reads back as it was written" {
  language = each(Language.english, Language.hindi)
  for minute in 0..2 * half_day {
    text = calendar.with_devanagari_digits(calendar.write_time(minute, language))
    expect first_times(tokens.tokens_of(text).all)?.0 == [:exact(minute)]
  }
}

test "दिन में runs from six in the morning to six in the evening" {
  expect first_times_in("दिन में ६ बजे") == "6:00 am"
  expect first_times_in("दिन के ५:५९ बजे") == "5:59 pm"
  expect first_times_in("दिन में १८:००") == "an impossible time"
}

test "संध्या gives way to another part of the day" {
  expect first_times_in(each("संध्या ११ बजे दिन में", "संध्या 11 am", "प्रातः ११ बजे संध्या")) == "11:00 am"
  expect first_times_in("संध्या १४:००") == "2:00 pm"
  expect first_times_in(each("संध्या ११ से २ बजे दोपहर", "संध्या ११ बजे से दोपहर २ बजे"))
    == "11:00 am, 2:00 pm"
  expect first_times_in("संध्या ७ से प्रातः ८ बजे") == "7:00 pm, 8:00 am"
  expect first_times_in("संध्या ५ बजे, रात्रि ९ से १० बजे") == "5:00 pm"
}

expect first_times_in("सायं ६ से ७ बजे, दिन में हल्दी") == "6:00 pm, 7:00 pm"
expect first_times_in(each("संध्या साढ़े सात तक", "संध्या - ७.३० पधारें")) == "7:30 pm"
expect first_times_in(each("दिन में दो-तीन बार", "संध्या में सवा सौ दीप")) == "none"

test "a range may last more than twelve hours" {
  expect first_times_in("रात्रि में १२:०१ बजे से रात्रि १२ बजे तक") == "12:01 am, 12:00 am"
  expect first_times_in(each("प्रातः ६ से संध्या ८ बजे", "६ बजे प्रातः से ८ बजे संध्या तक"))
    == "6:00 am, 8:00 pm"
}

expect first_times_in(each("७ बजे, सायं", "७ बजे, शाम में", "7 o'clock, evening onwards")) == "7:00 pm"
