fn said_of(english: Str, hindi: Str, content: Content) -> List<Text> {
  remarks = remarks_on(checks.problems_with(both(english, hindi), content, false))
  remarks.map(remark => if remark.must_be_fixed { "Fix: {remark.text}" } else { remark.text })
}

test "versions that agree get no remarks" {
  expect said_of("Friday, 19 February 2027", "शुक्रवार, १९ फ़रवरी २०२७", :date_line) == []
  expect said_of("7.30 pm onwards", "सायं साढ़े सात बजे से", :time_line) == []
  expect agreed_facts(both("Fri 19/2/27", "शुक्रवार, १९ फ़रवरी २०२७"), :date_line)
    == "Friday, 19 February 2027"
}

test "one wrong Devanagari digit is caught" {
  expect said_of("Friday, 19 February 2027", "शुक्रवार, १८ फ़रवरी २०२७", :date_line) == [
    "Fix: The dates differ: 19 February 2027 in English, but 18 February 2027 in Hindi.",
    "Fix: The Hindi says Friday, but 18 February 2027 is a Thursday.",
  ]
}

test "a weekday that's wrong in both versions is caught" {
  expect said_of("Reply by Sunday, 1 Feb 2027", "रविवार, १ फ़रवरी २०२७ तक", :prose) == [
    "Fix: The English says Sunday, but 1 February 2027 is a Monday.",
    "Fix: The Hindi says Sunday, but 1 February 2027 is a Monday.",
  ]
}

test "a weekday can't be in one version alone" {
  expect said_of("19 February 2027", "शुक्रवार, १९ फ़रवरी २०२७", :date_line)
    == ["Fix: The weekdays differ: none in English, but Friday in Hindi."]
}

test "the morning isn't the evening" {
  expect said_of("7 pm", "प्रातः ७ बजे", :time_line)
    == ["Fix: The times differ: 7:00 pm in English, but 7:00 am in Hindi."]
  expect said_of("7:00", "७ बजे", :time_line)[0]
    == "Fix: The English doesn't say whether 7:00 is morning or evening, as 7:30 pm does."
}

test "a date line or a time line that can't be read doesn't pass" {
  expect said_of("soon", "जल्द", each(Content.date_line, Content.time_line))
      .count(said => said.starts_with("Fix"))
    == 2
  expect said_of("19 February", "१९ फ़रवरी", :date_line)[0]
    == "Fix: The English needs a year for 19 February."
  expect said_of("Monday 29 Feb 2027", "", :date_line) == [
    "Fix: The English says 29 February 2027, which isn't on the calendar.",
    "Fix: The Hindi is missing.",
  ]
}

test "a note may be in one language, unless it gives a time" {
  expect said_of("Wear yellow", "", :prose) == ["This is only on the English card."]
  expect said_of("Lunch at 1 pm", "\u{a0}", :prose) == ["Fix: The Hindi is missing."]
}

test "names aren't read, and addresses only for their numbers and times" {
  expect said_of("1/2/34 Friday Market", "१/२/३४ जुम्मा बाज़ार", :address) == []
  expect said_of("Gate opens 6 pm", "द्वार प्रातः ६ बजे", :address)
    == ["Fix: The times differ: 6:00 pm in English, but 6:00 am in Hindi."]
  expect said_of("May 2", "मे", :name) == []
  expect said_of("12 Shaniwar Peth", "१२ शनिवार पेठ", :address) == []
  expect said_of("12 Civil Lines", "२१ सिविल लाइंस", :address)
    == ["The numbers differ: 12 in English, but 21 in Hindi."]
}

fn offers(english: Str, hindi: Str, content: Content) -> List<Text> {
  suggestions_for(both(english, hindi), content).map(offer => offer.text)
}

test "either version can be made to match the other" {
  expect offers("7 pm", "सायं ८ बजे", :time_line) == ["सायं ७:०० बजे", "8:00 pm"]
  expect offers("7 pm", "सायं 8 बजे", :time_line) == ["सायं 7:00 बजे", "8:00 pm"]
  expect offers("Friday 19 Feb 2027", "", :date_line) == ["शुक्रवार, १९ फ़रवरी २०२७"]
  expect offers("Monday 19 Feb 2027", "", :date_line) == ["Friday, 19 February 2027"]
  expect offers("7 pm", "सायं ७ बजे", :time_line) == []
  expect offers("Dinner at 7 pm", "भोज सायं ८ बजे", :prose) == []
}

test "a version that contradicts itself isn't followed while the other is sound" {
  expect offers("Friday 19 Feb 2027", "शुक्रवार, १६ फ़रवरी २०२७", :date_line)
    == ["शुक्रवार, १९ फ़रवरी २०२७"]
}

test "an offer adds no weekday that the other version lacks" {
  expect offers("19 February 2027", "", :date_line) == ["१९ फ़रवरी २०२७"]
}

// Each line that has any of a weekday, a date and a time.
fn all_lines() -> List<Text> {
  weekdays = ["", "Friday, ", "शनिवार, "]
  dates = ["", "19 February 2027 ", "२० फरवरी २०२७ ", "19 & 20 February 2027 "]
  hours = ["", "7 pm", "सायं ८ बजे", "7 to 9 pm"]
  weekdays.flat_map(weekday => dates.flat_map(date => hours.map(hour => "{weekday}{date}{hour}")))
}

test "taking an offer settles the field, unless the other version has a fault of its own" {
  content = each(Content.date_line, Content.time_line)
  for text in all_lines().flat_map(english => all_lines().map(hindi => both(english, hindi))) {
    for offer in suggestions_for(text, content) {
      var taken = copy text
      taken.set(offer.language, offer.text)
      expect checks.faults_in(read_as(content, offer.text), content) == []
      if checks.faults_in(read_as(content, text.get(offer.language.other())), content) == [] {
        expect agreed_facts(taken, content) is not none
      }
    }
  }
}

test "nothing is confirmed or offered while a line's other numbers conflict" {
  expect agreed_facts(both("7 pm to 10", "सायं ७ बजे से ११ तक"), :time_line) is none
  expect offers("7 pm to 10", "सायं ७ बजे से ११ तक", :time_line) == []
  expect offers("15, 18 February 2027", "१६, १८ फरवरी २०२७", :date_line) == []
}

test "a fraction of an hour counts as its minutes" {
  (english, hindi) = each(("10.45", "पौने ग्यारह"), ("12.45", "पौने एक"), ("half past ten", "साढ़े १०"))
  expect said_of("7 pm to {english}", "सायं ७ बजे से {hindi} तक", :time_line) == []
  expect said_of("7 pm to {english}", "सायं ७ बजे से सवा दस तक", :time_line)[0].starts_with("Fix")
}
