import test_tabs { css, open_tab }

with test_tabs

test "the sample's wrong digit is explained, and one press corrects it" {
  tab = open_tab("/?open=sangeet")
  expect tab.texts(css(".twin .danger")) == [
    "The dates differ: 19 February 2027 in English, but 16 February 2027 in Hindi.",
    "The Hindi says Friday, but 16 February 2027 is a Tuesday.",
  ]
  tab.click("Make the Hindi “शुक्रवार, १९ फ़रवरी २०२७”")
  expect tab.count(css(".twin .danger")) == 0
  expect tab.texts(css(".agreed"))
    == ["Both say Friday, 19 February 2027", "Both say 7:30 pm", "Both say 9:00 pm"]
  expect tab.texts(css(".line-date")) == ["Friday, 19 February 2027", "शुक्रवार, १९ फ़रवरी २०२७"]
}

test "each field goes to its own line of its own card" {
  tab = open_tab("/?open=haldi")
  for field in ["Name", "Date", "Time", "Venue", "Wording"] {
    tab.type("{field} in Hindi", "{field}?")
  }

  tab.click("Peacock")
  expect tab.texts(css(".face.paper-peacock[lang=hi] p"))
    == ["Name?", "Date?", "Time?", "Venue?", "Wording?"]
  expect tab.texts(css(".face[lang=en] .line-title")) == ["Haldi"]
}

test "everyday wording is confirmed, and goes on the cards as it was typed" {
  tab = open_tab("/?open=mehndi")
  tab.type("Date in English", "18 & 19 February 2027 (Thursday & Friday)")
  tab.type("Date in Hindi", "१८ व १९ फरवरी २०२७ (गुरुवार व शुक्रवार)")
  tab.type("Time in English", "7-30 p.m.")
  tab.type("Time in Hindi", "संध्या ७-३० बजे")
  tab.type("Wording in English", "May the two families be blessed")
  expect tab.texts(css(".twin .remark"))
    == ["Both say Thursday, Friday, 18 February 2027, 19 February 2027", "Both say 7:30 pm"]
  expect tab.texts(css(".preview .badge")) == ["To approve", "To approve"]
  expect tab.texts(css(".line-time")) == ["7-30 p.m.", "संध्या ७-३० बजे"]
}
