import test_tabs { css, open_tab }
import ./people { open_approved_order }

with test_tabs

test "each card's run is its envelopes, a tenth more, and five extras" {
  tab = open_tab("/?step=quantities")
  expect tab.texts(css("tbody td:not(:empty)")).chunks(5).map(cells => cells.join(" ")) == [
    "Main card in English Ivory 58 11 69",
    "Main card in Hindi Ivory 84 14 98",
    "Mehndi in English Henna 18 7 25",
    "Mehndi in Hindi Henna 24 8 32",
    "Sangeet in English Indigo 18 7 25",
    "Sangeet in Hindi Indigo 84 14 98",
    "Haldi in Hindi Turmeric 24 8 32",
    "Pheras in English Vermilion 58 11 69",
    "Pheras in Hindi Vermilion 84 14 98",
    "Envelopes Vermilion 142 20 162",
  ]
  expect tab.is_visible("Ananya & Rohan: 546 cards in all.")
}

test "the runs follow the spares, and a batch of none is refused" {
  tab = open_tab("/?step=quantities")
  for (field, entry) in [
    ("Spares, in percent", "25"),
    ("Extras of each card", "0"),
    ("Round up to batches of", "10"),
    ("Round up to batches of", "0"),
  ] {
    tab.type(field, entry)
    tab.press("enter")
  }

  expect tab.texts(css("td strong")).join(" ") == "80 110 30 30 30 110 30 80 110 180"
  expect tab.texts(css("tbody td:not(:empty)"))[2..5] == ["58", "22", "80"]
}

test "nothing goes to the printer before it's approved" {
  tab = open_tab("/?step=quantities")
  expect tab.is_visible("9 cards still to approve")
  expect tab.is_disabled("Print the job sheet") and tab.is_disabled("Download as CSV")
}

test "an approved order has a job sheet, until a guest needs a card that nobody has read" {
  set_time_limit(120s)
  tab = open_approved_order()
  tab.click("Print run")
  tab.click("Download as CSV")
  lines = tab.downloads()[0].text().lines().map(line => "{line}")
  expect lines.size == 11 and lines[7] == "Haldi in Hindi,Turmeric,24,8,0,32"
  tab.set_printing(true)
  expect tab.is_visible("Haldi in Hindi: 32 to print")
  expect tab.texts(css(".verdict")).count(verdict => verdict.starts_with("Approved by Sunita")) == 9
  tab.set_printing(false)

  tab.click("Guests")
  tab.click("Invite College friends to Haldi")
  tab.click("Print run")
  expect tab.is_visible("1 card still to approve") and tab.is_disabled("Print the job sheet")
}
