import test_tabs { BrowserTab, css, open_tab }
import ./people { job_cells, open_approved_order }

with test_tabs

test "each card's run is its envelopes, a tenth more, and five extras" {
  tab = open_tab("/?step=quantities")
  expect job_cells(tab).chunks(5).map(cells => cells.join(" ")) == [
    "Main card in English Ivory 58 11 69",
    "Main card in Hindi Ivory 84 14 98",
    "Mehndi in English Henna 18 7 25",
    "Mehndi in Hindi Henna 24 8 32",
    "Sangeet in English Indigo 18 7 25",
    "Sangeet in Hindi Indigo 84 14 98",
    "Haldi in Hindi Turmeric 24 8 32",
    "Pheras in English Vermilion 58 11 69",
    "Pheras in Hindi Vermilion 84 14 98",
    "Envelopes Vermilion 142 20 162",
  ]
  expect tab.is_visible("Ananya & Rohan: 546 cards in all.")
}

test "the runs follow the spares, and a batch of none is refused" {
  tab = open_tab("/?step=quantities")
  for (field, entry) in [
    ("Spares, in percent", "25"),
    ("Extras of each card", "0"),
    ("Round up to batches of", "10"),
    ("Round up to batches of", "0"),
  ] {
    tab.type(field, entry)
    tab.press("enter")
  }

  expect tab.texts(css("td strong")).join(" ") == "80 110 30 30 30 110 30 80 110 180"
  expect job_cells(tab)[2..5] == ["58", "22", "80"]
}

test "nothing goes to the printer before it's approved" {
  tab = open_tab("/?step=quantities")
  expect tab.is_visible("9 cards still to approve")
  expect tab.is_disabled("Print the job sheet") and tab.is_disabled("Download as CSV")
}

test "an approved order has a job sheet, until a guest needs a card that nobody has read" {
  set_time_limit(120s)
  tab = open_approved_order()
  tab.click("Print run")
  tab.click("Download as CSV")
  lines = tab.downloads()[0].text().lines().map(line => "{line}")
  expect lines.size == 11 and lines[7] == "Haldi in Hindi,Turmeric,24,8,0,32"
  tab.set_printing(true)
  expect tab.is_visible("Haldi in Hindi: 32 to print")
  expect tab.texts(css(".verdict")).count(verdict => verdict.starts_with("Approved by Sunita")) == 9
  tab.set_printing(false)

  tab.click("Guests")
  tab.click("Invite College friends to Haldi")
  tab.click("Print run")
  expect tab.is_visible("1 card still to approve") and tab.is_disabled("Print the job sheet")
}

fn enter(tab: BrowserTab, field: Str, entry: Str) {
  tab.type(field, entry)
  tab.press("enter")
}

// Each row's Already printed.
fn printed(tab: BrowserTab) -> Text {
  job_cells(tab).chunks(5).map(job => tab.value("Already printed: {job[0]}")).join(" ")
}

fn to_print(tab: BrowserTab) -> Text { tab.texts(css("td strong")).join(" ") }

const english_main = "Already printed: Main card in English"

test "a typed figure changes just its own row, and goes into the order's file" {
  set_time_limit(180s)
  tab = open_approved_order()
  tab.click("Print run")
  others = job_cells(tab)[5..].list()
  enter(tab, english_main, "200")
  expect job_cells(tab)[2..5] == ["58", "142", "0"]
  for entry in ["60", "-1", "2.5", "sixty", ""] {
    enter(tab, english_main, entry)
    tab.click(css("h1"))
    expect job_cells(tab)[2..5] == ["58", "11", "9"] and job_cells(tab)[5..] == others
    expect printed(tab) == "60 0 0 0 0 0 0 0 0 0"
  }

  expect tab.is_visible("Ananya & Rohan: 486 cards in all.")
  expect tab.is_visible("Every card is approved. This order is ready for the press.")
  tab.click("Order")
  tab.click("Save to a file")

  shop = open_tab("/", browser: "shop")
  shop.add_file("order.json", "application/json", tab.downloads()[0].text().bytes)
  shop.click("Order")
  shop.type("Open a file", "order.json")
  shop.click("Print run")
  expect printed(shop) == "60 0 0 0 0 0 0 0 0 0"
}

test "Undo takes back one typed figure, which may be as large as is liked" {
  tab = open_tab("/?step=quantities")
  enter(tab, "Already printed: Envelopes", "100")
  enter(tab, english_main, "9007199254740993")
  tab.reload()
  expect printed(tab) == "9007199254740993 0 0 0 0 0 0 0 0 100"
  enter(tab, "Already printed: Envelopes", "0")
  enter(tab, english_main, "1")
  tab.click("Undo")
  expect printed(tab) == "9007199254740993 0 0 0 0 0 0 0 0 0"
  expect to_print(tab) == "0 98 25 32 25 98 32 69 98 162"
}

test "a figure that's being typed doesn't go to another card when another tab moves the rows" {
  (shop, family) = (open_tab("/?step=quantities"), open_tab("/?step=guests"))
  shop.type("Already printed: Mehndi in English", "20")
  family.click("Invite College friends to Mehndi")
  shop.click(css("h1"))
  expect printed(shop) == "0 0 0 0 0 0 0 0 0"
}
