import test_tabs { BrowserTab, css, open_tab }
import ./page_helpers {
  approved, job_rows, open_approved_order, open_printed_order, toggle_invitation,
}

with test_tabs

fn enter(tab: BrowserTab, field: Str, entry: Str) {
  tab.type(field, entry)
  tab.press("enter")
}

// Each row's Already printed.
fn printed(tab: BrowserTab) -> Text { job_rows(tab).map(row => row.printed).join(" ") }

// Each row's To print, which is in bold.
fn to_print(tab: BrowserTab) -> Text { tab.texts(css("td strong")).join(" ") }

test "each card's run is its envelopes, a tenth more, and five extras" {
  tab = open_tab("/?step=quantities")
  expect job_rows(tab).map(row => row.line()) == [
    "Main card in English | Ivory | 58 | 11 | 0 | 69",
    "Main card in Hindi | Ivory | 84 | 14 | 0 | 98",
    "Mehndi in English | Henna | 18 | 7 | 0 | 25",
    "Mehndi in Hindi | Henna | 24 | 8 | 0 | 32",
    "Sangeet in English | Indigo | 18 | 7 | 0 | 25",
    "Sangeet in Hindi | Indigo | 84 | 14 | 0 | 98",
    "Haldi in Hindi | Turmeric | 24 | 8 | 0 | 32",
    "Pheras in English | Vermilion | 58 | 11 | 0 | 69",
    "Pheras in Hindi | Vermilion | 84 | 14 | 0 | 98",
    "Envelopes | Vermilion | 142 | 20 | 0 | 162",
  ]
  expect tab.is_visible("Ananya & Rohan: 546 cards in all.")
}

test "the runs follow the spares, and a batch of none is refused" {
  tab = open_tab("/?step=quantities")
  for (field, entry) in [
    ("Spares, in percent", "25"),
    ("Extras of each card", "0"),
    ("Round up to batches of", "10"),
    ("Round up to batches of", "0"),
  ] {
    enter(tab, field, entry)
  }

  expect to_print(tab) == "80 110 30 30 30 110 30 80 110 180"
  expect job_rows(tab)[0].line() == "Main card in English | Ivory | 58 | 22 | 0 | 80"
}

test "spares beyond their limits are refused, and 100 percent doubles each run" {
  set_time_limit(180s)
  tab = open_approved_order()
  tab.click("Print run")
  for (field, entry, kept) in [
    ("Spares, in percent", "101", "10"),
    ("Extras of each card", "10000", "5"),
    ("Round up to batches of", "10000", "1"),
  ] {
    enter(tab, field, entry)
    tab.click(css("h1"))
    expect tab.value(field) == kept and tab.is_visible("Ananya & Rohan: 546 cards in all.")
  }

  enter(tab, "Spares, in percent", "100")
  enter(tab, "Extras of each card", "0")
  expect to_print(tab) == "116 168 36 48 36 168 48 116 168 284"
  expect tab.is_visible("Ananya & Rohan: 904 cards in all.")
}

test "nothing goes to the printer before it's approved" {
  tab = open_tab("/?step=quantities")
  expect tab.is_visible("9 cards still to approve")
  expect tab.is_disabled("Print the job sheet") and tab.is_disabled("Download as CSV")
  expect tab.is_disabled("Mark all as printed")
}

test "an approved order has a job sheet, until a guest needs a card that nobody has read" {
  set_time_limit(120s)
  tab = open_approved_order()
  tab.click("Print run")
  tab.click("Download as CSV")
  lines = tab.downloads()[0].text().lines().map(line => "{line}")
  expect lines.size == 11 and lines[7] == "Haldi in Hindi,Turmeric,24,8,0,32"
  tab.set_printing(true)
  expect tab.is_visible("Haldi in Hindi: 32 to print")
  expect tab.texts(css(".verdict")).count(verdict => verdict.starts_with("Approved by Sunita")) == 9
  tab.set_printing(false)

  tab.click("Guests")
  tab.click("Invite College friends to Haldi")
  tab.click("Print run")
  expect tab.is_visible("1 card still to approve") and tab.is_disabled("Print the job sheet")
}

const english_main = "Already printed: Main card in English"

test "a typed figure changes just its own row, and goes into the order's file" {
  set_time_limit(180s)
  tab = open_approved_order()
  tab.click("Print run")
  others = job_rows(tab)[1..].list()
  enter(tab, english_main, "200")
  expect job_rows(tab)[0].line() == "Main card in English | Ivory | 58 | 142 | 200 | 0"
  for entry in ["60", "-1", "2.5", "sixty", "", "9223372036854775808"] {
    enter(tab, english_main, entry)
    tab.click(css("h1"))
    expect job_rows(tab)[0].line() == "Main card in English | Ivory | 58 | 11 | 60 | 9"
    expect job_rows(tab)[1..] == others
    expect printed(tab) == "60 0 0 0 0 0 0 0 0 0"
  }

  expect tab.is_visible("Ananya & Rohan: 486 cards in all.")
  expect tab.is_visible("Every card is approved. This order is ready for the press.")
  tab.click("Order")
  tab.click("Save to a file")

  shop = open_tab("/", browser: "shop")
  shop.add_file("order.json", "application/json", tab.downloads()[0].text().bytes)
  shop.click("Order")
  shop.type("Open a file", "order.json")
  shop.click("Print run")
  expect printed(shop) == "60 0 0 0 0 0 0 0 0 0"
}

test "Undo takes back one typed figure, which may be as large as is liked" {
  tab = open_tab("/?step=quantities")
  enter(tab, "Already printed: Envelopes", "100")
  enter(tab, english_main, "9007199254740993")
  tab.reload()
  expect printed(tab) == "9007199254740993 0 0 0 0 0 0 0 0 100"
  enter(tab, "Already printed: Envelopes", "0")
  enter(tab, english_main, "1")
  tab.click("Undo")
  expect printed(tab) == "9007199254740993 0 0 0 0 0 0 0 0 0"
  expect to_print(tab) == "0 98 25 32 25 98 32 69 98 162"
}

test "a figure that's being typed doesn't go to another card when another tab moves the rows" {
  (shop, family) = (open_tab("/?step=quantities"), open_tab("/?step=guests"))
  shop.type("Already printed: Mehndi in English", "20")
  family.click("Invite College friends to Mehndi")
  shop.click(css("h1"))
  expect printed(shop) == "0 0 0 0 0 0 0 0 0"
}

const first_run = "69 98 25 32 25 98 32 69 98 162"

test "marking all as printed leaves nothing to print, however often it's pressed" {
  set_time_limit(180s)
  tab = open_printed_order()
  expect printed(tab) == first_run and to_print(tab) == "0 0 0 0 0 0 0 0 0 0"
  expect tab.is_visible("Ananya & Rohan: 0 cards in all.")
  tab.click("Undo")
  expect tab.is_visible("Ananya & Rohan: 546 cards in all.") and to_print(tab) == first_run
  tab.click("Mark all as printed")
  tab.click("Mark all as printed")
  tab.reload()
  expect printed(tab) == first_run and to_print(tab) == "0 0 0 0 0 0 0 0 0 0"
}

test "more guests need only a top-up, in whole batches, on the screen and on both sheets" {
  set_time_limit(180s)
  tab = open_printed_order()
  tab.click("Guests")
  tab.click("Edit Neighbours")
  tab.type("More households, to address by hand", "78")
  tab.click("Save group")
  tab.click("Print run")
  expect printed(tab) == first_run and to_print(tab) == "0 22 0 0 0 22 0 0 22 22"
  expect tab.is_visible("Ananya & Rohan: 66 cards in all.")

  tab.click("Download as CSV")
  lines = tab.downloads()[0].text().lines().map(line => "{line}")
  expect lines.size == 11 and lines[0].ends_with("For guests,Spares,Already printed,To print")
  expect lines[2] == "Main card in Hindi,Ivory,104,16,98,22"
  expect lines[10] == "Envelopes,Vermilion,162,22,162,22"

  tab.set_printing(true)
  expect tab.texts(css("th"))[3..6] == ["Spares", "Already printed", "To print"]
  expect tab.texts(css("td:has(input)")).join(" ") == first_run
  expect tab.is_visible("Main card in Hindi: 22 to print")
  tab.set_printing(false)

  enter(tab, "Round up to batches of", "25")
  expect to_print(tab) == "0 25 0 0 0 25 0 0 25 25"
  expect job_rows(tab)[1].line() == "Main card in Hindi | Ivory | 104 | 19 | 98 | 25"
  enter(tab, "Round up to batches of", "1")
  enter(tab, "Spares, in percent", "0")
  enter(tab, "Extras of each card", "0")
  expect printed(tab) == first_run and to_print(tab) == "0 6 0 0 0 6 0 0 6 0"
  tab.click("Mark all as printed")
  expect printed(tab) == "69 104 25 32 25 104 32 69 104 162"
}

test "a new card starts at 0 and waits for approval, and one that comes back has its figure" {
  set_time_limit(180s)
  tab = open_printed_order()
  toggle_invitation(tab, "Dr. Priya Iyer", "Haldi")
  tab.click("Print run")
  expect job_rows(tab)[6].line() == "Haldi in English | Turmeric | 1 | 6 | 0 | 7"
  expect tab.is_disabled("Mark all as printed") and tab.is_disabled("Print the job sheet")

  for is_invited in [false, true] {
    tab.click("Guests")
    tab.click("Invite College friends to Mehndi")
    tab.click("Print run")
    expect tab.is_visible("Mehndi in English") == is_invited
  }

  expect printed(tab) == "69 98 25 32 25 98 0 32 69 98 162"
  expect to_print(tab) == "0 0 0 0 0 0 7 0 0 0 0"
}

test "a card that's changed after it was printed is asked for again, unless its old copies will do" {
  set_time_limit(180s)
  tab = open_printed_order()
  tab.visit("/?open=mehndi")
  tab.type("Venue in English", "The terrace")
  tab.click("Print run")
  expect printed(tab) == "69 98 0 32 25 98 32 69 98 162" and to_print(tab) == "0 0 25 0 0 0 0 0 0 0"
  expect tab.texts(css(".outdated")) == [
    "Mehndi in English has changed since it was printed, so Already printed leaves out 25 old copies.",
  ]

  enter(tab, "Already printed: Mehndi in English", "25")
  expect to_print(tab) == "0 0 0 0 0 0 0 0 0 0" and tab.count(css(".outdated")) == 0
}

test "removing an event that's on the printed main card asks for that again, until it's undone" {
  set_time_limit(180s)
  tab = open_printed_order()
  tab.visit("/?open=pheras")
  tab.click("Remove Pheras")
  tab.click("Remove")
  expect approved(tab) == "5 of 7 approved"
  tab.click("Print run")
  expect job_rows(tab).filter(row => row.to_print != "0").map(row => "{row.item}: {row.to_print}")
    == ["Main card in English: 69", "Main card in Hindi: 98"]
  expect job_rows(tab).last()?.line() == "Envelopes | Vermilion | 142 | 20 | 162 | 0"
  expect tab.is_visible("Ananya & Rohan: 167 cards in all.")
  expect tab.texts(css(".outdated")) == [
    "Main card in English has changed since it was printed, so Already printed leaves out 69 old copies.",
    "Main card in Hindi has changed since it was printed, so Already printed leaves out 98 old copies.",
  ]

  tab.click("Undo")
  expect tab.is_visible("Ananya & Rohan: 0 cards in all.") and tab.count(css(".outdated")) == 0
  expect approved(tab) == "9 of 9 approved"
}
