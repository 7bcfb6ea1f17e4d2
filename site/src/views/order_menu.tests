import test_tabs { BrowserTab, css, open_tab }
import ./page_helpers { approve, approved, open_approved_order }

with test_tabs

fn open_text(tab: BrowserTab, text: Str) {
  tab.add_file("order.json", "application/json", text.bytes)
  tab.click("Order")
  tab.type("Open a file", "order.json")
}

test "the printer opens the family's file, with its approvals" {
  family = open_tab("/?step=proofs")
  approve(family, "Haldi in Hindi")
  family.click("Close")
  family.click("Order")
  family.click("Save to a file")

  printer = open_tab("/", browser: "shop")
  open_text(printer, family.downloads()[0].text())
  printer.click("Proofs")
  expect printer.texts(css(".proof:has(.success) strong")) == ["Haldi in Hindi"]
}

test "a file that isn't a sound order changes nothing" {
  tab = open_tab("/?step=wording")
  open_text(tab, each("\{}", "hello", write_order(sample_order()).replace("haldi", "mehndi")))
  expect tab.is_visible("That file isn't an order from this page, so nothing was changed.")
  expect tab.is_disabled("Undo")
}

test "work isn't replaced without asking" {
  tab = open_tab("/?step=wording")
  tab.type("Named first in English", "Ira")
  tab.click("Start your own")
  tab.click("Cancel")
  expect tab.value("Named first in English") == "Ira"
  tab.click("Start your own")
  tab.click("Replace")
  expect tab.has_text(css(".empty"), "There are no events yet.")
    and not tab.is_visible("Start your own")
}

test "a saved order that can't be read is reported" {
  tab = open_tab("/?step=wording")
  tab.store(:unsent, "order", "damaged")
  expect tab.has_text(css(".alert.danger"), "couldn't be read")
}

test "the sample is adapted, replaced and seen again, and Undo brings the adapted one back" {
  set_time_limit(180s)
  notice = css(".sample-notice")
  tab = open_approved_order()
  expect tab.is_visible(notice)
  tab.click("Adapt this one")
  expect not tab.is_visible(notice) and approved(tab) == "9 of 9 approved"

  tab.click("Order")
  tab.click("Start a new order")
  expect tab.is_visible("Replace this order?")
  tab.click("Replace")
  expect tab.has_text(css(".empty"), "There are no events yet.")

  tab.click("Order")
  tab.click("See the sample")
  expect not tab.is_visible("Replace this order?")
  tab.click("a slip on its Sangeet card")
  expect tab.value("Date in Hindi") == "शुक्रवार, १६ फ़रवरी २०२७"
  expect approved(tab) == "0 of 9 approved"

  tab.click("Undo")
  tab.click("Undo")
  expect approved(tab) == "9 of 9 approved" and not tab.is_visible(notice)
}
