import test_tabs { css, open_tab, role }
import ./views/page_helpers { approve, approve_all, approved, job_rows, tally }

with test_tabs

test "README.md's example takes the sample from its wrong digit to the envelopes" {
  set_time_limit(180s)
  tab = open_tab("/")
  tab.click("a slip on its Sangeet card")
  expect tab.is_visible(
    "The dates differ: 19 February 2027 in English, but 16 February 2027 in Hindi."
  )
  tab.click("Make the Hindi “शुक्रवार, १९ फ़रवरी २०२७”")
  expect tab.is_visible("Both say Friday, 19 February 2027")

  expect approved(tab) == "0 of 9 approved"
  approve_all(tab)
  expect approved(tab) == "9 of 9 approved"

  tab.click("Print run")
  expect tab.is_visible("Ananya & Rohan: 546 cards in all.")
  expect tab.is_enabled("Print the job sheet")
  expect job_rows(tab).map(row => row.to_print).join(" ") == "69 98 25 32 25 98 32 69 98 162"
  tab.click("Download as CSV")
  expect tab.downloads()[0].text().lines()[1..].map(line => line.replace(",", " | "))
    == job_rows(tab).map(row => row.line())

  tab.click("Envelopes")
  expect tab.texts(css(".pile hgroup p"))
    == [24, 18, 60, 40].map(size => "{size} envelopes, 0 stuffed")
  tab.click("58 to address by hand")
  expect tally(tab) == "58 of 142 stuffed"
}

test "what's typed is still there after a reload" {
  tab = open_tab("/")
  tab.type("Venue in English", "The terrace")
  tab.reload()
  expect tab.value("Venue in English") == "The terrace"
}

test "Undo takes back one field's typing at a time" {
  tab = open_tab("/?open=pheras")
  tab.type("Name in English", "Viv")
  tab.type("Name in English", "Vivah")
  tab.type("Name in Hindi", "विवाह")
  tab.click("Undo")
  expect tab.texts(css(".line-title")) == ["Vivah", "पाणिग्रहण संस्कार"]
  tab.click("Undo")
  expect tab.value("Name in English") == "Pheras" and tab.is_disabled("Undo")
  tab.click("Redo")
  expect tab.value("Name in English") == "Vivah"
}

test "two tabs share the order, and Undo can't erase the other's work" {
  (first, second) = (open_tab("/?open=haldi"), open_tab("/?open=haldi"))
  first.type("Venue in English", "The terrace")
  second.type("Venue in Hindi", "छत")
  expect first.texts(css(".line-venue")) == ["The terrace", "छत"]
  expect first.is_disabled("Undo")
}

test "a family with only English cards takes a new order all the way to the press" {
  set_time_limit(120s)
  tab = open_tab("/")
  tab.click("Start your own")
  for step in ["Proofs", "Print run", "Envelopes"] {
    tab.click(step)
    expect tab.has_text(css("main"), "until you've added some guests.")
  }

  tab.click("Events")
  tab.click("Add an event")
  tab.click("Reception")
  tab.type("Date in English", "Saturday 27 November 2027")
  tab.type("Time in English", "8 pm")
  tab.type("Venue in English", "The Club")
  tab.click("Next: Wording")
  tab.type("Named first in English", "Ira")
  tab.type("Named second in English", "Dev")
  tab.click("Next: Guests")
  tab.click("Add a group")
  tab.type("Group name", "Everyone")
  tab.click(role(:checkbox, "Reception"))
  tab.type("More households, to address by hand", "101")
  tab.click("Save group")
  tab.click("Next: Proofs")
  approve(tab, "Main card in English")
  tab.click("Next proof")
  tab.double_click("Approve this card")
  tab.click("Close")
  tab.click("Next: Print run")
  expect tab.is_visible("Ira & Dev: 234 cards in all.") and tab.is_enabled("Print the job sheet")
}

test "no screen gives the bare name of an event that shares it" {
  set_time_limit(120s)
  tab = open_tab("/?open=haldi")
  tab.type("Name in English", "Pheras")
  for target in [
    "Events", "Guests", "Edit Neighbours", "Cancel", "Proofs", "Print run", "Envelopes",
  ] {
    tab.click(target)
    shown =
      tab.texts(css(":is(button:not(.proof), strong, th, td, dt, label, .cautions p, .pile li)"))
    expect shown.any(text => text.contains("Pheras (2 of 2)"))
    for text in shown { expect not text.replace("Pheras (", "").contains("Pheras") }
  }
}

test "every step fits a phone and a tablet" {
  set_time_limit(120s)
  tab = open_tab("/")
  tab.resize(each(360, 700, 768, 800), 800)
  for step in Step.all {
    tab.click(role(:link, step.label))
    expect not tab.overflows_horizontally(css("html"))
  }

  tab.click("Order")
  expect not tab.overflows_horizontally(css(".order-menu"))
}

test "the next step opens at its top" {
  tab = open_tab("/")
  tab.click("Next: Wording")
  expect tab.bounding_box(css("h1")).y > 60.0
}

test "random use breaks nothing" {
  set_time_limit(5m)
  open_tab("/?step={Step.all[each(0..6)].name}").run_random_steps(40)
}
