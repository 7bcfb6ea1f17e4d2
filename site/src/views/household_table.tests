import test_tabs { css, open_tab, role }
import ./page_helpers { add_households, open_corrected_order, rows_in, tally, toggle_invitation }

with test_tabs

test "a household is found, and starts with its group's language and events" {
  tab = open_tab("/?step=guests")
  expect rows_in(tab, ".households").size == 15
  tab.type("Find a household", "iyer")
  expect rows_in(tab, ".households")
    == ["Dr. Priya Iyer | College friends | English | Mehndi, Sangeet, Pheras"]
}

test "a correction keeps a tick, and another set of cards suspends it" {
  set_time_limit(120s)
  tab = open_corrected_order()
  tab.click("Envelopes")
  tab.click("Dr. Priya Iyer")
  tab.click("Ms Fatima Shaikh")
  tab.click("Guests")
  tab.click("Edit Ms Fatima Shaikh")
  tab.type("Name on the envelope", "Ms Fatima Sheikh")
  tab.type("Postal address", "4 Hill Road")
  tab.click("Save household")
  expect tally(tab) == "2 of 142 stuffed" and tab.has_text(css(".piles"), "Ms Fatima Sheikh")

  toggle_invitation(tab, "Dr. Priya Iyer", "Mehndi")
  expect tally(tab) == "1 of 142 stuffed"
  tab.reload()
  expect tally(tab) == "1 of 142 stuffed"
  toggle_invitation(tab, "Dr. Priya Iyer", "Mehndi")
  expect tally(tab) == "2 of 142 stuffed"
}

test "a household that would read about an event that it's left out of is named" {
  tab = open_corrected_order()
  toggle_invitation(tab, "श्रीमती शांति देवी गोयल", "Sangeet")
  expect tab.texts(css(".cautions p")) == [
    "In “Close family”, श्रीमती शांति देवी गोयल isn't invited to Sangeet, but gets a card that mentions it (Haldi).",
  ]
}

test "removing a household leaves its namesake with its own details, and without its tick" {
  set_time_limit(120s)
  tab = open_corrected_order()
  add_households(tab, "Papa's office", "Ramesh Gupta\nRamesh Gupta")
  tab.type("Find a household", "Ramesh")
  tab.click(css(".households tr:has(button) + tr button"))
  tab.type("Postal address", "Kota")
  tab.click(role(:checkbox, "Sangeet"))
  tab.click("Save household")
  tab.click("Envelopes")
  tab.click(role(:checkbox, "Ramesh Gupta"))
  expect tally(tab) == "1 of 144 stuffed"

  tab.click("Guests")
  tab.click("Edit Ramesh Gupta")
  tab.click("Remove household")
  tab.type("Find a household", "Ramesh")
  expect rows_in(tab, ".households")
    == ["Ramesh Gupta | Kota | Papa's office | English | Sangeet, Pheras"]
  expect tally(tab) == "0 of 143 stuffed"
}

test "a group's form shows where its households differ, and sets only what's chosen in it" {
  set_time_limit(120s)
  tab = open_tab("/?step=guests")
  tab.click("Edit Dr. Priya Iyer")
  tab.type("Their cards are in", "Hindi")
  tab.click(role(:checkbox, "Haldi"))
  tab.click("Save household")
  add_households(tab, "College friends", "Mr Sen")
  expect rows_in(tab, ".groups")[1] == "College friends | 18 English, 1 Hindi | 19 | 1 of 19"

  tab.click("Edit College friends")
  expect tab.texts(css("dialog .invitation")) == ["Mehndi", "Sangeet", "Haldi 1 of 19", "Pheras"]
  tab.type("Their cards are in", "English")
  tab.click("Save group")
  expect rows_in(tab, ".groups")[1] == "College friends | English | 19 | 1 of 19"

  tab.click("Edit College friends")
  tab.click(role(:checkbox, "Haldi"))
  tab.click("Save group")
  expect tab.texts(css(".stats dd")) == ["143", "43", "103", "43", "143"]
}

test "a household's form needs a name, and Escape asks first" {
  tab = open_tab("/?step=guests")
  tab.click("Edit Dr. Priya Iyer")
  tab.type("Name on the envelope", " ")
  expect tab.is_disabled("Save household")
  tab.press("escape")
  tab.click("Discard")
  expect tab.count(css("dialog")) == 0 and tab.is_disabled("Undo")
}

test "saving a household keeps what another tab did to it, and doesn't bring it back" {
  set_time_limit(120s)
  (first, second) = (open_tab("/?step=guests"), open_tab("/?step=guests"))
  first.click("Edit Dr. Priya Iyer")
  toggle_invitation(second, "Dr. Priya Iyer", "Haldi")
  first.type("Postal address", "Pune")
  first.click("Save household")
  expect rows_in(second, ".households")[6]
    == "Dr. Priya Iyer | Pune | College friends | English | Mehndi, Sangeet, Haldi, Pheras"

  for tab in [first, second] { tab.click("Edit Dr. Priya Iyer, Pune") }

  second.click("Remove household")
  first.click("Save household")
  expect first.is_visible("Dr. Priya Iyer has been removed in another tab, so nothing was saved.")
  expect first.texts(css(".stats dd"))[0] == "141"
}
