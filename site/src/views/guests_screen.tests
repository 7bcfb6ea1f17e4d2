import csv
import test_tabs { css, open_tab, role }
import ./page_helpers { rows_in }

with test_tabs

test "the totals follow the ticks" {
  tab = open_tab("/?step=guests")
  expect tab.texts(css(".stats dt")) == ["Households", "Mehndi", "Sangeet", "Haldi", "Pheras"]
  expect tab.texts(css(".stats dd")) == ["142", "42", "102", "24", "142"]
  tab.click("Invite College friends to Haldi")
  tab.click("Invite Neighbours to Sangeet")
  expect tab.texts(css(".stats dd")) == ["142", "42", "42", "42", "142"]
}

test "a new group counts its lines and its unnamed households" {
  tab = open_tab("/?step=guests")
  tab.click("Add a group")
  expect tab.is_disabled("Save group")
  tab.type("Group name", "Temple")
  tab.click("Haldi")
  tab.type("Households, one to a line", "Pt. Joshi\n\nSmt. Vyas\n")
  tab.type("More households, to address by hand", "3")
  expect tab.is_visible("That makes 5 envelopes.")
  tab.click("Save group")
  expect tab.texts(css(".stats dd")) == ["147", "42", "102", "29", "142"]
  tab.click("Edit Temple")
  expect tab.value("Households, one to a line") == "Pt. Joshi\nSmt. Vyas"
}

test "a count that isn't one stops the form, and Cancel changes nothing" {
  tab = open_tab("/?step=guests")
  tab.click("Edit Neighbours")
  tab.type("More households, to address by hand", each("-1", "many"))
  tab.click("Save group")
  tab.click("Cancel")
  expect tab.is_disabled("Undo")
}

test "a group is changed in place, and can be removed" {
  tab = open_tab("/?step=guests")
  tab.click("Edit Neighbours")
  tab.type("More households, to address by hand", "")
  tab.click("Save group")
  expect tab.texts(css(".stats dd")) == ["84", "42", "44", "24", "84"]
  tab.click("Edit Close family")
  tab.click("Remove group")
  expect tab.texts(css(".stats dd")) == ["60", "18", "20", "0", "60"]
}

test "unticking an event that's on the main card brings a caution" {
  tab = open_tab("/?step=guests")
  expect tab.count(css(".cautions p")) == 0
  tab.click("Invite Neighbours to Pheras")
  expect tab.texts(css(".cautions p")) == [
    "The group “Neighbours” isn't invited to Pheras, but gets a card that mentions it (Main card).",
  ]
}

test "each row has its group's language, households and ticks" {
  tab = open_tab("/?step=guests")
  expect tab.texts(css(".groups tbody td"))
      .filter(cell => not cell.is_blank())
      .chunks(3)
      .map(cells => cells.join(" "))
    == [
      "Close family Hindi 24",
      "College friends English 18",
      "Neighbours Hindi 60",
      "Papa's office English 40",
    ]
  expect tab.is_checked("Invite Neighbours to Sangeet")
    and not tab.is_checked("Invite Neighbours to Haldi")
}

test "two events with one name can be told apart where guests are invited" {
  tab = open_tab("/?open=haldi")
  tab.type("Name in English", "Sangeet")
  tab.click("Guests")
  expect tab.texts(css(".stats dt"))
    == ["Households", "Mehndi", "Sangeet (1 of 2)", "Sangeet (2 of 2)", "Pheras"]
  tab.click("Invite College friends to Sangeet (2 of 2)")
  expect tab.texts(css(".stats dd")) == ["142", "42", "102", "42", "142"]
}

test "Escape doesn't throw away a list of names" {
  tab = open_tab("/?step=guests")
  tab.click("Add a group")
  tab.type("Households, one to a line", "Pt. Joshi\nSmt. Vyas")
  tab.press("escape")
  tab.click("Keep editing")
  expect tab.value("Households, one to a line") == "Pt. Joshi\nSmt. Vyas"
}

test "whatever was changed in a group's form, only Cancel leaves it without asking" {
  set_time_limit(120s)
  tab = open_tab("/")
  tab.click("Guests")
  tab.click("Edit Neighbours")
  (field, entry) = each(
    ("Group name", "Padosi"),
    ("Their cards are in", "English"),
    ("Households, one to a line", "Pt. Joshi"),
    ("More households, to address by hand", "7"),
  )
  tab.type(field, entry)
  typed = tab.value(field)
  tab.back()
  tab.press("escape")
  tab.click("Keep editing")
  expect tab.value(field) == typed

  tab.press("escape")
  tab.click("Discard")
  expect tab.count(css("dialog")) == 0 and tab.is_disabled("Undo")
}

test "a group's form that wasn't changed closes at once" {
  tab = open_tab("/?step=guests")
  tab.click(each("Add a group", "Edit Neighbours"))
  tab.press("escape")
  expect tab.count(css("dialog")) == 0
}

test "saving a group keeps what another tab did to it meanwhile" {
  set_time_limit(120s)
  (first, second) = (open_tab("/?step=guests"), open_tab("/?step=guests"))
  first.click("Edit Neighbours")
  second.click("Invite Neighbours to Haldi")
  second.click("Edit Neighbours")
  for (tab, added) in [(second, "Rao"), (first, "Iyer")] {
    tab.type("Households, one to a line", "{tab.value("Households, one to a line")}\n{added}")
    tab.click("Save group")
  }

  expect second.is_checked("Invite Neighbours to Haldi")
  expect second.texts(css(".stats dd")) == ["144", "42", "104", "86", "144"]
}

test "a group's form says who a changed line removes, and won't guess between namesakes" {
  tab = open_tab("/?step=guests")
  tab.click("Edit Neighbours")
  tab.type("Households, one to a line", "Sharma ji\nSharma ji")
  expect tab.has_text(css("dialog .alert"), "Saving removes श्री गोपाल जी शर्मा and 1 other.")
  tab.click("Save group")
  tab.click("Edit Neighbours")
  expect tab.count(css("dialog .alert")) == 0
  tab.type("Households, one to a line", "Sharma ji")
  expect tab.has_text(css("dialog .alert"), "Several households are called Sharma ji")
  expect tab.is_disabled("Save group")
}

test "the guest list is downloaded with every named household" {
  tab = open_tab("/?step=guests")
  tab.click("Download the guest list")
  rows = csv.rows(tab.downloads()[0].text(), ',')
  expect rows.size == 1 + 15
  expect rows[7] == ["Dr. Priya Iyer", "College friends", "English", "", "yes", "yes", "no", "yes"]
}

test "a choice that's taken back in a group's form doesn't undo another tab's" {
  set_time_limit(120s)
  (first, second) = (open_tab("/?step=guests"), open_tab("/?step=guests"))
  first.click("Edit Neighbours")
  for language in ["English", "Hindi"] {
    first.type("Their cards are in", language)
    first.click(role(:checkbox, "Haldi"))
  }

  second.click("Edit श्री गोपाल जी शर्मा")
  second.type("Their cards are in", "English")
  second.click(role(:checkbox, "Haldi"))
  second.click("Save household")
  first.click("Save group")
  expect rows_in(first, ".groups")[2] == "Neighbours | 1 English, 59 Hindi | 60 | 1 of 60"
}
