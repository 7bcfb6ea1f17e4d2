import csv
import test_tabs { BrowserTab, css, open_tab }
import ../order/fixtures { order_with_old_ticks }
import ./page_helpers {
  counts, job_rows, open_approved_order, open_corrected_order, rows_in, tally, toggle_invitation,
  type_at,
}

with test_tabs

fn contents(tab: BrowserTab, group: Str) -> Text {
  tab.texts(css("[aria-label=\"{group}\"] :is(li, .pocket)")).join(", ")
}

test "each group's envelope has its own inserts, in its own language" {
  tab = open_tab("/?step=envelopes")
  expect contents(tab, "Close family")
    == "1. Main card, 2. Mehndi, 3. Sangeet, 4. Haldi, 5. Pheras, All in Hindi"
  expect contents(tab, "College friends")
    == "1. Main card, 2. Mehndi, 3. Sangeet, 4. Pheras, All in English"
  expect contents(tab, "Neighbours") == "1. Main card, 2. Sangeet, 3. Pheras, All in Hindi"
  expect contents(tab, "Papa's office") == "1. Main card, 2. Pheras, All in English"
}

test "a search shows what one household gets, and the guide is still printed whole" {
  tab = open_tab("/?step=envelopes")
  tab.type("Find a household", "Sherlock")
  expect tab.is_visible("No household has that name.")
  tab.type("Find a household", "menon")
  expect tab.texts(css(".pile :is(h2, label)")) == ["Papa's office", "Justice (Retd.) Leela Menon"]
  tab.click("Print the guide")
  expect tab.count(css(".pile")) == 4
}

test "a tick lasts until its envelope needs other cards" {
  tab = open_tab("/?step=envelopes")
  tab.click("Dr. Priya Iyer")
  tab.click("58 to address by hand")
  tab.visit("/")
  tab.press_in("Move Mehndi", "space")
  tab.press("right")
  tab.press("space")
  tab.click("Envelopes")
  expect tab.texts(css(".tally")) == ["59 of 142 stuffed"]

  tab.click("Guests")
  tab.click("Invite College friends to Haldi")
  tab.click("Envelopes")
  expect tab.texts(css(".tally")) == ["58 of 142 stuffed"] and not tab.is_checked("Dr. Priya Iyer")
}

test "two households with one name are ticked separately" {
  tab = open_tab("/?step=guests")
  tab.click("Edit Neighbours")
  tab.type("Households, one to a line", "Sharma ji\nSharma ji")
  tab.type("Their cards are in", "English")
  tab.click("Save group")
  tab.click("Envelopes")
  tab.click(css("[aria-label=Neighbours] label:first-of-type input"))
  expect tab.is_visible("60 envelopes, 1 stuffed")
  expect contents(tab, "Neighbours").ends_with("All in English")
}

test "two events with one name have the same numbers in the guide and the print run" {
  tab = open_tab("/?open=sangeet")
  tab.type("Name in English", "Pheras")
  tab.click("Envelopes")
  expect contents(tab, "Papa's office") == "1. Main card, 2. Pheras (2 of 2), All in English"
  tab.click("Print run")
  jobs = job_rows(tab).map(row => row.line())
  expect jobs[4] == "Pheras (1 of 2) in English | Indigo | 18 | 7 | 0 | 25"
  expect jobs[7] == "Pheras (2 of 2) in English | Vermilion | 58 | 11 | 0 | 69"
}

test "a removed event leaves every envelope" {
  tab = open_tab("/?open=sangeet")
  tab.click("Remove Sangeet")
  tab.click("Remove")
  tab.click("Envelopes")
  expect contents(tab, "Neighbours") == "1. Main card, 2. Pheras, All in Hindi"
}

test "the list has a row for every envelope" {
  tab = open_tab("/?step=envelopes")
  tab.click("Download the list")
  rows = csv.rows(tab.downloads()[0].text(), ',')
  expect rows.size == 1 + 142
  expect rows[26] == [
    "Mr & Mrs D'Souza",
    "College friends",
    "English",
    "Main card + Mehndi + Sangeet + Pheras",
    "",
  ]
  expect rows[43]
    == ["श्री गोपाल जी शर्मा", "Neighbours", "Hindi", "Main card + Sangeet + Pheras", ""]
}

test "a tick can be taken off" {
  tab = open_tab("/?step=envelopes")
  for expected in ["37 of 142 stuffed", "0 of 142 stuffed"] {
    tab.click("37 to address by hand")
    expect tab.is_visible(expected)
  }
}

test "each insert is drawn on its own stock" {
  expect open_tab("/?step=envelopes").texts(css("li.paper-turmeric")) == ["4. Haldi"]
}

test "a search finds a household despite a space after its name" {
  tab = open_tab("/?step=envelopes")
  tab.type("Find a household", "Iyer ")
  expect tab.texts(css(".checklist label")) == ["Dr. Priya Iyer"]
}

test "a tick counts only while the envelope's cards read as they did" {
  set_time_limit(120s)
  tab = open_corrected_order()
  tab.click("Envelopes")
  for line in ["Dr. Priya Iyer", "Justice (Retd.) Leela Menon", "58 to address by hand"] {
    tab.click(line)
  }

  expect tab.is_visible("60 of 142 stuffed")
  type_at(tab, "/?open=mehndi", "Venue in Hindi", "छत")
  expect tally(tab) == "60 of 142 stuffed"
  type_at(tab, "/?open=mehndi", "Venue in English", "The terrace")
  expect tally(tab) == "59 of 142 stuffed"
  tab.reload()
  expect tab.is_visible("59 of 142 stuffed") and not tab.is_checked("Dr. Priya Iyer")
  expect tab.texts(css(".checklist label:has(small)")) == ["Dr. Priya Iyer Replace: Mehndi"]

  old_venue = "Agarwal Niwas\n14 Civil Lines, Jaipur"
  type_at(tab, "/?open=mehndi", "Venue in English", old_venue)
  expect tally(tab) == "60 of 142 stuffed"
  expect tab.count(css(".checklist small")) == 0
  type_at(tab, "/?step=wording", "Closing in English", "Do come")
  expect tally(tab) == "58 of 142 stuffed"

  tab.visit("/?open=pheras")
  tab.click("Rose")
  tab.click("Envelopes")
  expect tab.is_visible("0 of 142 stuffed")
  expect tab.texts(css(".checklist small"))
    == ["Replace: Main card, Pheras", "Replace: Pheras", "Replace: Main card, Pheras"]

  tab.click("Dr. Priya Iyer")
  expect tab.is_visible("1 of 142 stuffed") and tab.count(css(".checklist small")) == 2
}

test "an envelope that was given another insert isn't stuffed once that's taken away again" {
  tab = open_tab("/?step=envelopes")
  for _ in 0..2 {
    tab.click("Dr. Priya Iyer")
    expect tab.is_visible("1 of 142 stuffed")
    tab.click("Guests")
    tab.click("Invite College friends to Haldi")
    tab.click("Envelopes")
    expect tab.is_visible("0 of 142 stuffed")
  }
}

test "a tick that an older page saved lapses at the first change to its cards" {
  tab = open_tab("/?step=envelopes")
  tab.store(:unsent, "order", order_with_old_ticks)
  tab.reload()
  expect tab.is_visible("4 of 5 stuffed")
  type_at(tab, "/", "Venue in English", "The Club")
  expect tally(tab) == "0 of 5 stuffed"
  tab.reload()
  expect tab.texts(css(".checklist label"))
    == ["Rao Replace: Haldi", "Iyer", "3 to address by hand Replace: Haldi"]
  type_at(tab, "/", "Venue in English", "Home")
  expect tally(tab) == "4 of 5 stuffed"
}

test "two tabs keep each other's ticks, and a change in one unticks a line in the other" {
  (first, second) = (open_tab("/?step=envelopes"), open_tab("/?step=envelopes"))
  first.click("Dr. Priya Iyer")
  second.click("37 to address by hand")
  expect first.is_visible("38 of 142 stuffed")
  second.visit("/?open=mehndi")
  second.click("Rose")
  expect first.is_visible("37 of 142 stuffed")
}

test "two households' exceptions reach the counts, the proofs, the piles and their group's box" {
  set_time_limit(180s)
  tab = open_approved_order()
  toggle_invitation(tab, "Dr. Priya Iyer", "Haldi")
  tab.click("Edit Mr Arjun Chowdhury")
  tab.type("Their cards are in", "Hindi")
  tab.click("Save household")
  expect counts(tab)
    == ["Main card 57 / 85", "Mehndi 17 / 25", "Sangeet 17 / 85", "Haldi 1 / 24", "Pheras 57 / 85"]
  expect job_rows(tab).any(row => row.line() == "Haldi in English | Turmeric | 1 | 6 | 0 | 7")
  expect tab.is_visible("1 card still to approve") and tab.is_disabled("Print the job sheet")
  tab.click("Proofs")
  expect tab.texts(css(".tally")) == ["9 of 10 approved"]

  tab.click("Envelopes")
  expect tab.texts(css("[aria-label^=College] hgroup p"))
    == ["16 envelopes, 0 stuffed", "1 envelope, 0 stuffed", "1 envelope, 0 stuffed"]
  expect contents(tab, "College friends, pile 2 of 3")
    == "1. Main card, 2. Mehndi, 3. Sangeet, 4. Haldi, 5. Pheras, All in English"
  tab.type("Find a household", "Arjun")
  expect tab.texts(css(".pile :is(h2, .pocket, label)"))
    == ["College friends, pile 3 of 3", "All in Hindi", "Mr Arjun Chowdhury"]

  tab.click("Guests")
  expect rows_in(tab, ".groups")[1] == "College friends | 17 English, 1 Hindi | 18 | 1 of 18"
  tab.click("Invite College friends to Haldi")
  expect rows_in(tab, ".groups")[1] == "College friends | 17 English, 1 Hindi | 18"
  expect rows_in(tab, ".households")[9]
    == "Mr Arjun Chowdhury | College friends | Hindi | Mehndi, Sangeet, Haldi, Pheras"
  expect counts(tab)[3] == "Haldi 17 / 25"
}
