import csv
import test_tabs { BrowserTab, css, open_tab, role }
import ../lists/examples { ajmer_row, faulty, mamas_side }
import ./page_helpers {
  add_households, counts, open_approved_order, open_corrected_order, open_printed_order, rows_in,
  tally,
}

with test_tabs

fn preview_file(tab: BrowserTab, bytes: [u8]) {
  tab.click("Guests")
  tab.click("Import a list")
  tab.add_file("guests.csv", "text/csv", bytes)
  tab.type("Choose a CSV file", "guests.csv")
}

fn summary(tab: BrowserTab) -> Text { tab.texts(css("h3[role=status]"))[0] }

fn households(tab: BrowserTab) -> Text { tab.texts(css(".stats dd"))[0] }

fn found(tab: BrowserTab, search: Str) -> List<Text> {
  tab.click("Guests")
  tab.type("Find a household", search)
  rows_in(tab, ".households")
}

const remove = "Remove those who aren't in this list"

test "a file is previewed, imported, and taken back by one Undo" {
  set_time_limit(180s)
  tab = open_corrected_order()
  preview_file(tab, mamas_side)
  expect summary(tab) == "3 added, 1 changed, 0 removed"
  expect tab.texts(css("dialog .note")) == ["Ignored: Phone.", "New groups: Mama's side."]
  expect rows_in(tab, ".people") == [
    "Changed | Dr. Priya Iyer | College friends | Taken off Mehndi Address: Pune (was none)",
    "Added | Col. R. S. Rathore, VSM | Mama's side | English: Sangeet, Pheras 12 Bani Park Jaipur",
    "Added | श्री रमेश गुप्ता | Mama's side | Hindi: Mehndi, Sangeet, Haldi, Pheras अजमेर",
    "Added | श्री रमेश गुप्ता | Mama's side | Hindi: Pheras कोटा",
  ]
  expect rows_in(tab, ".quantities")[2] == "Mehndi in English | 25 | 24"
  expect households(tab) == "142"

  tab.click("Confirm the import")
  expect households(tab) == "145"
  expect counts(tab)
    == ["Main card 59 / 86", "Mehndi 17 / 25", "Sangeet 19 / 85", "Haldi 0 / 25", "Pheras 59 / 86"]
  tab.click("Envelopes")
  tab.type("Find a household", "Rathore")
  expect tab.texts(css(".address")) == ["12 Bani Park Jaipur"]
  expect tab.bounding_box(css(".address")).height > 30.0
  tab.click("Download the list")
  expect csv.rows(tab.downloads()[0].text(), ',')[143] == [
    "Col. R. S. Rathore, VSM",
    "Mama's side",
    "English",
    "Main card + Sangeet + Pheras",
    "12 Bani Park\nJaipur",
  ]

  tab.click("Guests")
  tab.click("Undo")
  expect households(tab) == "142" and rows_in(tab, ".groups").size == 4
}

test "a list imported again changes nothing, and removes only when it's asked to" {
  set_time_limit(180s)
  tab = open_corrected_order()
  preview_file(tab, mamas_side)
  tab.click("Confirm the import")
  tab.click("Envelopes")
  tab.click("Col. R. S. Rathore, VSM, 12 Bani Park, Jaipur")
  tab.click("श्री रमेश गुप्ता, कोटा")
  (saved, shorter) = (tab.stored(:unsent, "order"), mamas_side.replace(ajmer_row, ""))
  for file in [Text(mamas_side), shorter] {
    preview_file(tab, file)
    expect summary(tab) == "0 added, 0 changed, 0 removed"
    tab.click("Confirm the import")
    expect saved is not none and tab.stored(:unsent, "order") == saved
  }

  preview_file(tab, shorter)
  tab.click(remove)
  expect summary(tab) == "0 added, 0 changed, 6 removed"
  tab.click("Confirm the import")
  expect rows_in(tab, ".groups")[1] == "College friends | English | 13 | 12 of 13"
  expect found(tab, "रमेश") == ["श्री रमेश गुप्ता | कोटा | Mama's side | Hindi | Pheras"]
  expect tally(tab) == "2 of 139 stuffed" and tab.is_visible("12 to address by hand")
}

test "a list with problems shows them all, and can't be confirmed" {
  tab = open_tab("/")
  preview_file(tab, faulty)
  expect tab.texts(css(".problems td:first-child:not(:empty)")) == ["3", "4", "6", "7", "8"]
  expect rows_in(tab, ".problems")[1] == "4 | The language “Gujarati” isn't English or Hindi."
  expect tab.is_disabled("Confirm the import")
  tab.click("Cancel")
  expect households(tab) == "142" and tab.is_disabled("Undo")
}

test "a file that can't be read is refused, with advice" {
  tab = open_tab("/")
  preview_file(tab, each(concat(["Name\nJos", [u8(0xe9)]]), concat(["Name\n\"Sen\nDas"])))
  expect tab.has_text(role(:alert), "save it as CSV UTF-8")
  expect not tab.is_visible("Confirm the import")
}

test "pasted cells have a column that's ignored until its meaning is chosen" {
  set_time_limit(120s)
  tab = open_corrected_order()
  tab.click("Guests")
  tab.click("Import a list")
  tab.paste(
    "Or paste cells from a spreadsheet",
    "Household\tGroup\tTurmeric day\nMs Neha Agrawal\tCollege friends\t✓\nMs Neha Agarwal\tCollege friends\t\n",
  )
  expect tab.is_visible("Ignored: Turmeric day.")
    and summary(tab) == "1 added, 0 changed, 0 removed"
  tab.type("Meaning of Turmeric day", "Haldi")
  expect tab.texts(css("dialog .note")) == [
    "No column for: Mehndi, Sangeet, Pheras. Those invitations stay as they are, and a new household takes its group's.",
  ]
  tab.click("Confirm the import")
  expect households(tab) == "143"
  expect found(tab, "Neha") == [
    "Ms Neha Agrawal | College friends | English | Mehndi, Sangeet, Haldi, Pheras",
    "Ms Neha Agarwal | College friends | English | Mehndi, Sangeet, Pheras",
  ]
}

test "a downloaded list runs no formula, and imports without changing anyone" {
  set_time_limit(180s)
  tab = open_corrected_order()
  add_households(tab, "Neighbours", "- Rao\n'Chintu' Bhaiya")
  tab.click("Edit - Rao")
  tab.type("Their cards are in", "English")
  tab.type("Postal address", `=Flat 2, "Shanti"`)
  tab.click("Save household")
  tab.click("Envelopes")
  tab.click(`- Rao, =Flat 2, "Shanti"`)
  tab.click("'Chintu' Bhaiya")
  tab.click("Guests")
  tab.click("Download the guest list")
  file = tab.downloads()[0].text()
  rows = csv.rows(file, ',')
  expect rows.size == 1 + 17
  expect not rows.flatten().any(cell => ["=", "+", "-", "@"].any(sign => cell.starts_with(sign)))

  preview_file(tab, file)
  tab.click(remove)
  expect summary(tab) == "0 added, 0 changed, 0 removed"
  tab.click("Confirm the import")
  expect found(tab, "Neighbours")[2..] == [
    `- Rao | =Flat 2, "Shanti" | Neighbours | English | Sangeet, Pheras`,
    "'Chintu' Bhaiya | Neighbours | Hindi | Sangeet, Pheras",
  ]
  expect tally(tab) == "2 of 144 stuffed"
}

test "a preview follows another tab's changes, and the import keeps them" {
  set_time_limit(120s)
  (first, second) = (open_tab("/"), open_tab("/"))
  preview_file(first, "Name,Group,Address\nMr Sen,Neighbours,Pune")
  expect summary(first) == "1 added, 0 changed, 0 removed"
  add_households(second, "Neighbours", "Mr Sen\nMr Das")
  expect summary(first) == "0 added, 1 changed, 0 removed"
  first.click("Confirm the import")
  expect households(second) == "144"
  expect found(second, "Mr Sen") == ["Mr Sen | Pune | Neighbours | Hindi | Sangeet, Pheras"]
}

test "a preview goes by what's still to print, and keeps the cards that have enough" {
  set_time_limit(180s)
  tab = open_printed_order()
  preview_file(tab, "Name,Group\nMr Sen,Papa's office")
  expect rows_in(tab, ".quantities") == [
    "Main card in English | 0 | 1",
    "Main card in Hindi | 0 | 0",
    "Mehndi in English | 0 | 0",
    "Mehndi in Hindi | 0 | 0",
    "Sangeet in English | 0 | 0",
    "Sangeet in Hindi | 0 | 0",
    "Haldi in Hindi | 0 | 0",
    "Pheras in English | 0 | 1",
    "Pheras in Hindi | 0 | 0",
  ]
  tab.click("Confirm the import")
  tab.click("Print run")
  expect tab.is_visible("Ananya & Rohan: 2 cards in all.")
}

test "a list of 3,000 rows is imported, saved and found in the guide" {
  set_time_limit(5m)
  rows = List.filled_by(3000, i => {
    language = if i % 3 == 0 { "English" } else { "हिंदी" }
    "श्री रमेश गुप्ता {i % 2000},Side {i % 4},{language},\"{i} Bani Park\nJaipur\",{i % 2},yes"
  })

  tab = open_tab("/")
  preview_file(tab, "Name,Group,Language,Address,Haldi,Pheras\n{rows.join("\n")}")
  expect summary(tab) == "3,000 added, 0 changed, 0 removed"
  tab.click("Confirm the import")
  tab.reload()
  expect counts(tab) == [
    "Main card 1058 / 2084",
    "Mehndi 18 / 24",
    "Sangeet 18 / 84",
    "Haldi 500 / 1024",
    "Pheras 1058 / 2084",
  ]
  expect tally(tab) == "0 of 3142 stuffed"
}

fn preview_pasted(tab: BrowserTab, rows: [Text]) {
  tab.click("Guests")
  tab.click("Import a list")
  tab.paste("Or paste cells from a spreadsheet", rows.join("\n").replace("|", "\t"))
}

fn neighbours_at(address: Str) -> List<Text> {
  [
    "Name|Group|Address",
    "Mr Sen|Neighbours|12 Bani Park",
    "Mr Das|Neighbours|{address}",
    "Mr Rao|Neighbours|{address}",
    "Mr Pal|Neighbours|Kota",
  ]
}

test "pasted ditto marks are refused, and the first one's row is named" {
  tab = open_corrected_order()
  preview_pasted(tab, neighbours_at("\""))
  expect not tab.is_visible("Confirm the import")
  expect tab.has_text(role(:alert), "in row 3 ")
  tab.click("Cancel")
  expect households(tab) == "142"

  preview_pasted(tab, neighbours_at("Ajmer"))
  expect summary(tab) == "4 added, 0 changed, 0 removed"
  tab.click("Confirm the import")
  expect households(tab) == "146"
}

test "a pasted address may have two lines, and a name its own quotes" {
  tab = open_corrected_order()
  preview_pasted(tab, [
    "Name|Group|Address",
    "Mr Sen|Neighbours|\"12 Bani Park\nJaipur\"",
    "\"Bunty\" Das|Neighbours|Kota",
  ])
  tab.click("Confirm the import")
  expect households(tab) == "144"
  tab.click("Edit Mr Sen, 12 Bani Park, Jaipur")
  expect tab.value("Postal address") == "12 Bani Park\nJaipur"
  tab.click("Cancel")
  expect found(tab, "Bunty") == ["\"Bunty\" Das | Kota | Neighbours | Hindi | Sangeet, Pheras"]
}

test "two columns for one thing are settled by ignoring one, and the import is undone and redone" {
  set_time_limit(180s)
  tab = open_approved_order()
  preview_pasted(tab, ["Name|Household|Group", "Mr Sen|Sen family|Neighbours"])
  expect rows_in(tab, ".problems")
    == ["1 | “Name” and “Household” are two columns for one thing. Ignore one of them."]
  expect tab.is_disabled("Confirm the import")

  tab.type("Meaning of Name", "Ignored")
  expect rows_in(tab, ".people") == ["Added | Sen family | Neighbours | Hindi: Sangeet, Pheras"]
  for (button, count) in [("Confirm the import", "143"), ("Undo", "142"), ("Redo", "143")] {
    tab.click(button)
    expect households(tab) == count
  }
}
