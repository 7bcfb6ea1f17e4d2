// The steps that several page tests take, and the ways that they read a screen back.
import test_tabs { BrowserTab, css, open_tab, role }

pub fn open_approved_order() -> BrowserTab {
  tab = open_corrected_order()
  approve_all(tab)
  tab
}

pub fn open_printed_order() -> BrowserTab {
  tab = open_approved_order()
  tab.click("Print run")
  tab.click("Mark all as printed")
  tab
}

// The sample, with the Sangeet's Hindi date put right.
pub fn open_corrected_order() -> BrowserTab {
  tab = open_tab("/?open=sangeet")
  tab.click("Make the Hindi “शुक्रवार, १९ फ़रवरी २०२७”")
  tab
}

// On Proofs, opens the card's proof and approves it. The proof stays open.
pub fn approve(tab: BrowserTab, card: Str) {
  tab.click("Read {card}")
  approve_open_proof(tab)
}

pub fn approve_open_proof(tab: BrowserTab) {
  tab.type("Your name", "Sunita")
  tab.click("Approve this card")
}

// Goes through the sample's nine proofs. The page remembers the name from one to the next.
pub fn approve_all(tab: BrowserTab) {
  tab.click("Proofs")
  approve(tab, "Main card in English")
  for _ in 1..9 {
    tab.click("Next proof")
    tab.click("Approve this card")
  }

  tab.click("Close")
}

// On Guests, gives a household an invitation, or takes it away.
pub fn toggle_invitation(tab: BrowserTab, household: Str, event: Str) {
  tab.click("Guests")
  tab.click("Edit {household}")
  tab.click(role(:checkbox, event))
  tab.click("Save household")
}

pub fn add_households(tab: BrowserTab, group: Str, names: Str) {
  tab.click("Guests")
  tab.click("Edit {group}")
  tab.type("Households, one to a line", "{tab.value("Households, one to a line")}\n{names}")
  tab.click("Save group")
}

pub fn tally(tab: BrowserTab) -> Text {
  tab.click("Envelopes")
  tab.texts(css(".tally"))[0]
}

// Each card's "For guests" in the print run, as in "Haldi 1 / 24" for English and Hindi.
pub fn counts(tab: BrowserTab) -> List<Text> {
  tab.click("Print run")
  needed = Map.of_pairs(job_cells(tab).chunks(5).map(job => (Text(job[0]), Text(job[2]))))
  ["Main card", "Mehndi", "Sangeet", "Haldi", "Pheras"].map(card => {
    "{card} {needed.get("{card} in English") else "0"} / {needed.get("{card} in Hindi") else "0"}"
  })
}

// The print run's cells, five to a row, without the fields for what's already printed.
pub fn job_cells(tab: BrowserTab) -> List<Text> {
  tab.texts(css("tbody td:not(:empty, :has(input))"))
}

// The rows of a table, with a bar between the cells that have anything in them.
pub fn rows_in(tab: BrowserTab, table: Str) -> List<Text> {
  List.filled_by(tab.count(css("{table} tbody tr:has(td:not(:empty))")), at => {
    cells = tab.texts(css("{table} tbody tr:nth-child({at + 1} of :has(td:not(:empty))) td"))
    cells.filter(cell => not cell.is_blank()).join(" | ")
  })
}
