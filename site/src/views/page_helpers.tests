// The steps that several page tests take, and the ways that they read a screen back.
import test_tabs { BrowserTab, css, open_tab, role }

pub fn open_approved_order() -> BrowserTab {
  tab = open_corrected_order()
  approve_all(tab)
  tab
}

pub fn open_printed_order() -> BrowserTab {
  tab = open_approved_order()
  tab.click("Print run")
  tab.click("Mark all as printed")
  tab
}

// The sample, with the Sangeet's Hindi date put right.
pub fn open_corrected_order() -> BrowserTab {
  tab = open_tab("/?open=sangeet")
  tab.click("Make the Hindi “शुक्रवार, १९ फ़रवरी २०२७”")
  tab
}

// On Proofs, opens the card's proof and approves it. The proof stays open.
pub fn approve(tab: BrowserTab, card: Str) {
  tab.click("Read {card}")
  approve_open_proof(tab)
}

pub fn approve_open_proof(tab: BrowserTab) {
  tab.type("Your name", "Sunita")
  tab.click("Approve this card")
}

// Goes through the sample's nine proofs. The page remembers the name from one to the next.
pub fn approve_all(tab: BrowserTab) {
  tab.click("Proofs")
  approve(tab, "Main card in English")
  for _ in 1..9 {
    tab.click("Next proof")
    tab.click("Approve this card")
  }

  tab.click("Close")
}

// On Guests, gives a household an invitation, or takes it away.
pub fn toggle_invitation(tab: BrowserTab, household: Str, event: Str) {
  tab.click("Guests")
  tab.click("Edit {household}")
  tab.click(role(:checkbox, event))
  tab.click("Save household")
}

pub fn add_households(tab: BrowserTab, group: Str, names: Str) {
  tab.click("Guests")
  tab.click("Edit {group}")
  tab.type("Households, one to a line", "{tab.value("Households, one to a line")}\n{names}")
  tab.click("Save group")
}

// Goes to the address, and types in a field there.
pub fn type_at(tab: BrowserTab, address: Str, field: Str, text: Str) {
  tab.visit(address)
  tab.type(field, text)
}

// Goes to Proofs, and returns how many are approved.
pub fn approved(tab: BrowserTab) -> Text {
  tab.click("Proofs")
  tab.texts(css(".tally"))[0]
}

// Goes to Envelopes, and returns how many are stuffed.
pub fn tally(tab: BrowserTab) -> Text {
  tab.click("Envelopes")
  tab.texts(css(".tally"))[0]
}

// Each card's "For guests" in the print run, as in "Haldi 1 / 24" for English and Hindi.
pub fn counts(tab: BrowserTab) -> List<Text> {
  tab.click("Print run")
  needed = Map.of(job_rows(tab), row => (row.item, row.for_guests))
  ["Main card", "Mehndi", "Sangeet", "Haldi", "Pheras"].map(card => {
    "{card} {needed.get("{card} in English") else "0"} / {needed.get("{card} in Hindi") else "0"}"
  })
}

// A row of the table on Print run.
pub data JobRow {
  item: Text,
  stock: Text,
  for_guests: Text,
  spares: Text,
  printed: Text,
  to_print: Text,
}

pub fn JobRow.line(self) -> Text {
  "{@item} | {@stock} | {@for_guests} | {@spares} | {@printed} | {@to_print}"
}

pub fn job_rows(tab: BrowserTab) -> List<JobRow> {
  tab.texts(css("tbody td:not(:empty)")).chunks(6).map(cells => {
    [item, stock, for_guests, spares, _, to_print] = cells else panic("a row has six cells")

    // A field's figure isn't part of its cell's text.
    printed = tab.value("Already printed: {item}")
    JobRow { item, stock, for_guests, spares, printed, to_print }
  })
}

// The rows of a table, with a bar between the cells that have anything in them.
pub fn rows_in(tab: BrowserTab, table: Str) -> List<Text> {
  List.filled_by(tab.count(css("{table} tbody tr:has(td:not(:empty))")), at => {
    cells = tab.texts(css("{table} tbody tr:nth-child({at + 1} of :has(td:not(:empty))) td"))
    cells.filter(cell => not cell.is_blank()).join(" | ")
  })
}
