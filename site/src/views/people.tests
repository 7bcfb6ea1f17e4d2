// Things that a person does with the sample order, which several page tests begin with.
import test_tabs { BrowserTab, open_tab }

pub fn open_approved_order() -> BrowserTab {
  tab = open_corrected_order()
  tab.click("Proofs")
  tab.click("Read Main card in English")
  tab.type("Your name", "Sunita")
  tab.click("Approve this card")
  for _ in 1..9 {
    tab.click("Next proof")
    tab.click("Approve this card")
  }

  tab.click("Close")
  tab
}

// The sample, with the Sangeet's Hindi date put right.
pub fn open_corrected_order() -> BrowserTab {
  tab = open_tab("/?open=sangeet")
  tab.click("Make the Hindi “शुक्रवार, १९ फ़रवरी २०२७”")
  tab
}
