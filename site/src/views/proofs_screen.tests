import test_tabs { css, open_tab }
import ./page_helpers { approve, approve_open_proof, open_approved_order }

with test_tabs

test "there's a proof of each card that someone gets" {
  tab = open_tab("/?step=proofs")
  expect tab.texts(css(".proof strong")) == [
    "Main card in English",
    "Main card in Hindi",
    "Mehndi in English",
    "Mehndi in Hindi",
    "Sangeet in English",
    "Sangeet in Hindi",
    "Haldi in Hindi",
    "Pheras in English",
    "Pheras in Hindi",
  ]
  expect tab.texts(css(".proof:has(.danger) strong")) == ["Sangeet in English", "Sangeet in Hindi"]
}

test "a card whose dates differ can't be approved, and says why" {
  tab = open_tab("/?step=proofs")
  tab.click("Read Sangeet in English")
  tab.type("Your name", "Sunita")
  tab.press("enter")
  expect tab.is_disabled("Approve this card")
  expect tab.texts(css("dialog .remark"))
    == ["Date: The dates differ: 19 February 2027 in English, but 16 February 2027 in Hindi."]
  tab.click("Edit this card")
  expect tab.value("Name in English") == "Sangeet"
}

test "an approval needs a name, covers one card, and can be taken back" {
  tab = open_tab("/?step=proofs")
  tab.click("Read Mehndi in Hindi")
  expect tab.is_disabled("Approve this card")
  approve_open_proof(tab)
  tab.reload()
  expect tab.texts(css(".proof:has(.success) strong")) == ["Mehndi in Hindi"]
  tab.click("Read Mehndi in Hindi")
  tab.click("Take it back")
  tab.click("Close")
  expect tab.texts(css(".tally")) == ["0 of 9 approved"]
}

test "changing the Sangeet withdraws its inserts, and the Haldi's, which names it" {
  set_time_limit(120s)
  tab = open_approved_order()
  expect tab.texts(css(".tally")) == ["9 of 9 approved"]
  tab.visit("/?open=sangeet")
  tab.type("Venue in English", "Moti Bagh\nAmer Road, Jaipur")
  expect tab.is_visible(
    "To be approved again: Sangeet in English, Sangeet in Hindi, Haldi in Hindi."
  )
  expect tab.texts(css(".preview .badge")) == ["Approval withdrawn", "Approval withdrawn"]
  tab.click("Proofs")
  expect tab.texts(css(".proof:has(.warning) strong"))
    == ["Sangeet in English", "Sangeet in Hindi", "Haldi in Hindi"]
  expect tab.texts(css(".tally")) == ["6 of 9 approved"]

  tab.click("Read Sangeet in English")
  expect tab.has_text(css(".history"), "That was withdrawn because Sangeet was changed.")
  expect tab.has_text(css(".changes del"), "Chandni") and tab.has_text(css(".changes ins"), "Moti")
}

test "removing the Mehndi withdraws a card that names it with a chandrabindu" {
  tab = open_tab("/?open=haldi")
  tab.type("Wording in Hindi", "मेहँदी के बाद पधारें")
  tab.click("Proofs")
  approve(tab, "Haldi in Hindi")
  tab.visit("/?open=mehndi")
  tab.click("Remove Mehndi")
  tab.click("Remove")
  tab.click("Proofs")
  tab.click("Read Haldi in Hindi")
  expect tab.texts(css("dialog .badge")) == ["Approval withdrawn"]
  expect tab.has_text(css(".history"), "because an event that it mentioned was removed.")
}

test "changing an event in another tab withdraws the main card that's open in this one" {
  tab = open_tab("/?step=proofs")
  approve(tab, "Main card in Hindi")
  open_tab("/?open=pheras").type("Venue in English", "Moti Mahal")
  expect tab.texts(css("dialog .badge")) == ["Approval withdrawn"]
}

test "a proof on paper says that it isn't approved" {
  tab = open_tab("/?step=proofs")
  tab.set_printing(true)
  expect tab.texts(css(".verdict"))
    == List.filled(9, "This is a proof, and isn't approved for printing.")
}

test "Undo takes back a change with its withdrawal, but changing it back doesn't" {
  set_time_limit(120s)
  tab = open_approved_order()
  tab.click("Events")
  tab.click("Rose")
  tab.click("Henna")
  expect tab.texts(css(".preview .badge")) == ["Approval withdrawn", "Approval withdrawn"]
  tab.click("Undo")
  tab.click("Undo")
  expect tab.texts(css(".preview .badge")) == ["Approved", "Approved"]
}

test "each proof draws its own card, in the gallery, at full size and on paper" {
  times: List<Text> = [
    "9.45 pm", "रात्रि पौने दस बजे", "3 to 6 pm", "दोपहर ३ से ६ बजे तक", "7.30 pm onwards",
    "सायं साढ़े सात बजे से", "प्रातः सवा दस बजे", "9.45 pm", "रात्रि पौने दस बजे",
  ]
  tab = open_tab("/?step=proofs")
  expect tab.texts(css(".proof .line-time")) == times
  tab.click("Read Sangeet in Hindi")
  tab.click("Next proof")
  expect tab.texts(css("dialog .line-title")) == ["हल्दी"]
  tab.click("Close")
  tab.set_printing(true)
  expect tab.texts(css(".paper-proof .line-time")) == times
}

test "removing an event says which other cards have to be approved again" {
  tab = open_tab("/?step=proofs")
  approve(tab, "Haldi in Hindi")
  tab.visit("/?open=sangeet")
  tab.click("Remove Sangeet")
  tab.click("Remove")
  expect tab.is_visible("To be approved again: Haldi in Hindi.")
}

test "every kind of change names the approval that it withdraws, and only then" {
  set_time_limit(120s)
  (address, clicks, is_withdrawn) = each(
    ("/?open=pheras", ["Rose", "Henna"], true),
    ("/?open=pheras", ["Remove Pheras", "Remove"], true),
    ("/?step=wording", ["Remove host 1", "Remove"], true),
    ("/?open=haldi", ["Remove Haldi", "Remove"], false),
    ("/?step=proofs", ["Read Main card in Hindi", "Take it back"], false),
  )
  tab = open_tab("/?step=proofs")
  approve(tab, "Main card in Hindi")
  tab.visit(address)
  for target in clicks { tab.click(target) }

  expect tab.is_visible("To be approved again: Main card in Hindi.") == is_withdrawn
}
