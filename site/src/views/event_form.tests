import test_tabs { BrowserTab, css, open_tab }
import ../language { Language }
import ../order/cards { Card, face_of, pieces_of }
import ../order/fixtures { sign_all }
import ../order/order { Order }
import ../order/order_file { read_order, write_order }
import ../order/sample { sample_order }
import ./page_helpers { approve_open_proof, approved, open_approved_order, open_corrected_order }

with test_tabs

test "the sample's wrong digit is explained, and one press corrects it" {
  tab = open_tab("/?open=sangeet")
  expect tab.texts(css(".twin .danger")) == [
    "The dates differ: 19 February 2027 in English, but 16 February 2027 in Hindi.",
    "The Hindi says Friday, but 16 February 2027 is a Tuesday.",
  ]
  tab.click("Make the Hindi “शुक्रवार, १९ फ़रवरी २०२७”")
  expect tab.count(css(".twin .danger")) == 0
  expect tab.texts(css(".agreed"))
    == ["Both say Friday, 19 February 2027", "Both say 7:30 pm", "Both say 9:00 pm"]
  expect tab.texts(css(".line-date")) == ["Friday, 19 February 2027", "शुक्रवार, १९ फ़रवरी २०२७"]
}

test "each field goes to its own line of its own card" {
  tab = open_tab("/?open=haldi")
  for field in ["Name", "Date", "Time", "Venue", "Wording"] {
    tab.type("{field} in Hindi", "{field}?")
  }

  tab.click("Peacock")
  expect tab.texts(css(".face.paper-peacock[lang=hi] p"))
    == ["Name?", "Date?", "Time?", "Venue?", "Wording?"]
  expect tab.texts(css(".face[lang=en] .line-title")) == ["Haldi"]
}

test "everyday wording is confirmed, and goes on the cards as it was typed" {
  tab = open_tab("/?open=mehndi")
  tab.type("Date in English", "18 & 19 February 2027 (Thursday & Friday)")
  tab.type("Date in Hindi", "१८ व १९ फरवरी २०२७ (गुरुवार व शुक्रवार)")
  tab.type("Time in English", "7-30 p.m.")
  tab.type("Time in Hindi", "संध्या ७-३० बजे")
  tab.type("Wording in English", "May the two families be blessed")
  expect tab.texts(css(".twin .remark"))
    == ["Both say Thursday, Friday, 18 February 2027, 19 February 2027", "Both say 7:30 pm"]
  expect tab.texts(css(".preview .badge")) == ["To approve", "To approve"]
  expect tab.texts(css(".line-time")) == ["7-30 p.m.", "संध्या ७-३० बजे"]
}

test "a time line's noon is twelve o'clock, even in the name of a meal" {
  set_time_limit(180s)
  tab = open_approved_order()
  tab.visit("/?open=mehndi")
  differ = "The times differ: 1:00 pm in English, but 12:00 pm and 1:00 pm in Hindi."
  for (english, hindi, remark, is_stopped) in [
    ("Noon to 3 pm", "दोपहर १२ से ३ बजे तक", "Both say 12:00 pm, 3:00 pm", false),
    ("Lunch: 1 pm", "मध्याह्न भोज: दोपहर १ बजे", differ, true),
    ("Lunch: 1 pm", "भोजन: दोपहर १ बजे", "Both say 1:00 pm", false),
  ] {
    tab.type("Time in English", english)
    tab.type("Time in Hindi", hindi)
    expect tab.texts(css("[aria-label=Time] .remark")) == [remark]
    status = if is_stopped { "Needs fixing" } else { "Approval withdrawn" }
    expect tab.texts(css(".preview .badge")) == [status, status]
  }
}

test "a name that gives another weekday than the event's brings a caution, and stops nothing" {
  caution = "This says Sunday, but Sunday Brunch is on Saturday, 20 February 2027."
  tab = open_corrected_order()
  tab.visit("/?open=haldi")
  tab.type("Name in English", "Sunday Brunch")
  tab.type("Name in Hindi", "रविवार का भोज")
  expect tab.texts(css("[aria-label=Name] .warning")) == [caution]

  tab.click("Proofs")
  tab.click("Read Sunday Brunch in Hindi")
  expect tab.texts(css("dialog .remark.warning")) == ["Event name: {caution}"]
  approve_open_proof(tab)
  expect tab.texts(css("dialog .badge")) == ["Approved"]

  tab.click("Edit this card")
  tab.type("Name in English", "Saturday Brunch")
  tab.type("Name in Hindi", "शनिवार का भोज")
  expect tab.count(css(".twin .warning")) == 0
}

test "an event's wording is about it without naming it" {
  tab = open_corrected_order()
  tab.visit("/?open=mehndi")
  tab.type("Wording in English", "Join us on 17 February")
  tab.type("Wording in Hindi", "१७ फरवरी को पधारें")
  expect tab.texts(css("[aria-label=Wording] .warning"))
    == ["This says 17 February, but Mehndi is on Thursday, 18 February 2027."]
}

fn add_blank_event(tab: BrowserTab) {
  tab.click("Events")
  tab.click("Add an event")
  tab.click("Something else")
}

// Returns the tally on Proofs, and then the cards whose approval was withdrawn.
fn approvals(tab: BrowserTab) -> List<Text> {
  [approved(tab)] + tab.texts(css(".proof:has(.warning) strong"))
}

test "typing a new event's names withdraws no approval" {
  set_time_limit(180s)
  tab = open_approved_order()
  add_blank_event(tab)
  tab.type("Name in English", each("Wedding Lunch", "The Reception"))
  tab.type("Name in Hindi", "सेहरा बंदी")
  expect approvals(tab) == ["9 of 9 approved"]
  tab.reload()
  expect approvals(tab) == ["9 of 9 approved"]
}

test "typing over a name withdraws just the cards that mentioned its event" {
  set_time_limit(120s)
  tab = open_approved_order()
  tab.visit("/?open=sangeet")
  tab.type("Name in English", "Musical Night")
  expect approvals(tab)
    == ["6 of 9 approved", "Musical Night in English", "Musical Night in Hindi", "Haldi in Hindi"]
}

test "one Undo takes back a typed name with its withdrawals, and Redo makes them again" {
  set_time_limit(180s)
  tab = open_approved_order()
  tab.visit("/?open=sangeet")
  tab.type("Name in English", "Musical Night")
  expect approved(tab) == "6 of 9 approved"
  tab.click("Undo")
  expect approved(tab) == "9 of 9 approved" and tab.is_visible("Sangeet in English")
  tab.click("Redo")
  expect approved(tab) == "6 of 9 approved" and tab.is_visible("Musical Night in English")
}

test "a finished name is mentioned, so the event's next change withdraws those cards" {
  set_time_limit(180s)
  tab = open_approved_order()
  add_blank_event(tab)
  tab.type("Name in English", "Baraat")
  expect approvals(tab) == ["9 of 9 approved"]
  tab.click("Events")
  tab.click("Baraat")
  tab.type("Time in English", "6 pm")
  expect approvals(tab) == ["7 of 9 approved", "Pheras in English", "Pheras in Hindi"]
}

// The sample with one more event, and every card approved that can be.
fn signed_order() -> Order {
  var order = sample_order(), next = copy order.wedding
  next.events[1].date.hindi = "शुक्रवार, १९ फ़रवरी २०२७"
  next.events.push(Event { id: "new" })
  order.revise(next)
  sign_all(edit order)
  order
}

fn saved_order(tab: BrowserTab) -> Order {
  read_order(tab.stored(:unsent, "order") else "") else panic("an order was saved")
}

test "typing a name leaves the approvals that pasting it would, whichever card has its start" {
  set_time_limit(5m)
  (at, language) = (each(1, 4), each(Language.english, Language.hindi))
  order = signed_order()
  tab = open_tab("/?open={order.wedding.events[at].id}")
  for piece in pieces_of(sample_order().wedding.events) {
    last_line = face_of(order.wedding, Card { piece, language }).lines
        .last_where(line => line.role is :note | :closing)
      else panic("each card has wording")
    name = "{last_line.text.words().list()[0]} Rasm"
    var pasted = copy order, next = copy order.wedding
    next.events[at].name.set(language, name)
    pasted.revise(next)

    tab.store(:unsent, "order", write_order(order))
    tab.type("Name in {language.label}", name)
    tab.focus("Date in English")
    expect saved_order(tab).signed_cards() == pasted.signed_cards()
  }
}

test "a name is finished once its field is left, even if it's typed in again" {
  tab = open_tab("/?open=new")
  tab.store(:unsent, "order", write_order(signed_order()))
  tab.type("Name in English", "Baraat")
  tab.focus(each("Name in Hindi", "Date in English"))
  expect saved_order(tab).signed_cards() == signed_order().signed_cards()
  tab.type("Name in English", "Procession")
  expect saved_order(tab).signed_cards()
    == signed_order().signed_cards().filter(card => card.piece != :insert("pheras"))
}

test "typing a name keeps what another tab does meanwhile, and still spares the other cards" {
  tab = open_tab("/?open=new")
  tab.store(:unsent, "order", write_order(signed_order()))
  tab.type("Name in English", "We")
  var elsewhere = saved_order(tab)
  elsewhere.take_back_approval(Card { piece: :main, language: :hindi })
  tab.store(:unsent, "order", write_order(elsewhere))
  tab.press("d")
  expect tab.value("Name in English") == "Wed"
  expect saved_order(tab).signed_cards() == elsewhere.signed_cards()
}
