import ../language { Language, both }
import ./fixtures { insert, main_card, sign, sign_all, small_wedding, today }

fn all_cards() -> List<Card> {
  cards.pieces_of(small_wedding().events)
    .flat_map(piece => Language.all.map(language => Card { piece, language }))
}

fn approved_order() -> Order {
  var order = Order(small_wedding())
  sign_all(edit order)
  expect order.signed_cards() == all_cards()
  order
}

fn withdrawn_by(change: fn(edit Wedding)) -> List<Text> {
  var order = approved_order(), next = small_wedding()
  change(edit next)
  order.revise(next)
  all_cards().filter(card => not order.is_approved(card)).map(card => card.title(small_wedding()))
}

test "changing an event in one language withdraws both, and the main card if it gives the event" {
  expect withdrawn_by(it => it.events[2].venue.english = "Hall")
    == ["Main card in English", "Main card in Hindi", "Pheras in English", "Pheras in Hindi"]
}

test "changing an event withdraws a card that only names it" {
  expected: List<Text> = [
    "Haldi in English", "Haldi in Hindi", "Sangeet in English", "Sangeet in Hindi",
  ]
  expect withdrawn_by(it => it.events[1].time = both("8 pm", "रात ८ बजे")) == expected
  expect withdrawn_by(it => it.events.retain(event => event.id != "sangeet")) == expected
}

test "removing an event withdraws just the cards that mention it" {
  (id, withdrawn) =
    each(("haldi", "Haldi"), ("sangeet", "Haldi, Sangeet"), ("pheras", "Main card, Pheras"))
  var order = approved_order()
  order.remove_event(id)
  for card in all_cards() {
    expect order.is_approved(card) == not withdrawn.contains(card.piece.title(small_wedding()))
  }
}

test "respelling a host withdraws just the cards that print that spelling" {
  expect withdrawn_by(it => it.hosts[1].name.hindi = "डॉ. हल्दी") == ["Sangeet in Hindi"]
}

expect withdrawn_by(it => it.events.swap(0, 1)) == []

test "typing the old wording again doesn't restore an approval" {
  var order = approved_order(), next = small_wedding()
  next.events[0].paper = :henna
  order.revise(next)
  order.revise(small_wedding())
  card = insert("haldi", :hindi)
  expect not order.is_approved(card)
  expect order.last_approval(card)?.withdrawal == :event_changed("haldi")
  expect sign(edit order, card) and order.is_approved(card)
}

test "a proof that's out of date or wrong can't be approved" {
  var wedding = small_wedding()
  seen = face_of(wedding, main_card(:english))
  wedding.wording.first_name.english = "Eera"
  wedding.events[0].time.hindi = "प्रातः ७ बजे"
  var order = Order(wedding)
  expect not order.approve(main_card(:english), seen, "Ma", today)
  expect not sign(edit order, insert("haldi", :english))
}

test "an approved card is held back while its other version disagrees" {
  var wedding = small_wedding()
  wedding.wording.closing = both("Reply by 1 February", "१ फ़रवरी तक")
  var order = Order(wedding), next = copy wedding
  expect sign(edit order, main_card(:english))
  next.wording.closing.hindi = "९ फ़रवरी तक"
  order.revise(next)
  expect not order.is_approved(main_card(:english))
  order.revise(wedding)
  expect order.is_approved(main_card(:english))
}

test "a file can't approve a card that's wrong" {
  edited = json.encode(approved_order()).replace("19 February", "30 February")
  order = json.decode<Order>(edited)
  card = insert("haldi", :english)
  expect order.last_approval(card)?.face == face_of(order.wedding, card)
  expect not order.is_approved(card)
}

test "an order is ready when the cards that its guests get are approved" {
  var order = Order(small_wedding())
  expect not order.is_ready()
  order.groups.push(Group { id: "a", event_ids: ["haldi"], unnamed: 3 })
  expect sign(edit order, main_card(:english)) and not order.is_ready()
  expect sign(edit order, insert("haldi", :english)) and order.is_ready()
  order.groups[0].language = :hindi
  expect not order.is_ready()
}

expect json.try_decode<Order>(json.encode(approved_order())) == approved_order()

test "moving an event withdraws a card whose venue goes by it" {
  var wedding = small_wedding()
  wedding.events[2].venue = both("Same hall as the Sangeet", "संगीत वाले हॉल में")
  var order = Order(wedding)
  expect sign(edit order, insert("pheras", :english)) and sign(edit order, main_card(:hindi))
  wedding.events[1].venue = both("The Club", "क्लब")
  order.revise(wedding)
  expect not order.is_approved(each(insert("pheras", :english), main_card(:hindi)))
}

test "changing an event withdraws a card that spells its name another way" {
  (name, closing) = each(
    (both("Mehndi", ""), both("Come to the Mehendi", "")),
    (both("Haldi & Mehndi", ""), both("Come to the Haldi and Mehndi", "")),
    (both("", "संगीत संध्या"), both("", "संगीत सन्ध्या में पधारें")),
  )
  var wedding = small_wedding()
  wedding.events[0].name = name
  wedding.wording.closing = closing
  var order = Order(wedding)
  expect sign(edit order, main_card(:english))
  wedding.events[0].time = both("8 pm", "रात ८ बजे")
  order.revise(wedding)
  expect not order.is_approved(main_card(:english))
}

const names: List<Text> = ["", "Stay", "Home", "Haldi", "Sangeet", "संगीत", "Lunch"]

type Name = Int where 0 <= it < 7
type Place = Int where 0 <= it < 3

fn type_key(edit order: Order, edit renaming: Renaming, english: Str) {
  order.type_name(renaming, both(english, ""))
  renaming = renaming.after_typing(both(english, ""))
}

test "whatever a name is on the way, it leaves the approvals that pasting it would" (
  place: Place,
  on_the_way: List<Name>,
  last: Name,
) {
  var typed = approved_order(), pasted = approved_order(), next = small_wedding()
  next.events[place].name = both(names[last], "")
  pasted.revise(next)

  var renaming = typed.begin_renaming(next.events[place].id) else panic("the event is there")
  for name in on_the_way + [last] { type_key(edit typed, edit renaming, names[name]) }

  expect typed == pasted
}

test "typing a name and then the old one again doesn't restore an approval" {
  var order = approved_order()
  var renaming = order.begin_renaming("sangeet") else panic("the event is there")
  type_key(edit order, edit renaming, "Sangee")
  order.type_name(renaming, small_wedding().events[1].name)
  expect order.wedding == small_wedding()
  expect order.signed_cards().all(card => card.piece is :main | :insert("pheras"))
}

test "a name that another tab has given, or approved a card under, isn't half typed" {
  var order = approved_order()
  var renaming = order.begin_renaming("sangeet") else panic("the event is there")
  card = insert("pheras", :english)
  if each(true, false) {
    type_key(edit order, edit renaming, "Lunch")
    order.revise(order.wedding.with_event_name("sangeet", both("Home", "")))
  } else {
    type_key(edit order, edit renaming, "Home")
    expect sign(edit order, card, approver: "Papa")
  }

  expect order.is_approved(card)
  type_key(edit order, edit renaming, "Homecoming")
  expect not order.is_approved(card)
}
