import ./fixtures { insert, main_card, mixed_group, small_wedding }

test "an envelope has the main card and then its inserts, in the order of the events" {
  group = Group {
    id: "a",
    language: :hindi,
    event_ids: ["pheras", "gone", "haldi", "pheras"],
    unnamed: 1,
  }.with_names(["श्री राव"])

  cards: List<Card> = [main_card(:hindi), insert("haldi", :hindi), insert("pheras", :hindi)]
  expect group.envelopes(small_wedding().events).map(each => (each.household.name, each.cards))
    == [("श्री राव", cards), ("", cards)]
}

expect Group { id: "a" }.anyone().cards(small_wedding().events) == [main_card(:english)]

test "a group's box sets that one thing for all its households" {
  var group = mixed_group()
  expect ["haldi", "sangeet", "pheras"].map(id => group.shared_answer(id))
    == [none, none, some(true)]
  group.set_invited("haldi", true)
  expect group.shared_answer("haldi") == true and group.count_invited("sangeet") == 4
  expect group.households.map(each => each.language) == [:english, :hindi, :english]
}

test "an empty group's box shows what its households will start with" {
  group = Group { id: "a", event_ids: ["haldi"] }
  expect group.shared_answer("haldi") == true and group.shared_answer("pheras") == false
}

test "a repeated id is replaced by one that no other household has" {
  households = ["a", "a", "a+", "b", "a"].map(id => mixed_group().newcomer(id, "Rao"))
  expect household.with_distinct_ids(households).map(each => each.id)
    == ["a", "a++", "a+", "b", "a+++"]
}
