import ./fixtures { insert, main_card, small_wedding }

test "an envelope has the main card and then its inserts, in the order of the events" {
  group = Group {
    id: "a",
    language: :hindi,
    event_ids: ["pheras", "gone", "haldi", "pheras"],
    unnamed: 1,
  }.with_names(["श्री राव"])

  cards: List<Card> = [main_card(:hindi), insert("haldi", :hindi), insert("pheras", :hindi)]
  expect group.envelopes(small_wedding().events)
    == [Envelope { addressee: "श्री राव", cards }, Envelope { addressee: none, cards }]
}

expect Group { id: "a" }.cards(small_wedding().events) == [main_card(:english)]
