import ./fixtures { insert, main_card, small_wedding }

test "an envelope has the main card and then its inserts, in the order of the events" {
  group = Group {
    id: "a",
    language: :hindi,
    event_ids: ["pheras", "gone", "haldi", "pheras"],
    households: ["श्री राव"],
    unnamed: 1,
  }

  cards: List<Card> = [main_card(:hindi), insert("haldi", :hindi), insert("pheras", :hindi)]
  expect group.envelopes(small_wedding().events)
    == [Envelope { addressee: "श्री राव", cards }, Envelope { addressee: none, cards }]
}

expect Group { id: "a" }.cards(small_wedding().events) == [main_card(:english)]

expect households_in("dr. AGRAWAL\r\n\n \u{a0}\nSmt  Agarwal ji \n")
  == ["dr. AGRAWAL", "Smt  Agarwal ji "]

test "a line with nothing to see on it isn't a household" {
  expect households_in("Rao\n{each("\u{200b}", " \u{200e}", "\u{202a}\u{202c}")}\n\u{200e}Iyer")
    == ["Rao", "\u{200e}Iyer"]
}
