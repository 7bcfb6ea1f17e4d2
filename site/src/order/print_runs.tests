import ./fixtures { insert, main_card, mixed_group, small_wedding }

const groups: List<Group> = [
  Group { id: "kin", language: :hindi, event_ids: ["haldi", "pheras"], unnamed: 9 }.with_names([
    "क", "ख",
  ]),
  Group { id: "town", language: :hindi, event_ids: ["pheras"], unnamed: 89 },
  Group { id: "office", event_ids: ["sangeet"] }.with_names(["A"]),
  Group { id: "nobody", event_ids: ["haldi"] },
]

test "each card is counted in its own language, and a part of a spare is a whole one" {
  runs = runs_for(groups, small_wedding().events, Spares { percent: 10, extra: 2 })
  expect runs == [
    Run { card: main_card(:english), needed: 1, quantity: 4 },
    Run { card: main_card(:hindi), needed: 100, quantity: 112 },
    Run { card: insert("haldi", :hindi), needed: 11, quantity: 15 },
    Run { card: insert("sangeet", :english), needed: 1, quantity: 4 },
    Run { card: insert("pheras", :hindi), needed: 100, quantity: 112 },
  ]
}

test "a run that fills its batches isn't rounded up further" {
  runs = runs_for(groups, small_wedding().events, Spares { percent: 0, extra: 0, batch: 25 })
  expect runs.map(run => run.quantity) == [25, 100, 25, 25, 100]
}

expect runs_for([], small_wedding().events, Spares {}) == []

test "a household is counted for its own cards" {
  expect runs_for([mixed_group()], small_wedding().events, Spares {})
      .map(run => (run.card, run.needed))
    == [
      (main_card(:english), 4), (main_card(:hindi), 1), (insert("haldi", :english), 1),
      (insert("sangeet", :english), 3), (insert("sangeet", :hindi), 1),
      (insert("pheras", :english), 4), (insert("pheras", :hindi), 1),
    ]
}
