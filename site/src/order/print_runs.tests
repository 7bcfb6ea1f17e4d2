import ./fixtures { insert, main_card, mixed_group, small_wedding }

const groups: List<Group> = [
  Group { id: "kin", language: :hindi, event_ids: ["haldi", "pheras"], unnamed: 9 }.with_names([
    "क", "ख",
  ]),
  Group { id: "town", language: :hindi, event_ids: ["pheras"], unnamed: 89 },
  Group { id: "office", event_ids: ["sangeet"] }.with_names(["A"]),
  Group { id: "nobody", event_ids: ["haldi"] },
]

test "each card is counted in its own language, and a part of a spare is a whole one" {
  runs = runs_for(groups, small_wedding(), Spares { percent: 10, extra: 2 }, Shelf())
  expect runs == [
    Run { card: main_card(:english), needed: 1, quantity: 4 },
    Run { card: main_card(:hindi), needed: 100, quantity: 112 },
    Run { card: insert("haldi", :hindi), needed: 11, quantity: 15 },
    Run { card: insert("sangeet", :english), needed: 1, quantity: 4 },
    Run { card: insert("pheras", :hindi), needed: 100, quantity: 112 },
  ]
}

test "a run that fills its batches isn't rounded up further" {
  runs = runs_for(groups, small_wedding(), Spares { percent: 0, extra: 0, batch: 25 }, Shelf())
  expect runs.map(run => run.quantity) == [25, 100, 25, 25, 100]
}

expect runs_for([], small_wedding(), Spares {}, Shelf()) == []

test "a household is counted for its own cards" {
  expect runs_for([mixed_group()], small_wedding(), Spares {}, Shelf())
      .map(run => (run.card, run.needed))
    == [
      (main_card(:english), 4), (main_card(:hindi), 1), (insert("haldi", :english), 1),
      (insert("sangeet", :english), 3), (insert("sangeet", :hindi), 1),
      (insert("pheras", :english), 4), (insert("pheras", :hindi), 1),
    ]
}

test "a top-up is what's missing, and only that is rounded up to batches" {
  var shelf = Shelf()
  shelf.set(:card(main_card(:english)), 200, small_wedding())
  shelf.set(:card(main_card(:hindi)), 98, small_wedding())
  shelf.set(:card(insert("haldi", :hindi)), 15, small_wedding())
  shelf.set(:card(insert("pheras", :hindi)), 86, small_wedding())
  runs = runs_for(groups, small_wedding(), Spares { percent: 10, extra: 2, batch: 25 }, shelf)
  expect runs.map(run => (run.printed, run.quantity))
    == [(200, 0), (98, 25), (15, 0), (0, 25), (86, 50)]
}

test "a quantity is what a press would make that ran batch by batch until there were enough" (
  needed: u8,
  printed: u8,
  percent: Percent,
  extra: u8,
  batch: u8,
) {
  spares = Spares { percent, extra: Int(extra), batch: Int(batch) + 1 }
  var on_the_shelf = Int(printed)
  while (on_the_shelf - needed - extra) * 100 < percent * needed { on_the_shelf += spares.batch }

  expect spares.quantity_for(needed, Int(printed)) == on_the_shelf - printed
}
