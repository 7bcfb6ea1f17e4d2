import ../order/fixtures { mixed_group, small_wedding }

fn orders() -> (Order, Order) {
  var before = Order(small_wedding())
  before.put_group(mixed_group())
  var after = copy before
  after.change_group("club", it => {
    it.households[0].language = :hindi
    it.households[0].event_ids = ["pheras"]
    it.households[0].address = "Kota"
    _ = it.households.pop()
  })

  after.put_group(Group { id: "new", name: "Temple" }.with_names(["Rao"]))
  (before, after)
}

test "each household that's removed, changed or added is described" {
  (before, after) = orders()
  changes = changes_between(before, after)
  expect changes.map(each => "{each.kind.label} {each.name} of {each.group}. {each.details}") == [
    "Removed Rao of Club. English: Haldi, Pheras\n12 Bani Park\nJaipur",
    "Changed Rao of Club. Now in Hindi\nTaken off Sangeet\nAddress: Kota (was none)",
    "Added Rao of Temple. English: no events",
  ]
  expect summary_of(changes[1..]) == "1 added, 1 changed, 0 removed"
  expect changes_between(before, before) == []
}

test "a namesake that's changed is known by its address" {
  before = orders().0
  var after = copy before
  after.change_group("club", it => it.households[2].event_ids.push("sangeet"))
  expect changes_between(before, after).map(each => each.details)
    == ["Invited to Sangeet\nStill at 12 Bani Park\nJaipur"]
}

test "a card that gains or loses its run is among the quantities" {
  (before, after) = orders()
  expect quantities_between(before, after).map(each => "{each.card} {each.before} {each.after}")
    == [
      "Main card in English 10 9",
      "Main card in Hindi 7 8",
      "Haldi in English 7 0",
      "Sangeet in English 9 8",
      "Sangeet in Hindi 7 7",
      "Pheras in English 10 8",
      "Pheras in Hindi 7 8",
    ]
  expect quantities_between(after, before)[2]
    == Quantity { card: "Haldi in English", before: 0, after: 7 }
}
