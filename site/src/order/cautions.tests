import ./fixtures { mixed_group, small_wedding }

const kin = Group { id: "kin", name: "Kin", event_ids: ["haldi", "sangeet", "pheras"] }.with_names([
  "Shri Agarwal", "Shri Agrawal",
])

fn cautions_with(group: Group) -> List<Text> { cautions_about([kin, group], small_wedding()) }

expect cautions_about([kin], small_wedding()) == []
expect cautions_about([], small_wedding()) == []
expect cautions_with(Group { id: "a", name: "Club" }) == ["The group “Club” has no households."]

test "a group is warned of when it would read about an event that it's left out of" {
  expect cautions_with(Group { id: "a", name: "Club", event_ids: ["haldi"], unnamed: 1 }) == [
    "The group “Club” isn't invited to Sangeet, but gets a card that mentions it (Haldi).",
    "The group “Club” isn't invited to Pheras, but gets a card that mentions it (Main card).",
  ]
}

test "a household in two groups is pointed out" {
  expect cautions_with(Group { ..kin }.with_names(["shri agarwal"]))
    == ["shri agarwal is listed more than once, and gets an envelope each time."]
}

test "a group with no invitations and an event with no guests are pointed out" {
  found = cautions_about([Group { ..kin, event_ids: [] }.with_names(["Rao"])], small_wedding())
  expect found.has("Nobody is invited to Haldi, so its insert won't be printed.")
  expect found.has("The group “Kin” has no invitations, and gets only the main card.")
}

test "a caution that isn't about a whole group names the households that it's about" {
  var club = mixed_group()
  expect cautions_about([club], small_wedding()) == [
    "In “Club”, Rao isn't invited to Sangeet, but gets a card that mentions it (Haldi).",
    "Rao is listed more than once, and gets an envelope each time.",
  ]

  club.set_invited("sangeet", true)
  club.event_ids = []
  club.households[1].event_ids = ["sangeet"]
  expect cautions_about([club], small_wedding())[..2] == [
    "In “Club”, 2 unnamed households have no invitations, and get only the main card.",
    "In “Club”, Iyer; 2 unnamed households aren't invited to Pheras, but get a card that mentions it (Main card).",
  ]
}

test "a group's own invitations bring no caution if nobody has them" {
  expect cautions_about([Group { ..kin, event_ids: [] }], small_wedding()) == []
}
