import csv
import ./fixtures { small_wedding }

const kin = Group {
  id: "kin",
  name: "Kin, near",
  language: :hindi,
  event_ids: ["pheras", "haldi"],
  households: ["श्री राव", "Mr \"Bunty\" D'Souza, Jr.", "श्री राव"],
  unnamed: 2,
}

test "namesakes have a line each, and the blank envelopes share one" {
  chores = chores_for(kin, small_wedding().events)
  expect chores.map(chore => (chore.namesakes_before, chore.count))
    == [(0, 1), (0, 1), (1, 1), (0, 2)]
}

expect chores_for(Group { id: "nobody" }, small_wedding().events) == []

test "ticks outlast any new order of the events" {
  var events = small_wedding().events
  events.swap(0, each(0..3))
  events.swap(1, each(1..3))
  expect chores_for(kin, events) == chores_for(kin, small_wedding().events)
}

test "the list has each envelope, and nothing for an empty group" {
  groups = [kin, Group { id: "nobody" }, Group { id: "office", name: "Office", households: ["A"] }]
  expect csv.rows(envelope_list_csv(groups, small_wedding()), ',') == [
    ["Household", "Group", "Language", "Cards"],
    ["श्री राव", "Kin, near", "Hindi", "Main card + Haldi + Pheras"],
    ["Mr \"Bunty\" D'Souza, Jr.", "Kin, near", "Hindi", "Main card + Haldi + Pheras"],
    ["श्री राव", "Kin, near", "Hindi", "Main card + Haldi + Pheras"],
    ["", "Kin, near", "Hindi", "Main card + Haldi + Pheras"],
    ["", "Kin, near", "Hindi", "Main card + Haldi + Pheras"],
    ["A", "Office", "English", "Main card"],
  ]
}
