import csv
import ../language { Language }
import ./cards { Face, face_of }
import ./fixtures { mixed_group, small_wedding }
import ./group_edits { Edits, with_edits }
import ./ids { set_member }
import ./job_sheet
import ./order { Order }
import ./order_file { read_order, write_order }
import ./ticks

const kin = Group {
  id: "kin",
  name: "Kin, near",
  language: :hindi,
  event_ids: ["pheras", "haldi"],
  unnamed: 2,
}.with_names(["श्री राव", "Mr \"Bunty\" D'Souza, Jr.", "श्री राव"])

test "namesakes have a line each, and the blank envelopes share one" {
  chores = chores_for(kin, small_wedding().events)
  expect chores.map(chore => chore.count) == [1, 1, 1, 2]
  expect Set.of(chores.map(chore => ticks.place_of(chore))).size == 4
}

expect chores_for(Group { id: "nobody" }, small_wedding().events) == []

test "ticks outlast any new order of the events" {
  var order = Order(small_wedding()), next = small_wedding()
  for chore in chores_for(kin, next.events) { order.set_stuffed(chore, true) }

  next.events.swap(0, each(0..3))
  next.events.swap(1, each(1..3))
  order.revise(next)
  expect order.checklist(kin).map(line => line.is_stuffed) == [true, true, true, true]
}

test "the list has each envelope, and nothing for an empty group" {
  groups = [kin, Group { id: "nobody" }, Group { id: "office", name: "Office" }.with_names(["A"])]
  expect csv.rows(envelope_list_csv(groups, small_wedding()), ',') == [
    ["Household", "Group", "Language", "Cards", "Address"],
    ["श्री राव", "Kin, near", "Hindi", "Main card + Haldi + Pheras", ""],
    ["Mr \"Bunty\" D'Souza, Jr.", "Kin, near", "Hindi", "Main card + Haldi + Pheras", ""],
    ["श्री राव", "Kin, near", "Hindi", "Main card + Haldi + Pheras", ""],
    ["", "Kin, near", "Hindi", "Main card + Haldi + Pheras", ""],
    ["", "Kin, near", "Hindi", "Main card + Haldi + Pheras", ""],
    ["A", "Office", "English", "Main card", ""],
  ]
}

test "the list gives each household's own language, cards and address" {
  expect csv.rows(envelope_list_csv([mixed_group()], small_wedding()), ',')[1..5] == [
    ["Rao", "Club", "English", "Main card + Sangeet + Pheras", ""],
    ["Iyer", "Club", "Hindi", "Main card + Sangeet + Pheras", ""],
    ["Rao", "Club", "English", "Main card + Haldi + Pheras", "12 Bani Park\nJaipur"],
    ["", "Club", "English", "Main card + Sangeet + Pheras", ""],
  ]
}

test "two events with one name are told apart" {
  var wedding = small_wedding()
  wedding.events[0].name.english = "Reception"
  wedding.events[2].name.english = "reception"
  groups = ["haldi", "sangeet", "pheras"].map(id => Group { id, event_ids: [id], unnamed: 1 })
  expect envelope_rows(groups, wedding)[1..].map(row => row[3])
    == ["Main card + Reception (1 of 2)", "Main card + Sangeet", "Main card + reception (2 of 2)"]
}

type Few = Int where 0 <= it < 3

data Party { is_hindi: Bool, invitations: [Bool; 3], named: Few, unnamed: Few }

// Whoever stuffs the envelopes has only the titles to go by.
test "following the list uses up just the guests' cards from each of the printer's piles" (
  parties: [Party; 3],
  names: [Few; 3],
) {
  var wedding = small_wedding()
  for i, name in names {
    wedding.events[i].name.english = ["Puja", "Main card", ""][name]
  }

  var order = Order(wedding)
  for i, party in parties {
    var group =
      Group { id: "{i}", unnamed: party.unnamed }.with_names(List.filled(party.named, "Rao"))

    if party.is_hindi { group.language = :hindi }
    for at, event in wedding.events {
      if party.invitations[at] { group.event_ids.push(event.id) }
    }

    for at, edit household in group.households {
      own = parties[(i + at) % 3]
      household.language = if own.is_hindi { :hindi } else { :english }
      for j, event in wedding.events {
        if own.invitations[j] { household.event_ids.push(event.id) }
      }
    }

    order.put_group(group)
  }

  var taken = List<Text>()
  for row in csv.rows(envelope_list_csv(order.groups, wedding), ',')[1..] {
    taken.push("Envelopes")
    for title in row[3].split_text(" + ") { taken.push("{title} in {row[2]}") }
  }

  jobs = job_sheet.jobs_for(order)
  expect jobs.sum(job => job.needed) == taken.size
  for job in jobs { expect taken.count(item => item == job.item) == job.needed }
}

test "an insert can't be taken for the main card, or for one whose name looks the same" {
  var wedding = small_wedding()
  wedding.events[0].name.english = "Main card"
  wedding.events[1].name.english = "Pheras\u{200b}"
  everyone = Group { id: "a", event_ids: ["haldi", "sangeet", "pheras"], unnamed: 1 }
  expect envelope_rows([everyone], wedding)[1][3]
    == "Main card (1 of 2) + Main card (2 of 2) + Pheras\u{200b} (1 of 2) + Pheras (2 of 2)"
}

// Each edit goes back and forth between two values, so that cards often return to how they were.
type Step =
  | tick(group: Few, line: Few)
  | untick(group: Few, line: Few)
  | reword(Few, Language)
  | restock(Few)
  | invite(group: Few, event: Few)
  | translate(Few)
  | invite_one(group: Few, event: Few)
  | translate_one(Few)
  | correct(Few)
  | add_blank(Few)
  | reorder
  | reload

fn toggle(edit text: Text) {
  text = if text.strip_suffix("!") is some(rest) { "{rest}" } else { "{text}!" }
}

fn take_step(edit order: Order, step: Step) {
  var next = copy order.wedding
  match step {
    :tick(group, line) | :untick(group, line) =>
      order.set_stuffed(chores_for(order.groups[group], next.events)[line], step is :tick(_, _))
    :reword(field, language) => {
      edit text = match field {
        0 => next.wording.closing
        1 => next.hosts[1].name
        else => next.events[0].venue
      }

      if language == :english { toggle(edit text.english) } else { toggle(edit text.hindi) }
    }
    :restock(at) => next.events[at].paper = if next.events[at].paper == :rose {
      :henna
    } else {
      :rose
    }
    :invite(group, at) => {
      id = next.events[at].id
      order.change_group("{group}", it => it.set_invited(id, not it.event_ids.has(id)))
    }
    :translate(group) => {
      was = copy order.groups[group]
      edits = Edits {
        name: was.name,
        language: was.language.other(),
        households: was.households,
        unnamed: was.unnamed,
      }

      order.put_group(with_edits(was, was, edits))
    }
    :invite_one(group, at) => order.change_group("{group}", it => {
      edit ids = it.households[0].event_ids
      set_member(edit ids, next.events[at].id, not ids.has(next.events[at].id))
    })
    :translate_one(group) => order.change_group("{group}", it => {
      edit household = it.households[1]
      household.language = household.language.other()
    })
    :correct(group) => order.change_group("{group}", it => {
      toggle(edit it.households[0].name)
      toggle(edit it.households[1].address)
    })
    :add_blank(group) => order.change_group("{group}", it => it.unnamed = 3 - it.unnamed)
    :reorder => next.events.swap(0, 2)
    :reload => order = read_order(write_order(order)) else panic("a saved order opens")
  }

  order.revise(next)
}

// What someone who stuffed that line's envelopes now would put in them, and how many they'd fill.
fn stuffing_for(order: Order, group: Group, line: Int) -> (Map<Card, Face>, Int) {
  household = group.households.get(line) else group.anyone()
  stack =
    Map.of(household.cards(order.wedding.events), card => (card, face_of(order.wedding, card)))
  (stack, if line < group.households.size { 1 } else { group.unnamed })
}

test "an envelope shows as stuffed just if it holds its cards as they read now" (
  steps: List<Step>,
) {
  var order = Order(small_wedding())
  for i, language in [Language.english, :english, :hindi] {
    event_ids: List<Id> = ["haldi", "sangeet"]
    order.put_group(Group { id: "{i}", language, event_ids, unnamed: 1 }.with_names(["Rao", "Rao"]))
  }

  var on_the_table = Map<(Int, Int), (Map<Card, Face>, Int)>()
  for step in [Step.tick(0, 0), :tick(1, 2), :tick(2, 1)] + steps {
    take_step(edit order, step)
    match step {
      :tick(at, line) => on_the_table[(at, line)] = stuffing_for(order, order.groups[at], line)
      :untick(at, line) => _ = on_the_table.swap_remove((at, line))
      else => {}
    }

    for at, group in order.groups {
      for line, shown in order.checklist(group) {
        (held, owed) = (on_the_table.get((at, line)), stuffing_for(order, group, line))
        expect shown.is_stuffed == (held == owed)
        expect shown.to_replace == owed.0.keys().filter(
          card => held is some((faces, _))
            and faces.get(card) is some(face)
            and face != owed.0[card]
        )
      }
    }
  }
}
