// What a group's form does to its group.
import ../language { Language, is_written }
import ./guests { Count, Group }
import ./household { Answer, Household, has_choices, ids_of, missing_from }
import ./ids { Id, reserve_id }

// What a group's form holds. It has a language, or an answer for an event, only if one was chosen
// in it, since that's then set for every household.
pub data Edits {
  name: Text,
  language: Language? = none,
  answers: List<Answer> = [],
  households: List<Household>,
  unnamed: Count,
}

// Makes the edits of a form that was opened on `opened`. `newest` is the group as it is now, which
// another tab may have changed since.
pub fn with_edits(newest: Group, opened: Group, edits: Edits) -> Group {
  spec listed = merged(newest, opened.households, edits.households)

  claim result.id == newest.id

  // What the form changed is saved, and what it left alone stays as it is now.
  claim result.name == if edits.name == opened.name { newest.name } else { edits.name }
  claim result.unnamed
    == if edits.unnamed == opened.unnamed { newest.unnamed } else { edits.unnamed }
  claim has_choices(newest.anyone(), result.anyone(), edits.language, edits.answers)
  claim result.households.size == listed.size
  claim every i in 0..listed.size {
    has_choices(listed[i], result.households[i], edits.language, edits.answers)
  }

  anyone = newest.anyone().with_choices(edits.language, edits.answers)
  Group {
    id: newest.id,
    name: if edits.name == opened.name { newest.name } else { edits.name },
    language: anyone.language,
    event_ids: anyone.event_ids,
    households: merged(newest, opened.households, edits.households)
      .map(household => household.with_choices(edits.language, edits.answers)),
    unnamed: if edits.unnamed == opened.unnamed { newest.unnamed } else { edits.unnamed },
  }
}

fn merged(newest: Group, opened: [Household], listed: [Household]) -> List<Household> {
  // Whoever added a household or took one off, that counts. A new one starts as its group.
  claim is_permutation(
    result,
    missing_from(newest.households, missing_from(opened, listed))
      + missing_from(listed, opened).map(each => newest.newcomer(each.id, each.name)),
  )

  // They're in the order of the form's list, followed by any that another tab has added.
  claim every i in 1..result.size {
    place_in(listed, result[i - 1].id) <= place_in(listed, result[i].id)
  }

  var places = Map<Id, Int>()
  for at, household in listed {
    invariant every id: Id {
      places.get(id) == listed[..at].find_last_where(each => each.id == id)
    }

    places[household.id] = at
  }

  kept = missing_from(newest.households, missing_from(opened, listed))
  added = missing_from(listed, opened).map(each => newest.newcomer(each.id, each.name))
  (kept + added).sorted_by(each => places.get(each.id) else listed.size)
}

spec fn place_in(listed: [Household], id: Id) -> Int {
  listed.find_last_where(each => each.id == id) else listed.size
}

// The households in a form's list. A line is the next of the group's households that has that
// name, or else a new one, whose id is made from `new_id`.
pub fn households_listed(text: Str, group: Group, new_id: Id) -> List<Household> {
  var waiting = group.households.reversed().group_by(each => on_one_line(each.name))
  var listed = List<Household>(), taken = ids_of(group.households)
  for at, name in households_in(text) {
    known = waiting.get_or_insert(on_one_line(name), []).pop()
    listed.push(known else group.newcomer(reserve_id(edit taken, "{new_id}-{at}"), name))
  }

  listed
}

// A name that has lost some of its lines, but not all. Nothing says which of those households
// were meant, and a guess could leave one with another's tick.
pub fn unclear_removal(opened: [Household], listed: [Household]) -> Text? {
  names = Set.of(listed.map(each => on_one_line(each.name)))
  (try missing_from(opened, listed).first_where(each => names.has(on_one_line(each.name)))).name
}

pub fn list_of(households: [Household]) -> Text {
  households.map(each => on_one_line(each.name)).join("\n")
}

// This leaves nothing that a field or `lines` would change.
fn on_one_line(name: Str) -> Text {
  name.replace("\r", " ").replace("\n", " ").replace("\u{feff}", "")
}

// Each line is a household. Only the blank lines are dropped, and the rest aren't even trimmed.
fn households_in(text: Str) -> List<Text> {
  text.lines().filter(line => is_written(line)).map(line => "{line}")
}
