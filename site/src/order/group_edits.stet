// What a group's form does to its group.
import ../language { is_written }
import ./guests { Group }
import ./household { Household, missing_from }
import ./wedding { Id }

// Makes the edits of a form, which turned `opened` into `edited`. `newest` is the group as it is
// now, which another tab may have changed since the form was opened.
pub fn with_edits(newest: Group, opened: Group, edited: Group) -> Group {
  claim result.id == edited.id

  // What the form changed is saved, and what it left alone stays as it is now.
  claim result.name == if edited.name == opened.name { newest.name } else { edited.name }
  claim result.language
    == if edited.language == opened.language { newest.language } else { edited.language }
  claim result.unnamed
    == if edited.unnamed == opened.unnamed { newest.unnamed } else { edited.unnamed }
  claim every id: Id {
    is_ticked = edited.event_ids.has(id)
    result.event_ids.has(id)
      == if is_ticked == opened.event_ids.has(id) { newest.event_ids.has(id) } else { is_ticked }
  }

  claim result.households == merged(newest.households, opened.households, edited.households)

  kept_ids = newest.event_ids.filter(id => edited.event_ids.has(id) or not opened.event_ids.has(id))
  added_ids =
    edited.event_ids.filter(id => not opened.event_ids.has(id) and not newest.event_ids.has(id))
  Group {
    id: edited.id,
    name: if edited.name == opened.name { newest.name } else { edited.name },
    language: if edited.language == opened.language { newest.language } else { edited.language },
    event_ids: kept_ids + added_ids,
    households: merged(newest.households, opened.households, edited.households),
    unnamed: if edited.unnamed == opened.unnamed { newest.unnamed } else { edited.unnamed },
  }
}

// They're in the order of the form's list, followed by any that another tab has added.
fn merged(newest: [Household], opened: [Household], listed: [Household]) -> List<Household> {
  // Whoever added a household or took one off, that counts.
  claim is_permutation(
    result,
    missing_from(newest, missing_from(opened, listed)) + missing_from(listed, opened),
  )

  var places = Map<Id, Int>()
  for at, household in listed { places[household.id] = at }

  kept = missing_from(newest, missing_from(opened, listed))
  (kept + missing_from(listed, opened)).sorted_by(each => places.get(each.id) else listed.size)
}

// The households in a form's list. A line is the next of the group's households that has that
// name, or else a new one, whose id is made from `new_id`.
pub fn households_listed(text: Str, group: Group, new_id: Id) -> List<Household> {
  var waiting = group.households.reversed().group_by(each => on_one_line(each.name))
  var listed = List<Household>()
  for at, name in households_in(text) {
    known = waiting.get_or_insert(on_one_line(name), []).pop()
    listed.push(known else Household { id: "{new_id}-{at}", name })
  }

  listed
}

// A name that has lost some of its lines, but not all. Nothing says which of those households
// were meant, and a guess could leave one with another's tick.
pub fn unclear_removal(opened: [Household], listed: [Household]) -> Text? {
  names = Set.of(listed.map(each => on_one_line(each.name)))
  (try missing_from(opened, listed).first_where(each => names.has(on_one_line(each.name)))).name
}

pub fn list_of(households: [Household]) -> Text {
  households.map(each => on_one_line(each.name)).join("\n")
}

// This leaves nothing that a field or `lines` would change.
fn on_one_line(name: Str) -> Text {
  name.replace("\r", " ").replace("\n", " ").replace("\u{feff}", "")
}

// Each line is a household. Only the blank lines are dropped, and the rest aren't even trimmed.
fn households_in(text: Str) -> List<Text> {
  text.lines().filter(line => is_written(line)).map(line => "{line}")
}
