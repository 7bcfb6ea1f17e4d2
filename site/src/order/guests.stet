// Who is invited to what, and so what goes in each envelope.
import json { Json }
import ../language { Language, is_written }
import ./cards { Card }
import ./wedding { Event, Id }

// The limit catches a slip of the finger, and a larger crowd can be split into several groups.
pub type Count = Int where 0 <= it <= 9999, "Enter a whole number from 0 to 9,999."

// Households that read the same language and are invited to the same events.
pub data Group is Json {
  key id: Id,
  name: Text = "",
  language: Language = :english,
  event_ids: List<Id> = [],
  households: List<Text> = [],
  unnamed: Count = 0,  // More households, whose envelopes will be addressed by hand.
}

pub data Envelope { addressee: Text?, cards: List<Card> }

pub fn Group.size(self) -> Int { @households.size + @unnamed }

// A household is owed the main card and the insert for each of its events, in its language.
pub spec fn is_owed(group: Group, events: [Event], card: Card) -> Bool {
  card.language == group.language and match card.piece {
    :main => true
    :insert(id) => group.event_ids.has(id) and events.any(event => event.id == id)
  }
}

// The cards are in the order that they're stacked in.
pub fn Group.cards(self, events: [Event]) -> List<Card> {
  claim every card: Card { result.has(card) == is_owed(self, events, card) }
  claim every card: Card { result.count(other => other == card) <= 1 }

  var stack: List<Card> = [Card { piece: :main, language: @language }]
  for event in events {
    insert = Card { piece: :insert(event.id), language: @language }
    if @event_ids.has(event.id) and not stack.has(insert) { stack.push(insert) }
  }

  stack
}

pub fn Group.envelopes(self, events: [Event]) -> List<Envelope> {
  claim result.size == @households.size + @unnamed
  claim every i in 0..result.size { result[i].addressee == @households.get(i) }
  claim every envelope in result { envelope.cards == @cards(events) }

  stack = @cards(events)
  List.filled_by(@size(), i => Envelope { addressee: @households.get(i), cards: stack })
}

// Makes the edits of a form, which turned `opened` into `edited`. This group is the newest version,
// which another tab may have changed since the form was opened.
pub fn Group.with_edits(self, opened: Group, edited: Group) -> Group {
  claim result.id == edited.id

  // What the form changed is saved, and what it left alone stays as it is now.
  claim result.name == if edited.name == opened.name { @name } else { edited.name }
  claim result.language
    == if edited.language == opened.language { @language } else { edited.language }
  claim result.unnamed == if edited.unnamed == opened.unnamed { @unnamed } else { edited.unnamed }
  claim every id: Id {
    is_ticked = edited.event_ids.has(id)
    result.event_ids.has(id)
      == if is_ticked == opened.event_ids.has(id) { @event_ids.has(id) } else { is_ticked }
  }

  // Whoever added a household or took one off, that counts.
  claim if @households == opened.households { result.households == edited.households }
  claim every name: Text {
    added = times(name, edited.households) - times(name, opened.households)
    times(name, result.households) == max(0, times(name, @households) + added)
  }

  households = without(edited.households, without(opened.households, @households))
    + without(@households, opened.households)
  kept_ids = @event_ids.filter(id => edited.event_ids.has(id) or not opened.event_ids.has(id))
  added_ids = edited.event_ids.filter(id => not opened.event_ids.has(id) and not @event_ids.has(id))
  Group {
    id: edited.id,
    name: if edited.name == opened.name { @name } else { edited.name },
    language: if edited.language == opened.language { @language } else { edited.language },
    event_ids: kept_ids + added_ids,
    households: if @households == opened.households { edited.households } else { households },
    unnamed: if edited.unnamed == opened.unnamed { @unnamed } else { edited.unnamed },
  }
}

// Households can share a name, so each that's taken off removes only one.
fn without(names: [Text], taken_off: [Text]) -> List<Text> {
  claim every name: Text {
    times(name, result) == max(0, times(name, names) - times(name, taken_off))
  }

  var left: List<Text> = copy names
  for done, gone in taken_off {
    invariant every name: Text {
      times(name, left) == max(0, times(name, names) - times(name, taken_off[..done]))
    }

    if left.find(gone) is some(at) { _ = left.remove(at) }
  }

  left
}

spec fn times(name: Text, names: [Text]) -> Int { names.count(other => other == name) }

// Each line is a household. Only the blank lines are dropped, and the rest aren't even trimmed.
pub fn households_in(text: Str) -> List<Text> {
  text.lines().filter(line => is_written(line)).map(line => "{line}")
}

pub fn count_households(groups: [Group]) -> Int { groups.sum(group => group.size()) }

pub fn count_invited(groups: [Group], event_id: Id) -> Int {
  groups.sum(group => if group.event_ids.has(event_id) { group.size() } else { 0 })
}
