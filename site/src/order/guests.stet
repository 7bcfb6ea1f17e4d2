// Who is invited to what, and so what goes in each envelope.
import json { Json }
import ../language { Language }
import ./cards { Card }
import ./household { Household, id_by_name }
import ./wedding { Event, Id }

// The limit catches a slip of the finger, and a larger crowd can be split into several groups.
pub type Count = Int where 0 <= it <= 9999, "Enter a whole number from 0 to 9,999."

// Households that read the same language and are invited to the same events.
pub data Group {
  key id: Id,
  name: Text = "",
  language: Language = :english,
  event_ids: List<Id> = [],
  households: List<Household> = [],
  unnamed: Count = 0,  // More households, whose envelopes will be addressed by hand.
}

pub Group is Json {
  version = 2
  fn upgrade(take old: GroupV1) -> Group {
    Group {
      id: old.id,
      name: old.name,
      language: old.language,
      event_ids: old.event_ids,
      unnamed: old.unnamed,
    }.with_names(old.households)
  }
}

// A group as it was saved when a household was only a name.
data GroupV1 {
  id: Id,
  name: Text = "",
  language: Language = :english,
  event_ids: List<Id> = [],
  households: List<Text> = [],
  unnamed: Count = 0,
}

pub GroupV1 is Json

// Gives the group these households, with the ids that an older order's ticks are kept under.
pub fn Group.with_names(self, names: [Text]) -> Group {
  households = List.filled_by(names.size, at => {
    name = names[at]
    Household { id: id_by_name(name, names[..at].count(other => other == name)), name }
  })

  Group { ..self, households }
}

pub data Envelope { addressee: Text?, cards: List<Card> }

pub fn Group.size(self) -> Int { @households.size + @unnamed }

// A household is owed the main card and the insert for each of its events, in its language.
pub spec fn is_owed(group: Group, events: [Event], card: Card) -> Bool {
  card.language == group.language and match card.piece {
    :main => true
    :insert(id) => group.event_ids.has(id) and events.any(event => event.id == id)
  }
}

// The cards are in the order that they're stacked in.
pub fn Group.cards(self, events: [Event]) -> List<Card> {
  claim every card: Card { result.has(card) == is_owed(self, events, card) }
  claim every card: Card { result.count(other => other == card) <= 1 }

  var stack: List<Card> = [Card { piece: :main, language: @language }]
  for event in events {
    insert = Card { piece: :insert(event.id), language: @language }
    if @event_ids.has(event.id) and not stack.has(insert) { stack.push(insert) }
  }

  stack
}

pub fn Group.envelopes(self, events: [Event]) -> List<Envelope> {
  claim result.size == @households.size + @unnamed
  claim every i in 0..result.size { result[i].addressee == @households.get(i)?.name }
  claim every envelope in result { envelope.cards == @cards(events) }

  stack = @cards(events)
  List.filled_by(@size(), i => Envelope { addressee: @households.get(i)?.name, cards: stack })
}

pub fn count_households(groups: [Group]) -> Int { groups.sum(group => group.size()) }

pub fn count_invited(groups: [Group], event_id: Id) -> Int {
  groups.sum(group => if group.event_ids.has(event_id) { group.size() } else { 0 })
}
