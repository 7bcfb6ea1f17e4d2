// A household, and the cards that go in its envelope.
import json { Json }
import ../language { Language, is_written }
import ./cards { Card }
import ./ids { Id, reserve_id, set_member }
import ./wedding { Event }

// The id tells it from the others in its group, whatever their names are or come to be.
pub data Household is Json {
  key id: Id,
  name: Text,
  address: Text = "",
  language: Language,
  event_ids: List<Id>,
}

// A household is owed the main card and the insert for each of its events, in its language.
pub spec fn is_owed(household: Household, events: [Event], card: Card) -> Bool {
  card.language == household.language and match card.piece {
    :main => true
    :insert(id) => household.event_ids.has(id) and events.any(event => event.id == id)
  }
}

// The cards are in the order that they're stacked in.
pub fn Household.cards(self, events: [Event]) -> List<Card> {
  claim every card: Card { result.has(card) == is_owed(self, events, card) }
  claim every card: Card { result.count(other => other == card) <= 1 }

  var stack: List<Card> = [Card { piece: :main, language: @language }]
  for event in events {
    insert = Card { piece: :insert(event.id), language: @language }
    if @event_ids.has(event.id) and not stack.has(insert) { stack.push(insert) }
  }

  stack
}

// This is quicker than building the stack, for counting thousands of households.
pub fn Household.gets(self, card: Card, events: [Event]) -> Bool {
  claim result == is_owed(self, events, card)

  if card.language != @language { return false }
  :insert(id) = card.piece else return true
  @event_ids.has(id) and events.any(event => event.id == id)
}

pub data Answer { event_id: Id, is_invited: Bool }

// Sets the language if there's one, and each invitation that has an answer.
pub fn Household.with_choices(self, language: Language?, answers: [Answer]) -> Household {
  claim has_choices(self, result, language, answers)

  var event_ids = copy @event_ids
  for answer in answers {
    set_member(edit event_ids, answer.event_id, answer.is_invited)
  }

  Household { ..self, language: language else @language, event_ids }
}

// What was chosen is set, and all else is as it was.
pub spec fn has_choices(
  before: Household,
  after: Household,
  language: Language?,
  answers: [Answer],
) -> Bool {
  after
      == Household { ..before, language: language else before.language, event_ids: after.event_ids }
    and every id: Id {
      after.event_ids.has(id) == (answer_for(id, answers) else before.event_ids.has(id))
    }
}

// The latest answer counts.
pub spec fn answer_for(id: Id, answers: [Answer]) -> Bool? {
  last = try answers.last()
  if last.event_id == id { last.is_invited } else { answer_for(id, answers[..answers.size - 1]) }
}

// Makes the edits of a form, which turned `opened` into `edited`. This household is the newest
// version, which another tab may have changed since the form was opened.
pub fn Household.with_edits(self, opened: Household, edited: Household) -> Household {
  // It keeps its id, and so its tick.
  claim result.id == @id

  // What the form changed is saved, and what it left alone stays as it is now.
  claim result.name == if edited.name == opened.name { @name } else { edited.name }
  claim result.address == if edited.address == opened.address { @address } else { edited.address }
  claim result.language
    == if edited.language == opened.language { @language } else { edited.language }
  claim every id: Id {
    is_ticked = edited.event_ids.has(id)
    result.event_ids.has(id)
      == if is_ticked == opened.event_ids.has(id) { @event_ids.has(id) } else { is_ticked }
  }

  kept_ids = @event_ids.filter(id => edited.event_ids.has(id) or not opened.event_ids.has(id))
  added_ids = edited.event_ids.filter(id => not opened.event_ids.has(id) and not @event_ids.has(id))
  Household {
    id: @id,
    name: if edited.name == opened.name { @name } else { edited.name },
    address: if edited.address == opened.address { @address } else { edited.address },
    language: if edited.language == opened.language { @language } else { edited.language },
    event_ids: kept_ids + added_ids,
  }
}

// A name, with the address that tells it from its namesakes.
pub fn addressed(name: Str, address: Str) -> Text {
  if is_written(address) {
    "{name}, {address.lines().map(line => "{line}").join(", ")}"
  } else {
    name
  }
}

pub fn ids_of(households: [Household]) -> Set<Id> {
  claim every id: Id {
    result.has(id) == households.any(household => household.id == id)
  }

  Set.of(households.map(household => household.id))
}

pub fn with_distinct_ids(households: [Household]) -> List<Household> {
  claim result.all_distinct(household => household.id)

  // Only an id changes, and only if an earlier household has it. So that one keeps its tick.
  claim result.size == households.size
  claim every i, was in households {
    result[i] == Household { ..was, id: result[i].id }
      and (result[i].id == was.id or households[..i].any(earlier => earlier.id == was.id))
  }

  var taken = ids_of(households), seen = Set<Id>(), distinct = List<Household>()
  for done, household in households {
    invariant distinct.size == done and distinct.all_distinct(each => each.id)
    invariant every id: Id {
      seen.has(id) == households[..done].any(each => each.id == id)
    }

    invariant every each in households { taken.has(each.id) }
    invariant every i, now in distinct {
      now == Household { ..households[i], id: now.id }
        and taken.has(now.id)
        and (now.id == households[i].id
          or (households[..i].any(earlier => earlier.id == households[i].id)
            and not households.any(each => each.id == now.id)))
    }

    id = if seen.add(household.id) { household.id } else { reserve_id(edit taken, household.id) }
    distinct.push(Household { ..household, id })
  }

  distinct
}

// The households of `these` that aren't among `those`.
pub fn missing_from(these: [Household], those: [Household]) -> List<Household> {
  claim result == these.filter(household => not those.any(other => other.id == household.id))

  ids = ids_of(those)
  these.filter(household => not ids.has(household.id))
}
