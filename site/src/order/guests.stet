// Who is invited to what, and so what goes in each envelope.
import json { Json }
import ../language { Language }
import ./cards { Card }
import ./household { Household }
import ./ids { Id, id_by_name, set_member }
import ./older_orders { GroupV1, upgrade_group }
import ./wedding { Event }

// The limit catches a slip of the finger, and a larger crowd can be split into several groups.
pub type Count = Int where 0 <= it <= 9999, "Enter a whole number from 0 to 9,999."

// Its language and events are those of its unnamed households, and those that a named one starts
// with.
pub data Group {
  key id: Id,
  name: Text = "",
  language: Language = :english,
  event_ids: List<Id> = [],
  households: List<Household> = [],
  unnamed: Count = 0,  // More households, whose envelopes will be addressed by hand.
}

pub Group is Json {
  version = 2
  fn upgrade(take old: GroupV1) -> Group { upgrade_group(old) }
}

// Replaces the group's named households with a new one for each name.
pub fn Group.with_names(self, names: [Text]) -> Group {
  households = List.filled_by(names.size, at => {
    name = names[at]
    @newcomer(id_by_name(name, names[..at].count(other => other == name)), name)
  })

  Group { ..self, households }
}

pub fn Group.newcomer(self, id: Id, name: Str) -> Household {
  claim result.id == id and result.name == name and result.address == ""
  claim result.language == @language and result.event_ids == @event_ids

  Household { id, name, language: @language, event_ids: @event_ids }
}

// Stands for each of the unnamed households.
pub fn Group.anyone(self) -> Household {
  claim result.name == "" and result.address == ""
  claim result.language == @language and result.event_ids == @event_ids

  @newcomer("", "")
}

pub fn Group.size(self) -> Int { @households.size + @unnamed }

// Counts the unnamed households too.
pub fn Group.count(self, is_counted: fn(Household) -> Bool) -> Int {
  @households.count(is_counted) + if is_counted(@anyone()) { @unnamed } else { 0 }
}

pub fn Group.count_invited(self, event_id: Id) -> Int {
  @count(household => household.event_ids.has(event_id))
}

pub fn Group.has_own_languages(self) -> Bool {
  @households.any(household => household.language != @language)
}

// Whether all of its households are invited, or none if they differ.
pub fn Group.shared_answer(self, event_id: Id) -> Bool? {
  if @size() == 0 { return @event_ids.has(event_id) }
  invited = @count_invited(event_id)
  if 0 < invited < @size() { none } else { invited > 0 }
}

pub fn Group.set_invited(edit self, event_id: Id, is_invited: Bool) {
  claim has_set_invited(old self, self, event_id, is_invited)

  set_member(edit @event_ids, event_id, is_invited)
  for edit household in @households { set_member(edit household.event_ids, event_id, is_invited) }
}

// That one thing is set for the group and all of its households, and nothing else changes.
pub spec fn has_set_invited(before: Group, after: Group, id: Id, is_invited: Bool) -> Bool {
  after == Group { ..before, event_ids: after.event_ids, households: after.households }
    and has_set(before.event_ids, after.event_ids, id, is_invited)
    and after.households.size == before.households.size
    and every i in 0..after.households.size {
      (was, now) = (before.households[i], after.households[i])
      now == Household { ..was, event_ids: now.event_ids }
        and has_set(was.event_ids, now.event_ids, id, is_invited)
    }
}

spec fn has_set(before: [Id], after: [Id], id: Id, is_member: Bool) -> Bool {
  every other: Id {
    after.has(other) == if other == id { is_member } else { before.has(other) }
  }
}

pub fn Group.save_household(edit self, opened: Household, edited: Household) {
  claim self == Group { ..old self, households: @households }
  claim @households.size == (old @households).size
  claim every i, was in old @households {
    @households[i] == if was.id == opened.id { was.with_edits(opened, edited) } else { was }
  }

  for edit household in @households {
    if household.id == opened.id { household = household.with_edits(opened, edited) }
  }
}

pub fn Group.remove_household(edit self, id: Id) {
  claim self == Group { ..old self, households: (old @households).filter(each => each.id != id) }

  @households.retain(household => household.id != id)
}

// The named households come first.
pub spec fn Group.household_at(self, at: Int) -> Household { @households.get(at) else @anyone() }

pub data Envelope { household: Household, cards: List<Card> }

pub fn Group.envelopes(self, events: [Event]) -> List<Envelope> {
  claim result.size == @households.size + @unnamed
  claim every i in 0..result.size { result[i].household == @household_at(i) }
  claim every envelope in result { envelope.cards == envelope.household.cards(events) }

  (@households + List.filled(@unnamed, @anyone())).map(household => Envelope {
    household,
    cards: household.cards(events),
  })
}

pub fn count_households(groups: [Group]) -> Int { groups.sum(group => group.size()) }

pub fn count_invited(groups: [Group], event_id: Id) -> Int {
  groups.sum(group => group.count_invited(event_id))
}
