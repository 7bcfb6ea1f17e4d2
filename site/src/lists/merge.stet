// What a guest list does to the groups.
import ../order/guests { Group }
import ../order/household { Household, answer_for, ids_of }
import ../order/ids { Id, reserve_id }
import ./entries { Entry, GuestList }

// With `removes`, a group that the list has rows for loses the named households that aren't in it.
pub fn with_list(groups: [Group], list: GuestList, removes: Bool) -> List<Group> {
  spec known = groups + list.new_groups

  // A group gets just its own rows, and one that has none is left alone.
  claim result.size == known.size
  claim every i in 0..known.size {
    own = list.entries.filter(entry => entry.group_id == known[i].id)
    result[i] == if own.is_empty() { known[i] } else { with_entries(known[i], own, removes) }
  }

  // No id comes to be repeated.
  claim every i in 0..known.size {
    result[i].id == known[i].id
      and if known[i].households.all_distinct(each => each.id) {
        result[i].households.all_distinct(each => each.id)
      }
  }

  (groups.list() + list.new_groups).map(group => {
    own = list.entries.filter(entry => entry.group_id == group.id)
    if own.is_empty() { group } else { with_entries(group, own, removes) }
  })
}

fn with_entries(group: Group, entries: [Entry], removes: Bool) -> Group {
  spec pairs = pair_off(group, entries)
  spec kept = pairs.filter(pair => pair.entry is not none or not removes)

  // Each row's pair is one household. So is each household without a row, unless it's removed.
  claim result == Group { ..group, households: result.households }
  claim result.households.size == kept.size
  claim every i in 0..kept.size { is_outcome(kept[i], result.households[i]) }

  // No row is lost, or has other details than it gives.
  claim every entry in entries {
    any household in result.households { is_described(household, entry) }
  }

  // Nobody goes unless that's asked for, or changes unless a row has their name.
  claim if not removes {
    result.households.size >= group.households.size and every at, was in group.households {
      now = result.households[at]
      now.id == was.id
        and now.name == was.name
        and (now == was or entries.any(entry => entry.name == was.name))
    }
  }

  claim if removes { result.households.size == entries.size }
  claim if group.households.all_distinct(each => each.id) {
    result.households.all_distinct(each => each.id)
  }

  paired = pair_off(group, entries)

  // Every row has a pair, and every pair's row is one of these.
  prove every entry in entries { paired.count(pair => pair.entry == entry) > 0 }
  prove every entry in entries {
    any pair in kept { pair.entry == entry }
  }

  prove every pair in paired {
    if pair.entry is some(entry) { entries.count(other => other == entry) > 0 }
  }

  households =
    paired.filter(pair => pair.entry is not none or not removes).map(pair => pair.outcome())
  Group { ..group, households }
}

// A household as it was, or as it starts if it's new, and the row that's about it.
data Pair { household: Household, entry: Entry? }

// A household keeps its id, and so its tick, and whatever its row has no column for.
spec fn is_outcome(pair: Pair, now: Household) -> Bool {
  was = pair.household
  entry = pair.entry else return now == was
  now.id == was.id
    and now.name == was.name
    and now.address == (entry.address else was.address)
    and now.language == (entry.language else was.language)
    and every id: Id {
      now.event_ids.has(id) == (answer_for(id, entry.answers) else was.event_ids.has(id))
    }
}

spec fn is_described(household: Household, entry: Entry) -> Bool {
  household.name == entry.name
    and (entry.address is none or entry.address == household.address)
    and (entry.language is none or entry.language == household.language)
    and every id: Id {
      if answer_for(id, entry.answers) is some(is_invited) {
        household.event_ids.has(id) == is_invited
      }
    }
}

fn Pair.outcome(self) -> Household {
  claim is_outcome(self, result)

  entry = @entry else return @household
  Household {
    ..@household.with_choices(entry.language, entry.answers),
    address: entry.address else @household.address,
  }
}

fn Pair.is_free_for(self, entry: Entry) -> Bool { @entry is none and @household.name == entry.name }

// Namesakes pair off by equal address first, and then in order.
fn pair_off(group: Group, entries: [Entry]) -> List<Pair> {
  spec known = group.households.size

  // Each household is in one pair. Any other is a row's new household, which starts as its group.
  claim has_households(result, group)
  claim if group.households.all_distinct(each => each.id) {
    result.all_distinct(pair => pair.household.id)
  }

  // Each row is in one pair, with a household that has exactly its name.
  claim every entry: Entry {
    result.count(pair => pair.entry == entry) == entries.count(other => other == entry)
  }

  claim result.count(pair => pair.entry is not none) == entries.size
  claim every pair in result {
    if pair.entry is some(entry) { entry.name == pair.household.name }
  }

  // Nobody is added while a namesake has no row.
  claim every at in known..result.size {
    every pair in result {
      pair.entry is not none or pair.household.name != result[at].household.name
    }
  }

  // A row goes to another address only if each namesake at its own has such a row already.
  claim every pair in result {
    if pair.entry is some(entry) and entry.address != pair.household.address {
      is_address_taken(result[..known], entry)
    }
  }

  var pairs = group.households.map(household => Pair { household, entry: none })
  var rest = List<Entry>()
  for done, entry in entries {
    invariant every each: Entry {
      pairs.count(pair => pair.entry == each) + rest.count(other => other == each)
        == entries[..done].count(other => other == each)
    }

    invariant pairs.count(pair => pair.entry is not none) + rest.size == done
    invariant every pair in pairs {
      if pair.entry is some(each) {
        each.name == pair.household.name and each.address == pair.household.address
      }
    }

    found =
      pairs.find_where(pair => pair.is_free_for(entry) and entry.address == pair.household.address)
    if found is some(at) { pairs[at].entry = entry } else { rest.push(entry) }
  }

  var taken = ids_of(group.households)
  for done, entry in rest {
    invariant every each: Entry {
      pairs.count(pair => pair.entry == each) + rest[done..].count(other => other == each)
        == entries.count(other => other == each)
    }

    invariant pairs.count(pair => pair.entry is not none) + rest.size - done == entries.size

    invariant every each in rest { is_address_taken(pairs[..known], each) }
    invariant every id: Id { taken.has(id) == pairs.any(pair => pair.household.id == id) }

    if pairs.find_where(pair => pair.is_free_for(entry)) is some(at) {
      pairs[at].entry = entry
    } else {
      id = reserve_id(edit taken, entry.new_id)
      pairs.push(Pair { household: group.newcomer(id, entry.name), entry })
    }
  }

  pairs
}

spec fn has_households(pairs: [Pair], group: Group) -> Bool {
  pairs.size >= group.households.size and every at, pair in pairs {
    if at < group.households.size {
      pair.household == group.households[at]
    } else {
      pair.entry is some(entry)
        and pair.household == Household {
          id: pair.household.id,
          name: entry.name,
          language: group.language,
          event_ids: group.event_ids,
        }
        and (pair.household.id == entry.new_id
          or pairs[..at].any(each => each.household.id == entry.new_id))
    }
  }
}

spec fn is_address_taken(pairs: [Pair], entry: Entry) -> Bool {
  every pair in pairs {
    if pair.household.name == entry.name and entry.address == pair.household.address {
      pair.entry is some(other) and other.address == entry.address
    }
  }
}
