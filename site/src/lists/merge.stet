// What a guest list does to the groups.
import ../order/guests { Group }
import ../order/household { Household }
import ./entries { Entry, GuestList }

// With `removes`, a group that the list has rows for loses the named households that aren't in it.
pub fn with_list(groups: [Group], list: GuestList, removes: Bool) -> List<Group> {
  spec known = groups + list.new_groups

  // A group gets just its own rows, and one that has none is left alone.
  claim result.size == known.size
  claim every i in 0..known.size {
    own = list.entries.filter(entry => entry.group_id == known[i].id)
    result[i] == if own.is_empty() { known[i] } else { with_entries(known[i], own, removes) }
  }

  (groups.list() + list.new_groups).map(group => {
    own = list.entries.filter(entry => entry.group_id == group.id)
    if own.is_empty() { group } else { with_entries(group, own, removes) }
  })
}

fn with_entries(group: Group, entries: [Entry], removes: Bool) -> Group {
  households = pair_off(group, entries)
    .filter(pair => pair.entry is not none or not removes)
    .map(pair => pair.outcome())
  Group { ..group, households }
}

// A household as it was, or as it starts if it's new, and the row that's about it.
data Pair { household: Household, entry: Entry? }

fn Pair.outcome(self) -> Household {
  entry = @entry else return @household
  Household {
    ..@household.with_choices(entry.language, entry.answers),
    address: entry.address else @household.address,
  }
}

fn Pair.is_free_for(self, entry: Entry) -> Bool { @entry is none and @household.name == entry.name }

// Namesakes pair off by equal address first, and then in order.
fn pair_off(group: Group, entries: [Entry]) -> List<Pair> {
  var pairs = group.households.map(household => Pair { household, entry: none })
  var rest = List<Entry>()
  for entry in entries {
    found =
      pairs.find_where(pair => pair.is_free_for(entry) and entry.address == pair.household.address)
    if found is some(at) { pairs[at].entry = entry } else { rest.push(entry) }
  }

  for entry in rest {
    if pairs.find_where(pair => pair.is_free_for(entry)) is some(at) {
      pairs[at].entry = entry
    } else {
      pairs.push(Pair { household: group.newcomer(entry.new_id, entry.name), entry })
    }
  }

  pairs
}
