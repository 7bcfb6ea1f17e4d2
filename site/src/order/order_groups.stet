// Changing an order's groups, by hand or by an import.
part of order

// Replaces the group that has its id, or else adds it.
pub fn Order.put_group(edit self, group: Group) {
  claim identical(self, Order { ..old self, groups: @groups })
  claim @groups.has(Group { ..group, households: with_distinct_ids(group.households) })
  claim every i, was in old @groups { was.id == group.id or @groups[i] == was }

  saved = Group { ..group, households: with_distinct_ids(group.households) }
  if @groups.find_where(other => other.id == group.id) is some(at) {
    @groups[at] = saved
  } else {
    @groups.push(saved)
  }
}

pub fn Order.change_group(edit self, id: Id, make_change: fn(edit Group)) {
  var group = copy (@groups.first_where(each => each.id == id) else return)
  make_change(edit group)
  @put_group(group)
}

pub fn Order.remove_group(edit self, id: Id) { @groups.retain(group => group.id != id) }

pub fn Order.import_list(edit self, sheet: Sheet, meanings: [Meaning], removes: Bool, new_id: Id)
    fails Refusal {
  // A refused import changes nothing, and no import touches a card, an approval or a tick.
  claim if fails { identical(self, old self) }
  claim identical(self, Order { ..old self, groups: @groups })
  claim if succeeds {
    @groups == with_list(old @groups, read_list(sheet, meanings, old @groups, new_id), removes)
  }

  @groups = with_list(@groups, read_list(sheet, meanings, @groups, new_id), removes)
}
