// The ids of events, hosts, groups and households, and lists of them.

// Ids are random, so one is never used again after its event, host or group has gone.
pub type Id = Text

// This sorts, since a type's claim can't rely on a Set, which could be too small for its ids.
pub fn are_distinct(ids: [Id]) -> Bool {
  claim result == ids.all_distinct(id => id)

  in_order = ids.sorted()
  for at in 1..in_order.size {
    invariant in_order[..min(at, in_order.size)].all_distinct(id => id)

    if in_order[at - 1] == in_order[at] { return false }
  }

  true
}

// Takes an id that's free, so that nothing rests on two random ones never being the same.
pub fn reserve_id(edit taken: Set<Id>, wanted: Id) -> Id {
  claim not (old taken).has(result)
  claim (old taken).has(wanted) or result == wanted
  claim every id: Id { taken.has(id) == (id == result or (old taken).has(id)) }

  var id = copy wanted
  while taken.has(id) { id += "+" }

  taken.add(id)
  id
}

// Puts the id in the list, or takes it out.
pub fn set_member(edit ids: List<Id>, id: Id, is_member: Bool) {
  claim ids.has(id) == is_member
  claim every other: Id { other == id or ids.has(other) == (old ids).has(other) }
  claim if (old ids).has(id) == is_member { ids == old ids }

  if ids.has(id) == is_member { return }
  ids.retain(other => other != id)
  if is_member { ids.push(id) }
}

// An id for a household that needs no random one, since its whole group is made at once. Saved
// orders have ids of this form, so it mustn't change.
pub fn id_by_name(name: Str, namesakes_before: Int) -> Id { "{namesakes_before}:{name}" }
