// Things about the guest list that may be meant, but are more often slips. None of them stops an
// order.
import unicode
import ./cards { Piece, mentions, pieces_of, title_of }
import ./guests { Group, count_invited }
import ./wedding { Wedding }

pub fn cautions_about(groups: [Group], wedding: Wedding) -> List<Text> {
  if groups.is_empty() { return [] }

  // Reading the cards is slow, so it's done once for all the groups.
  pieces = pieces_of(wedding.events)
  mentioning = wedding.events.map(event => pieces.filter(piece => mentions(wedding, piece, event)))
  unattended = wedding.events.filter(event => count_invited(groups, event.id) == 0)
  unattended.map(
    event => "Nobody is invited to {title_of(event, wedding)}, so its insert won't be printed."
  )
    + groups.flat_map(group => cautions_about_group(group, wedding, mentioning))
    + repeated_households(groups)
      .map(name => "{name} is listed more than once, and gets an envelope each time.")
}

// `mentioning` has the pieces that mention each event.
fn cautions_about_group(group: Group, wedding: Wedding, mentioning: [List<Piece>]) -> List<Text> {
  if group.size() == 0 { return ["The group “{group.name}” has no households."] }
  stack = group.anyone().cards(wedding.events)
  var found = List<Text>()
  if stack.size == 1 {
    found.push("The group “{group.name}” has no invitations, and gets only the main card.")
  }

  for at, event in wedding.events {
    if group.event_ids.has(event.id) { continue }
    card = stack.first_where(each => mentioning[at].has(each.piece)) else continue
    found.push(
      "The group “{group.name}” isn't invited to {title_of(event, wedding)}, but gets a card that mentions it ({card.piece.title(wedding)})."
    )
  }

  found
}

fn repeated_households(groups: [Group]) -> List<Text> {
  var times_seen = Map<Text, Int>(), repeated = List<Text>()
  for name in groups.flat_map(group => group.households.map(household => household.name)) {
    edit times = times_seen.get_or_insert(unicode.name_key(name), 0)
    times += 1
    if times == 2 { repeated.push(name) }
  }

  repeated
}
