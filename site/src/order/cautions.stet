// Things about the guest list that may be meant, but are more often slips. None of them stops an
// order.
import unicode
import ./cards { Piece, mentions, pieces_of, title_of }
import ./guests { Group, count_invited }
import ./household { Household }
import ./wedding { Wedding }

pub fn cautions_about(groups: [Group], wedding: Wedding) -> List<Text> {
  if groups.is_empty() { return [] }

  // Reading the cards is slow, so it's done once for all the groups.
  pieces = pieces_of(wedding.events)
  mentioning = wedding.events.map(event => pieces.filter(piece => mentions(wedding, piece, event)))
  unattended = wedding.events.filter(event => count_invited(groups, event.id) == 0)
  unattended.map(
    event => "Nobody is invited to {title_of(event, wedding)}, so its insert won't be printed."
  )
    + groups.flat_map(group => cautions_about_group(group, wedding, mentioning))
    + repeated_households(groups)
      .map(name => "{name} is listed more than once, and gets an envelope each time.")
}

// What looks wrong with an envelope. `left_out` has an event's place, and a card that mentions it.
type Slip = no_invitations | left_out(Int, Piece)

// `mentioning` has the pieces that mention each event.
fn cautions_about_group(group: Group, wedding: Wedding, mentioning: [List<Piece>]) -> List<Text> {
  if group.size() == 0 { return ["The group “{group.name}” has no households."] }
  usual = slips_of(group.anyone(), wedding, mentioning)
  var names = Map.of(usual, slip => (slip, List<Text>()))
  for household in group.households {
    for slip in slips_of(household, wedding, mentioning) {
      names.get_or_insert(slip, []).push(household.name)
    }
  }

  var found = List<Text>()
  for slip, named in names {
    unnamed = if usual.has(slip) { group.unnamed } else { 0 }
    if usual.has(slip) and named.size == group.households.size {
      found.push("The group “{group.name}” {describe(slip, wedding)}")
    } else if named.size + unnamed > 0 {
      var whose = copy named
      if unnamed > 0 {
        whose.push(unnamed.with_noun("unnamed household", "unnamed households"))
      }

      wrong = describe(slip, wedding, is_plural: named.size + unnamed > 1)
      found.push("In “{group.name}”, {whose.join("; ")} {wrong}")
    }
  }

  found
}

fn slips_of(household: Household, wedding: Wedding, mentioning: [List<Piece>]) -> List<Slip> {
  stack = household.cards(wedding.events)
  var found = List<Slip>()
  if stack.size == 1 { found.push(:no_invitations) }
  for at, event in wedding.events {
    if household.event_ids.has(event.id) { continue }
    card = stack.first_where(each => mentioning[at].has(each.piece)) else continue
    found.push(:left_out(at, card.piece))
  }

  found
}

fn describe(slip: Slip, wedding: Wedding, is_plural: Bool = false) -> Text {
  (has, is_not, gets) = if is_plural { ("have", "aren't", "get") } else { ("has", "isn't", "gets") }
  :left_out(at, piece) = slip else return "{has} no invitations, and {gets} only the main card."
  "{is_not} invited to {title_of(wedding.events[at], wedding)}, but {gets} a card that mentions it ({piece.title(wedding)})."
}

fn repeated_households(groups: [Group]) -> List<Text> {
  var times_seen = Map<Text, Int>(), repeated = List<Text>()
  for name in groups.flat_map(group => group.households.map(household => household.name)) {
    edit times = times_seen.get_or_insert(unicode.name_key(name), 0)
    times += 1
    if times == 2 { repeated.push(name) }
  }

  repeated
}
