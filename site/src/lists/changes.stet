// What an import would change. It's found by comparing the order before and after, so that the
// preview can't leave anything out.
import fields
import ../language { is_written }
import ../order/cards { title_of }
import ../order/guests { Group }
import ../order/household { Household, missing_from }
import ../order/ids { Id }
import ../order/order { Order }
import ../order/print_runs

pub table Kind | label: Str {
  removed      | "Removed"
  changed      | "Changed"
  added        | "Added"
}

pub data Change { key id: Id, kind: Kind, name: Text, group: Text, details: Text }
pub Change is fields.Fields

// Removals come first, since they most need to be seen.
pub fn changes_between(before: Order, after: Order) -> List<Change> {
  titles = after.wedding.events.map(event => (event.id, title_of(event, after.wedding)))
  var changes = List<Change>()
  for group in after.groups {
    earlier = before.groups.first_where(each => each.id == group.id)?.households else []
    by_id = Map.of(earlier, household => (household.id, household))
    for gone in missing_from(earlier, group.households) {
      changes.push(change(:removed, gone, group, describe(gone, titles)))
    }

    for now in group.households {
      if by_id.get(now.id) is some(was) {
        if was != now {
          changes.push(change(:changed, now, group, compare(was, now, titles)))
        }
      } else {
        changes.push(change(:added, now, group, describe(now, titles)))
      }
    }
  }

  changes.sorted_by(each => Int(each.kind))
}

fn change(kind: Kind, household: Household, group: Group, details: Text) -> Change {
  Change { id: "{group.id}/{household.id}", kind, name: household.name, group: group.name, details }
}

fn describe(household: Household, titles: [(Id, Text)]) -> Text {
  events = titles.filter(((id, _)) => household.event_ids.has(id)).map(((_, title)) => title)
  invitations = if events.is_empty() { "no events" } else { events.join(", ") }
  address = if is_written(household.address) { "\n{household.address}" } else { "" }
  "{household.language.label}: {invitations}{address}"
}

fn compare(was: Household, now: Household, titles: [(Id, Text)]) -> Text {
  var parts = List<Text>()
  if was.language != now.language { parts.push("Now in {now.language.label}") }
  for (id, title) in titles {
    if was.event_ids.has(id) == now.event_ids.has(id) { continue }
    parts.push(if now.event_ids.has(id) { "Invited to {title}" } else { "Taken off {title}" })
  }

  if was.address != now.address {
    parts.push("Address: {or_none(now.address)} (was {or_none(was.address)})")
  } else if is_written(now.address) {
    parts.push("Still at {now.address}")  // This tells it from its namesakes.
  }

  parts.join("\n")
}

fn or_none(address: Str) -> Str {
  if address.is_empty() { "none" } else { address }
}

// As in "3 added, 1 changed, 0 removed".
pub fn summary_of(changes: [Change]) -> Text {
  [Kind.added, :changed, :removed]
    .map(kind => "{changes.count(each => each.kind == kind).with_commas()} {kind.name}")
    .join(", ")
}

pub data Quantity { key card: Text, before: Int, after: Int }
pub Quantity is fields.Fields

// How many of each card are still to print, for those that have a run before or after.
pub fn quantities_between(before: Order, after: Order) -> List<Quantity> {
  (was, now) = (before.runs(), after.runs())
  print_runs.every_card(after.wedding.events)
    .filter(card => was.any(run => run.card == card) or now.any(run => run.card == card))
    .map(card => Quantity {
      card: card.title(after.wedding),
      before: was.first_where(run => run.card == card)?.quantity else 0,
      after: now.first_where(run => run.card == card)?.quantity else 0,
    })
}
