// The guide to stuffing the envelopes, with a checklist for each group.
import ../spreadsheets { is_under, spreadsheet }
import ./cards { Card, pieces_of }
import ./guests { Group }
import ./household { Household, is_owed }
import ./ids { Id }
import ./wedding { Event, Wedding }

// A line of a checklist, which is one addressed envelope or all of a group's blank ones.
pub data Chore { group_id: Id, household: Household?, count: Int = 1, cards: List<Card> }

pub fn chores_for(group: Group, events: [Event]) -> List<Chore> {
  spec named = group.households.size

  // Each household has a line with its name as it was typed, and the blank envelopes share one.
  claim result.size == named + if group.unnamed > 0 { 1 } else { 0 }
  claim every i in 0..named {
    result[i].household == group.households[i] and result[i].count == 1
  }

  claim if group.unnamed > 0 {
    result[named].household is none and result[named].count == group.unnamed
  }

  // A tick is for just the cards that its own household is owed.
  claim every chore in result {
    chore.group_id == group.id
      and are_owed(chore.cards, chore.household else group.anyone(), events)
  }

  var chores = group.households.map(household => Chore {
    group_id: group.id,
    household,
    cards: household.cards(events),
  })

  if group.unnamed > 0 {
    cards = group.anyone().cards(events)
    chores.push(Chore { group_id: group.id, household: none, count: group.unnamed, cards })
  }

  chores
}

// The stack has one of each card that the household is owed, and no other.
spec fn are_owed(stack: [Card], household: Household, events: [Event]) -> Bool {
  every card: Card {
    stack.count(other => other == card) == if is_owed(household, events, card) { 1 } else { 0 }
  }
}

// Has a row for each envelope, which also suits a mail merge for the labels.
pub fn envelope_list_csv(groups: [Group], wedding: Wedding) -> Text {
  claim result == spreadsheet(envelope_rows(groups, wedding))

  spreadsheet(envelope_rows(groups, wedding))
}

const headings: List<Text> = ["Household", "Group", "Language", "Cards", "Address"]

fn envelope_rows(groups: [Group], wedding: Wedding) -> List<List<Text>> {
  // After the headings, each household has one row, group by group, and there are no others.
  claim result.size == 1 + size_of(groups) and result[0] == headings
  claim lists_groups(result, groups, wedding)

  var rows: List<List<Text>> = [headings]
  for group in groups { rows += rows_for(group, wedding) }

  rows
}

fn rows_for(group: Group, wedding: Wedding) -> List<List<Text>> {
  claim result.size == group.households.size + group.unnamed
  claim every i in 0..result.size { is_row_for(result[i], group, i, wedding) }

  // A title is slow to work out.
  titles = Map.of(pieces_of(wedding.events), piece => (piece, piece.title(wedding)))
  group.envelopes(wedding.events).map(envelope => [
    envelope.household.name,
    group.name,
    envelope.household.language.label,
    envelope.cards.map(card => titles[card.piece]).join(" + "),
    envelope.household.address,
  ])
}

spec fn size_of(groups: [Group]) -> Int {
  groups.sum(group => group.households.size + group.unnamed)
}

spec fn lists_groups(rows: [List<Text>], groups: [Group], wedding: Wedding) -> Bool {
  every at in 0..groups.size {
    every i in 0..groups[at].households.size + groups[at].unnamed {
      is_row_for(rows[1 + size_of(groups[..at]) + i], groups[at], i, wedding)
    }
  }
}

// `Household.cards` is proved to give just the cards that are owed.
spec fn is_row_for(row: [Text], group: Group, at: Int, wedding: Wedding) -> Bool {
  opaque

  household = group.household_at(at)
  titles = household.cards(wedding.events).map(card => card.piece.title(wedding))
  is_under(headings, "Household", row, household.name)
    and is_under(headings, "Group", row, group.name)
    and is_under(headings, "Language", row, household.language.label)
    and is_under(headings, "Cards", row, titles.join(" + "))
    and is_under(headings, "Address", row, household.address)
}
