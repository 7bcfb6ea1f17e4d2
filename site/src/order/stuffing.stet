// The guide to stuffing the envelopes, with a checklist for each group.
import ./cards { Card }
import ./guests { Group, is_owed }
import ./household { Household }
import ./job_sheet { is_under, spreadsheet }
import ./wedding { Event, Id, Wedding }

// A line of a checklist, which is one addressed envelope or all of a group's blank ones.
pub data Chore { group_id: Id, household: Household?, count: Int = 1, cards: List<Card> }

pub fn chores_for(group: Group, events: [Event]) -> List<Chore> {
  spec named = group.households.size

  // Each household has a line with its name as it was typed, and the blank envelopes share one.
  claim result.size == named + if group.unnamed > 0 { 1 } else { 0 }
  claim every i in 0..named {
    result[i].household == group.households[i] and result[i].count == 1
  }

  claim if group.unnamed > 0 {
    result[named].household is none and result[named].count == group.unnamed
  }

  // A tick is for just the cards that the envelope is owed.
  claim every chore in result {
    chore.group_id == group.id and are_owed(chore.cards, group, events)
  }

  cards = group.cards(events)
  var chores = group.households.map(each => Chore { group_id: group.id, household: each, cards })
  if group.unnamed > 0 {
    chores.push(Chore { group_id: group.id, household: none, count: group.unnamed, cards })
  }

  chores
}

// The stack has one of each card that the group's households are owed, and no other.
spec fn are_owed(stack: [Card], group: Group, events: [Event]) -> Bool {
  every card: Card {
    stack.count(other => other == card) == if is_owed(group, events, card) { 1 } else { 0 }
  }
}

// Has a row for each envelope, which also suits a mail merge for the labels.
pub fn envelope_list_csv(groups: [Group], wedding: Wedding) -> Text {
  claim result == spreadsheet(envelope_rows(groups, wedding))

  spreadsheet(envelope_rows(groups, wedding))
}

const headings: List<Text> = ["Household", "Group", "Language", "Cards"]

fn envelope_rows(groups: [Group], wedding: Wedding) -> List<List<Text>> {
  // After the headings, each household has one row, group by group, and there are no others.
  claim result.size == 1 + size_of(groups) and result[0] == headings
  claim lists_groups(result, groups, wedding)

  var rows: List<List<Text>> = [headings]
  for group in groups { rows += rows_for(group, wedding) }

  rows
}

fn rows_for(group: Group, wedding: Wedding) -> List<List<Text>> {
  claim result.size == group.households.size + group.unnamed
  claim every i in 0..result.size { is_row_for(result[i], group, i, wedding) }

  contents = group.cards(wedding.events).map(card => card.piece.title(wedding)).join(" + ")
  group.envelopes(wedding.events)
    .map(envelope => [envelope.addressee else "", group.name, group.language.label, contents])
}

spec fn size_of(groups: [Group]) -> Int {
  groups.sum(group => group.households.size + group.unnamed)
}

spec fn lists_groups(rows: [List<Text>], groups: [Group], wedding: Wedding) -> Bool {
  every at in 0..groups.size {
    every i in 0..groups[at].households.size + groups[at].unnamed {
      is_row_for(rows[1 + size_of(groups[..at]) + i], groups[at], i, wedding)
    }
  }
}

// `Group.cards` is proved to give just the cards that are owed.
spec fn is_row_for(row: [Text], group: Group, household: Int, wedding: Wedding) -> Bool {
  opaque

  titles = group.cards(wedding.events).map(card => card.piece.title(wedding))
  is_under(headings, "Household", row, group.households.get(household)?.name else "")
    and is_under(headings, "Group", row, group.name)
    and is_under(headings, "Language", row, group.language.label)
    and is_under(headings, "Cards", row, titles.join(" + "))
}
