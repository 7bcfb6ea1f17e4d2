// The guide to stuffing the envelopes, with a checklist for each group.
import json { Json }
import ./cards { Card }
import ./guests { Envelope, Group }
import ./job_sheet { spreadsheet }
import ./wedding { Event, Id, Wedding }

// A line of a checklist, which is one addressed envelope or all of a group's blank ones. A tick
// belongs to the whole value, so it lapses if the envelope comes to need other cards.
pub data Chore is Json {
  group_id: Id,
  addressee: Text?,
  namesakes_before: Int = 0,
  count: Int = 1,
  cards: List<Card>,
}

pub fn chores_for(group: Group, events: [Event]) -> List<Chore> {
  envelopes = group.envelopes(events)
  var chores = List<Chore>(), times_seen = Map<Text, Int>()
  for envelope in envelopes {
    name = envelope.addressee else continue
    edit times = times_seen.get_or_insert(name, 0)
    chores.push(Chore { ..chore_of(group, envelope), namesakes_before: times })
    times += 1
  }

  if envelopes.first_where(is_blank) is some(blank) {
    chores.push(Chore { ..chore_of(group, blank), count: envelopes.count(is_blank) })
  }

  chores
}

fn is_blank(envelope: Envelope) -> Bool { envelope.addressee is none }

// The cards are sorted, so that putting the events in another order doesn't lose any ticks.
fn chore_of(group: Group, envelope: Envelope) -> Chore {
  sorted = envelope.cards.sorted_by(card => if card.piece is :insert(id) { id } else { "" })
  Chore { group_id: group.id, addressee: envelope.addressee, cards: sorted }
}

// Has a row for each envelope, which also suits a mail merge for the labels.
pub fn envelope_list_csv(groups: [Group], wedding: Wedding) -> Text {
  var rows: List<List<Text>> = [["Household", "Group", "Language", "Cards"]]
  for group in groups {
    for envelope in group.envelopes(wedding.events) {
      contents = envelope.cards.map(card => card.piece.title(wedding)).join(" + ")
      rows.push([envelope.addressee else "", group.name, group.language.label, contents])
    }
  }

  spreadsheet(rows)
}
