// Remembers what went into each envelope, so that one with an old card isn't taken for stuffed.
import json { Json }
import ./cards { Card, Face, face_of }
import ./guests { Group, is_owed }
import ./stuffing { Chore, chores_for }
import ./wedding { Id, Wedding }

// A line of a checklist, whatever its envelopes need.
pub data Place is Json { group_id: Id, addressee: Text?, namesakes_before: Int = 0 }

// The lines that were stuffed alike, with how many envelopes each had. They share one copy of the
// cards, since a copy for each would soon fill the browser's storage.
pub data Lot is Json { faces: Map<Card, Face>, counts: Map<Place, Int> }

pub type Ticks { lots: List<Lot> = [] }
pub Ticks is Json

pub fn Ticks.new() -> Ticks { Ticks {} }

pub data Progress { chore: Chore, is_stuffed: Bool, to_replace: List<Card> }

// Whether that line is on record for so many envelopes, with these cards in each.
spec fn Ticks.records(self, place: Place, count: Int, faces: Map<Card, Face>) -> Bool {
  any lot in @lots { lot.counts.get(place) == count and lot.faces == faces }
}

pub fn Ticks.tick(edit self, chore: Chore, wedding: Wedding) {
  // The line is on record with its cards as they read now, and with no others. No other line's
  // record changes.
  claim every other: Place {
    every count: Int {
      every held: Map<Card, Face> {
        @records(other, count, held)
          == if other == place_of(chore) {
            count == chore.count and held == faces_of(chore.cards, wedding)
          } else {
            (old self).records(other, count, held)
          }
      }
    }
  }

  (place, faces) = (place_of(chore), faces_of(chore.cards, wedding))
  @untick(chore)
  if edit @lots.first_where(lot => lot.faces == faces) is some(alike) {
    prove every held: Map<Card, Face> { (alike.faces == held) == (held == faces) }
    alike.counts[place] = chore.count
  } else {
    @lots.push(Lot { faces, counts: Map.of_pairs([(place, chore.count)]) })
  }
}

pub fn Ticks.untick(edit self, chore: Chore) {
  claim every other: Place {
    every count: Int {
      every held: Map<Card, Face> {
        @records(other, count, held)
          == (other != place_of(chore) and (old self).records(other, count, held))
      }
    }
  }

  place = place_of(chore)
  for edit lot in @lots { lot.counts.swap_remove(place) }

  @lots.retain(lot => not lot.counts.is_empty())
}

pub fn Ticks.checklist(self, group: Group, wedding: Wedding) -> List<Progress> {
  claim result.map(line => line.chore) == chores_for(group, wedding.events)

  // No two lines share a record, in this group or with another.
  claim result.all_distinct(line => place_of(line.chore))
  claim every line in result { place_of(line.chore).group_id == group.id }

  // A line shows as stuffed only if it's on record with just the cards that it's owed, as they
  // read now.
  claim every line in result {
    if line.is_stuffed {
      any lot in @lots {
        lot.counts.get(place_of(line.chore)) == line.chore.count
          and are_current(lot.faces, group, wedding)
      }
    }
  }

  faces = faces_of(group.cards(wedding.events), wedding)
  chores_for(group, wedding.events).map(chore => @progress(chore, faces))
}

spec fn are_current(faces: Map<Card, Face>, group: Group, wedding: Wedding) -> Bool {
  every card: Card {
    if is_owed(group, wedding.events, card) {
      faces.get(card) == face_of(wedding, card)
    } else {
      not faces.has(card)
    }
  }
}

// `faces` are the envelope's cards as they read now.
fn Ticks.progress(self, chore: Chore, faces: Map<Card, Face>) -> Progress {
  place = place_of(chore)
  lot = @lots.first_where(each => each.counts.has(place))
    else return Progress { chore, is_stuffed: false, to_replace: [] }
  Progress {
    chore,
    is_stuffed: lot.counts.get(place) == chore.count and lot.faces == faces,
    to_replace: faces.keys().filter(card => lot.faces.has(card) and lot.faces[card] != faces[card]),
  }
}

fn place_of(chore: Chore) -> Place {
  Place {
    group_id: chore.group_id,
    addressee: chore.addressee,
    namesakes_before: chore.namesakes_before,
  }
}

fn faces_of(stack: [Card], wedding: Wedding) -> Map<Card, Face> {
  claim every card: Card {
    if stack.has(card) { result.get(card) == face_of(wedding, card) } else { not result.has(card) }
  }

  Map.of(stack, card => (card, face_of(wedding, card)))
}
