// Remembers what went into each envelope, so that one with an old card isn't taken for stuffed.
import json { Json }
import ./cards { Card, Face, face_of }
import ./guests { Group }
import ./household { Household, is_owed }
import ./ids { Id }
import ./older_orders { LotV1, upgrade_lot }
import ./stuffing { Chore, chores_for }
import ./wedding { Wedding }

// A line of a checklist, whatever its envelopes need. That of the blank ones has no household.
pub data Place is Json { group_id: Id, household_id: Id? }

// The lines that were stuffed alike, with how many envelopes each had. They share one copy of the
// cards, since a copy for each would soon fill the browser's storage.
pub data Lot { faces: Map<Card, Face>, counts: Map<Place, Int> }

pub Lot is Json {
  version = 2
  fn upgrade(take old: LotV1) -> Lot { upgrade_lot(old) }
}

pub type Ticks { lots: List<Lot> = [] }
pub Ticks is Json

pub fn Ticks.new() -> Ticks { Ticks {} }

pub data Progress { chore: Chore, is_stuffed: Bool, to_replace: List<Card> }

// Whether that line is on record for so many envelopes, with these cards in each.
spec fn Ticks.records(self, place: Place, count: Int, faces: Map<Card, Face>) -> Bool {
  any lot in @lots { lot.counts.get(place) == count and lot.faces == faces }
}

pub fn Ticks.tick(edit self, place: Place, envelopes: Int, cards: [Card], wedding: Wedding) {
  // The line is on record with its cards as they read now, and with no others. No other line's
  // record changes.
  claim every other: Place {
    every count: Int {
      every held: Map<Card, Face> {
        @records(other, count, held)
          == if other == place {
            count == envelopes and held == faces_of(cards, wedding)
          } else {
            (old self).records(other, count, held)
          }
      }
    }
  }

  faces = faces_of(cards, wedding)
  @untick(place)
  if edit @lots.first_where(lot => lot.faces == faces) is some(alike) {
    prove every held: Map<Card, Face> { (alike.faces == held) == (held == faces) }
    alike.counts[place] = envelopes
  } else {
    @lots.push(Lot { faces, counts: Map.of_pairs([(place, envelopes)]) })
  }
}

pub fn Ticks.untick(edit self, place: Place) {
  claim every other: Place {
    every count: Int {
      every held: Map<Card, Face> {
        @records(other, count, held) == (other != place and (old self).records(other, count, held))
      }
    }
  }

  for edit lot in @lots { lot.counts.swap_remove(place) }

  @lots.retain(lot => not lot.counts.is_empty())
}

pub fn Ticks.checklist(self, group: Group, wedding: Wedding) -> List<Progress> {
  claim result.map(line => line.chore) == chores_for(group, wedding.events)

  // No two lines share a record, in this group or with another, even if they have the same name.
  // No Order has a group that repeats an id, so `no_lines_share_a_tick` needs no such condition.
  claim if group.households.all_distinct(household => household.id) {
    result.all_distinct(line => place_of(line.chore))
  }

  claim every line in result { place_of(line.chore).group_id == group.id }

  // A line shows as stuffed only if it's on record with just the cards that it's owed, as they
  // read now.
  claim every line in result {
    if line.is_stuffed {
      any lot in @lots {
        lot.counts.get(place_of(line.chore)) == line.chore.count
          and are_current(lot.faces, line.chore.household else group.anyone(), wedding)
      }
    }
  }

  // A face is slow to work out, so that's done once for each different stack.
  var faces = Map<List<Card>, Map<Card, Face>>(), lines = List<Progress>()
  for chore in chores_for(group, wedding.events) {
    invariant every stack, held in faces { are_faces_of(held, stack, wedding) }
    invariant every line in lines {
      if line.is_stuffed {
        any lot in @lots {
          lot.counts.get(place_of(line.chore)) == line.chore.count
            and are_current(lot.faces, line.chore.household else group.anyone(), wedding)
        }
      }
    }

    if not faces.has(chore.cards) { faces[chore.cards] = faces_of(chore.cards, wedding) }
    lines.push(@progress(chore, faces[chore.cards]))
  }

  lines
}

spec fn are_current(faces: Map<Card, Face>, household: Household, wedding: Wedding) -> Bool {
  every card: Card {
    if is_owed(household, wedding.events, card) {
      faces.get(card) == face_of(wedding, card)
    } else {
      not faces.has(card)
    }
  }
}

// `faces` are the envelope's cards as they read now.
fn Ticks.progress(self, chore: Chore, faces: Map<Card, Face>) -> Progress {
  place = place_of(chore)
  lot = @lots.first_where(each => each.counts.has(place))
    else return Progress { chore, is_stuffed: false, to_replace: [] }
  Progress {
    chore,
    is_stuffed: lot.counts.get(place) == chore.count and lot.faces == faces,
    to_replace: faces.keys().filter(card => lot.faces.has(card) and lot.faces[card] != faces[card]),
  }
}

pub fn place_of(chore: Chore) -> Place {
  Place { group_id: chore.group_id, household_id: chore.household?.id }
}

fn faces_of(stack: [Card], wedding: Wedding) -> Map<Card, Face> {
  claim are_faces_of(result, stack, wedding)

  Map.of(stack, card => (card, face_of(wedding, card)))
}

spec fn are_faces_of(faces: Map<Card, Face>, stack: [Card], wedding: Wedding) -> Bool {
  every card: Card {
    if stack.has(card) { faces.get(card) == face_of(wedding, card) } else { not faces.has(card) }
  }
}
