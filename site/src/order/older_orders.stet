// Opens the orders that earlier versions of the page saved. In those a household was only a name,
// and was known by that and its place among its namesakes, so it's given the id that they make.
import json { Json }
import ../language { Language }
import ./cards { Card, Face }
import ./guests { Count, Group }
import ./ids { Id, id_by_name }
import ./stuffing { chores_for }
import ./ticks { Lot, Place, Ticks, place_of }
import ./wedding { Wedding }

pub data GroupV1 is Json {
  id: Id,
  name: Text = "",
  language: Language = :english,
  event_ids: List<Id> = [],
  households: List<Text> = [],
  unnamed: Count = 0,
}

pub fn upgrade_group(take old: GroupV1) -> Group {
  Group {
    id: old.id,
    name: old.name,
    language: old.language,
    event_ids: old.event_ids,
    unnamed: old.unnamed,
  }.with_names(old.households)
}

pub data PlaceV1 is Json { group_id: Id, addressee: Text?, namesakes_before: Int = 0 }
pub data LotV1 is Json { faces: Map<Card, Face>, counts: Map<PlaceV1, Int> }

pub fn upgrade_lot(take old: LotV1) -> Lot {
  var counts = Map<Place, Int>()
  for place, count in old.counts {
    counts[place_by_name(place.group_id, place.addressee, place.namesakes_before)] = count
  }

  Lot { faces: old.faces, counts }
}

fn place_by_name(group_id: Id, addressee: Text?, namesakes_before: Int) -> Place {
  Place { group_id, household_id: addressee.map(name => id_by_name(name, namesakes_before)) }
}

// The earliest ticks didn't record their cards' wording and stock either.
pub data OldTick is Json {
  group_id: Id,
  addressee: Text?,
  namesakes_before: Int = 0,
  count: Int = 1,
  cards: List<Card>,
}

fn OldTick.place(self) -> Place { place_by_name(@group_id, @addressee, @namesakes_before) }

// Takes each old tick to be for the cards as they are now. A line could have several of those, and
// the one that was showing goes last, so that it's the one that stays.
pub fn adopt(edit ticks: Ticks, old_ticks: Set<OldTick>, groups: [Group], wedding: Wedding) {
  if old_ticks.is_empty() { return }
  lines = Map.of(
    groups.flat_map(group => chores_for(group, wedding.events)),
    chore => (place_of(chore), (chore.count, Set.of(chore.cards))),
  )
  in_turn =
    old_ticks.keys().sorted_by(tick => lines.get(tick.place()) == (tick.count, Set.of(tick.cards)))
  for tick in in_turn { ticks.tick(tick.place(), tick.count, tick.cards, wedding) }
}
