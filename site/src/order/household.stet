// A household that has its name on its envelope.
import json { Json }
import ./wedding { Id }

// The id tells it from the others in its group, whatever their names are or come to be.
pub data Household is Json { key id: Id, name: Text }

// The households of `these` that aren't among `those`.
pub fn missing_from(these: [Household], those: [Household]) -> List<Household> {
  claim result == these.filter(household => not those.any(other => other.id == household.id))

  ids = Set.of(those.map(household => household.id))
  these.filter(household => not ids.has(household.id))
}

// Before households had ids, each was known by its name and its place among its namesakes.
pub fn id_by_name(name: Str, namesakes_before: Int) -> Id { "{namesakes_before}:{name}" }
