// What each column of a guest list means.
import ../order/cards { title_of }
import ../order/ids { Id }
import ../order/wedding { Wedding }
import ../order/words { words_of }
import ./terms { key_of }

pub type Meaning = ignored | name | group | language | address | event(Id)

// In the order of a downloaded list's columns.
pub fn every_meaning(wedding: Wedding) -> List<Meaning> {
  [Meaning.name, :group, :language, :address] + wedding.events.map(event => Meaning.event(event.id))
}

pub fn Meaning.heading(self, wedding: Wedding) -> Text {
  match self {
    :ignored => "Ignored"
    :name => "Household"
    :group => "Group"
    :language => "Language"
    :address => "Address"
    :event(id) => cards.Piece.insert(id).title(wedding)
  }
}

pub fn download_headings(wedding: Wedding) -> List<Text> {
  every_meaning(wedding).map(meaning => meaning.heading(wedding))
}

// A meaning that's been chosen for a column comes before its heading, unless its event has gone.
pub fn meanings_of(
  headings: [Text],
  wedding: Wedding,
  chosen: Map<Int, Meaning> = Map(),
) -> List<Meaning> {
  var meanings = meanings_by_heading(headings, wedding)
  for column, edit meaning in meanings {
    choice = chosen.get(column) else continue
    meaning = if every_meaning(wedding).has(choice) { choice } else { :ignored }
  }

  meanings
}

fn meanings_by_heading(headings: [Text], wedding: Wedding) -> List<Meaning> {
  // A downloaded list has to read back, even if an event is called "Address".
  if headings == download_headings(wedding) { return every_meaning(wedding) }
  headings.map(heading => match key_of(heading) {
    "" => Meaning.ignored
    "household" | "name" => :name
    "group" => :group
    "language" => :language
    "address" => :address
    else => event_under(heading, wedding)
  })
}

// A title comes before a Hindi name. A heading that could be either of two events is neither.
fn event_under(heading: Str, wedding: Wedding) -> Meaning {
  var named = wedding.events.filter(event => is_spelling_of(heading, title_of(event, wedding)))
  if named.is_empty() {
    named = wedding.events.filter(event => is_spelling_of(heading, event.name.hindi))
  }

  if named.size == 1 { :event(named[0].id) } else { :ignored }
}

fn is_spelling_of(heading: Str, name: Str) -> Bool {
  words = words_of(name)
  if words.is_empty() { key_of(heading) == key_of(name) } else { words_of(heading) == words }
}
