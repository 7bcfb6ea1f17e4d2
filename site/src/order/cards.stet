// What goes on each card. The proofs, the checks and the approvals all start from `passages`, so
// nothing is printed that hasn't been through them.
import json { Json }
import ../dates/checks { Content, Problem, may_print }
import ../language { Language, Versions, both, is_written }
import ./ids { Id }
import ./wedding { Event, Paper, Wedding, Wording }
import ./words { words_of }

part card_rules

pub type Piece = main | insert(Id)

pub data Card is Json { piece: Piece, language: Language }

pub table Role | label: Str   | content: Content | is_required: Bool {
  invocation   | "Invocation" | :invocation      | false
  host         | "Host"       | :name            | true
  relation     | "Relation"   | :name            | false
  request      | "Request"    | :prose           | true
  couple       | "Couple"     | :name            | true
  family       | "Family"     | :name            | false
  closing      | "Closing"    | :prose           | false
  caption      | "Caption"    | :name            | false
  title        | "Event name" | :prose           | true
  date         | "Date"       | :date_line       | true
  time         | "Time"       | :time_line       | true
  venue        | "Venue"      | :address         | true
  note         | "Wording"    | :prose           | false
}

pub data Passage { role: Role, text: Versions }

pub fn Passage.problems(self) -> List<Problem> {
  claim every language: Language {
    result.any(problem => problem.blocks(language)) == not @is_right(language)
  }

  checks.problems_with(@text, @role.content, @role.is_required)
}

pub data Line is Json { role: Role, text: Text }

fn Passage.line(self, language: Language) -> Line {
  Line { role: @role, text: @text.get(language) }
}

// All that's needed to draw a card.
pub data Face is Json { paper: Paper, lines: List<Line> }

pub fn face_of(wedding: Wedding, card: Card) -> Face {
  // No name on a card is other than it was typed in that language.
  claim every line in result.lines { is_as_typed(wedding, line, card.language) }

  // Nor is a host left off a card that they were chosen for.
  claim every host in wedding.hosts {
    name = host.name.get(card.language)
    if is_hosted_by(wedding, card.piece, host.id) and is_written(name) {
      result.lines.has(Line { role: :host, text: name })
    }
  }

  // The main card has the couple, each followed by their own family line. It gives the events that
  // were put on it, each with its own details, and no others.
  claim if card.piece == :main {
    couple_on(result.lines) == printed(couple_of(wedding.wording), card.language)
  }

  claim if card.piece == :main {
    details_on(result.lines) == printed(details_on_main_card(wedding), card.language)
  }

  // An insert is on its event's stock, and gives that event's details and no other's.
  claim if card.piece is :insert(id) and wedding.event(id) is some(event) {
    result.paper == event.paper
      and details_on(result.lines) == printed(details_of(event), card.language)
  }

  // Apart from its captions, a card is all that was written for it and nothing else, each part in
  // its place. So it has just the hosts who were chosen, each followed by their own relation.
  claim written_on(result.lines) == printed(written_for(wedding, card.piece), card.language)

  // Nothing is printed but the passages that are checked.
  claim every line in result.lines {
    any each in passages(wedding, card.piece) { line == each.line(card.language) }
  }

  paper = if card.piece is :insert(id) and wedding.event(id) is some(event) {
    event.paper
  } else {
    Paper.ivory
  }

  found = passages(wedding, card.piece)
  lines = found.map(each => each.line(card.language))
  prove lines == found.map(each => Line { role: each.role, text: each.text.get(card.language) })
  proof printing_keeps_roles(found, card.language)
  Face { paper, lines: lines.filter(line => is_written(line.text)) }
}

// An insert whose event has been removed has nothing on it.
pub fn passages(wedding: Wedding, piece: Piece) -> List<Passage> {
  claim written_in(result) == written_for(wedding, piece)
  claim are_as_typed(wedding, result)
  claim every host in wedding.hosts {
    if is_hosted_by(wedding, piece, host.id) { result.has(passage(:host, host.name)) }
  }

  claim every language: Language {
    are_right(result, language) == has_right_wording(wedding, Card { piece, language })
  }

  claim if piece == :main { couple_in(result) == couple_of(wedding.wording) }
  claim if piece == :main { details_in(result) == details_on_main_card(wedding) }
  claim if piece is :insert(id) and wedding.event(id) is some(event) {
    details_in(result) == details_of(event)
  }

  claim every name: Versions { any_says(result, name) == is_named_on(wedding, piece, name) }

  :insert(id) = piece else return main_passages(wedding)
  insert_passages(wedding, wedding.event(id) else return [])
}

fn main_passages(wedding: Wedding) -> List<Passage> {
  claim written_in(result) == written_for(wedding, :main)
  claim couple_in(result) == couple_of(wedding.wording)
  claim details_in(result) == details_on_main_card(wedding)

  claim are_as_typed(wedding, result) and has_hosts(result, wedding, wedding.wording.host_ids)
  claim every language: Language {
    are_right(result, language) == has_right_wording(wedding, Card { piece: :main, language })
  }

  claim every name: Versions { any_says(result, name) == is_named_on(wedding, :main, name) }

  wording = wedding.wording
  hosts = host_passages(wedding, wording.host_ids)
  details = wedding.events.filter(event => event.is_on_main_card).flat_map(event_passages)

  // The proof settles each claim for the events' details first, and then follows `found` as it
  // grows.
  prove details == details_on_main_card(wedding)
  prove every each in details { is_detail(each.role) }
  prove couple_in(details).size == 0
  prove details_in(details) == details
  prove written_in(details) == details and written_in(hosts) == hosts
  prove every language: Language {
    are_right(details, language) == has_right_main_details(wedding, language)
  } by {
    details_are_right(wedding.events.filter(event => event.is_on_main_card), language)
  }

  prove every name: Versions {
    any_says(details, name)
      == any event in wedding.events { event.is_on_main_card and details_say(event, name) }
  } by {
    details_have_names(wedding.events.filter(event => event.is_on_main_card), name)
  }

  var found: List<Passage> = [passage(:invocation, wording.invocation)]
  found += hosts
  prove couple_in(found).size == 0 and details_in(found).size == 0
  prove written_in(found) == found
  spec opening = found
  found += [
    passage(:request, wording.request),
    passage(:couple, wording.first_name),
    passage(:family, wording.first_family),
    passage(:caption, both("with", "संग")),
    passage(:couple, wording.second_name),
    passage(:family, wording.second_family),
  ]
  prove couple_in(found) == couple_of(wording)
  prove details_in(found).size == 0
  prove written_in(found) == opening + [passage(:request, wording.request)] + couple_of(wording)
  prove every language: Language {
    are_right(found, language)
      == (are_right(opening, language)
        and may_print(wording.request, language, :prose, is_required: true)
        and is_written(wording.first_name.get(language))
        and is_written(wording.second_name.get(language)))
  }

  spec top = written_in(found)
  found += details
  prove written_in(found) == top + details
  prove couple_in(found) == couple_of(wording)
  prove details_in(found) == details
  found + [passage(:closing, wording.closing)]
}

fn insert_passages(wedding: Wedding, event: Event) -> List<Passage> {
  claim written_in(result) == written_for_insert(wedding, event)
  claim details_in(result) == details_of(event)
  claim are_as_typed(wedding, result) and has_hosts(result, wedding, event.host_ids)

  hosts = host_passages(wedding, event.host_ids)
  var found = event_passages(event) + [passage(:note, event.note)]
  if not hosts.is_empty() { found.push(passage(:caption, both("Hosted by", "निमंत्रक"))) }
  prove written_in(found) == details_of(event) + [passage(:note, event.note)]
  prove written_in(hosts) == hosts
  found + hosts
}

fn event_passages(event: Event) -> List<Passage> {
  claim result == details_of(event)
  claim every language: Language {
    are_right(result, language) == has_right_details(event, language)
  }

  [
    passage(:title, event.name),
    passage(:date, event.date),
    passage(:time, event.time),
    passage(:venue, event.venue),
  ]
}

fn host_passages(wedding: Wedding, ids: [Id]) -> List<Passage> {
  claim result == hosts_of(wedding, ids)
  claim are_as_typed(wedding, result) and has_hosts(result, wedding, ids)
  claim every language: Language {
    are_right(result, language) == has_named_hosts(wedding, ids, language)
  }

  claim couple_in(result).is_empty() and details_in(result).is_empty()

  claim every each in result { each.role is :host | :relation }

  hosts = wedding.hosts.filter(host => ids.has(host.id))
  hosts.flat_map(host => [passage(:host, host.name), passage(:relation, host.relation)])
}

fn passage(role: Role, text: Versions) -> Passage { Passage { role, text } }

// Whether nothing on the card has to be fixed.
pub fn is_correct(wedding: Wedding, card: Card) -> Bool {
  claim result == has_right_wording(wedding, card)

  // No line is printed without being checked, whatever comes to be put on a card.
  claim if result { has_right_lines(wedding, card) }

  passages(wedding, card.piece)
    .all(each => not each.problems().any(problem => problem.blocks(card.language)))
}

// Whether a version that's been written has something wrong with it. What's only missing doesn't
// count here, since a family may have no use for one of the languages.
pub fn has_mistake(wedding: Wedding, piece: Piece) -> Bool {
  problems = passages(wedding, piece).flat_map(each => each.problems())
  problems.any(problem => problem.must_be_fixed() and problem is not :missing(_))
}

// A card mentions an event if it gives its details, or if its wording names it in either language.
pub fn mentions(wedding: Wedding, piece: Piece, event: Event) -> Bool {
  claim if piece == :insert(event.id) or (piece == :main and event.is_on_main_card) {
    result
  } else {
    result == is_named_on(wedding, piece, event.name)
  }

  if piece == :insert(event.id) or (piece == :main and event.is_on_main_card) { return true }
  passages(wedding, piece).any(each => each.names(event))
}

// A host called Tilak isn't a mention of that ceremony. A hall in Tilak Nagar counts as one, since
// reading a proof again costs less than missing "Same hall as the Tilak".
pub fn Passage.names(self, event: Event) -> Bool {
  claim result == @says(event.name)

  if @role.content == :name { return false }
  has_name(@text, event.name)
}

// Cards mix the languages, so either version of the name counts in either version of the wording.
fn has_name(wording: Versions, name: Versions) -> Bool {
  claim result == says(wording, name)

  phrases = [words_of(name.english), words_of(name.hindi)]
  [words_of(wording.english), words_of(wording.hindi)].any(
    words => phrases.any(phrase => has_phrase(words, phrase))
  )
}

fn has_phrase(words: [Text], phrase: [Text]) -> Bool {
  claim result == is_among(phrase, words)

  if phrase.is_empty() { return false }
  for at in 0..words.size - phrase.size + 1 {
    if words[at..at + phrase.size] == phrase { return true }
  }

  false
}

pub fn pieces_of(events: [Event]) -> List<Piece> {
  [Piece.main] + events.map(event => Piece.insert(event.id))
}

// Everyone knows a card and its event by this title, so those that would read the same are
// numbered, in the order that they're stacked.
pub fn Piece.title(self, wedding: Wedding) -> Text {
  name = bare_name(self, wedding) else return "Removed event"
  words = words_of(name)
  namesakes = pieces_of(wedding.events)
    .filter(other => bare_name(other, wedding).map(text => words_of(text)) == words)
  if namesakes.size == 1 { return name }
  place = namesakes.find(self) else panic("a piece has its own name")
  "{name} ({place + 1} of {namesakes.size})"
}

fn bare_name(piece: Piece, wedding: Wedding) -> Text? {
  :insert(id) = piece else return "Main card"
  (try wedding.event(id)).name.either() else "Unnamed event"
}

pub fn title_of(event: Event, wedding: Wedding) -> Text { Piece.insert(event.id).title(wedding) }

pub fn Card.title(self, wedding: Wedding) -> Text { "{@piece.title(wedding)} in {@language.label}" }
