// What goes on each card. The proofs, the checks and the approvals all start from `passages`, so
// nothing is printed that hasn't been through them.
import json { Json }
import unicode
import ../dates/checks { Content, Problem, may_print }
import ../language { Language, Versions, both, is_written }
import ./wedding { Event, Id, Paper, Wedding, Wording }

pub type Piece = main | insert(Id)

pub data Card is Json { piece: Piece, language: Language }

pub table Role | label: Str   | content: Content | is_required: Bool {
  invocation   | "Invocation" | :prose           | false
  host         | "Host"       | :name            | true
  relation     | "Relation"   | :name            | false
  request      | "Request"    | :prose           | true
  couple       | "Couple"     | :name            | true
  family       | "Family"     | :name            | false
  closing      | "Closing"    | :prose           | false
  caption      | "Caption"    | :name            | false
  title        | "Event name" | :prose           | true
  date         | "Date"       | :date_line       | true
  time         | "Time"       | :time_line       | true
  venue        | "Venue"      | :address         | true
  note         | "Wording"    | :prose           | false
}

pub data Passage { role: Role, text: Versions }

pub fn Passage.problems(self) -> List<Problem> {
  claim every language: Language {
    result.any(problem => problem.blocks(language)) == not @is_right(language)
  }

  checks.problems_with(@text, @role.content, @role.is_required)
}

spec fn Passage.is_right(self, language: Language) -> Bool {
  may_print(@text, language, @role.content, @role.is_required)
}

spec fn are_right(found: [Passage], language: Language) -> Bool {
  every each in found { each.is_right(language) }
}

pub data Line is Json { role: Role, text: Text }

fn Passage.line(self, language: Language) -> Line {
  Line { role: @role, text: @text.get(language) }
}

// All that's needed to draw a card.
pub data Face is Json { paper: Paper, lines: List<Line> }

pub fn face_of(wedding: Wedding, card: Card) -> Face {
  // No name on a card is other than it was typed in that language.
  claim every line in result.lines { is_as_typed(wedding, line, card.language) }

  // Nor is a host left off a card that they were chosen for.
  claim every host in wedding.hosts {
    name = host.name.get(card.language)
    if is_hosted_by(wedding, card.piece, host.id) and is_written(name) {
      result.lines.has(Line { role: :host, text: name })
    }
  }

  paper = if card.piece is :insert(id) and wedding.event(id) is some(event) {
    event.paper
  } else {
    Paper.ivory
  }

  lines = passages(wedding, card.piece).map(each => each.line(card.language))
  Face { paper, lines: lines.filter(line => is_written(line.text)) }
}

spec fn is_as_typed(wedding: Wedding, line: Line, language: Language) -> Bool {
  wording = wedding.wording
  match line.role {
    :host => any host in wedding.hosts { line.text == host.name.get(language) }
    :relation => any host in wedding.hosts { line.text == host.relation.get(language) }
    :couple => line.text == wording.first_name.get(language)
      or line.text == wording.second_name.get(language)
    :family => line.text == wording.first_family.get(language)
      or line.text == wording.second_family.get(language)
    else => true
  }
}

pub spec fn gives_details(wedding: Wedding, piece: Piece, event: Event) -> Bool {
  match piece {
    :main => wedding.events.has(event) and event.is_on_main_card
    :insert(id) => wedding.event(id) == event
  }
}

spec fn is_hosted_by(wedding: Wedding, piece: Piece, host_id: Id) -> Bool {
  match piece {
    :main => wedding.wording.host_ids.has(host_id)
    :insert(id) => wedding.event(id) is some(event) and event.host_ids.has(host_id)
  }
}

// An insert whose event has been removed has nothing on it.
pub fn passages(wedding: Wedding, piece: Piece) -> List<Passage> {
  claim every each in result {
    every language: Language { is_as_typed(wedding, each.line(language), language) }
  }

  claim every host in wedding.hosts {
    if is_hosted_by(wedding, piece, host.id) { result.has(passage(:host, host.name)) }
  }

  claim every language: Language {
    are_right(result, language) == has_right_wording(wedding, Card { piece, language })
  }

  :insert(id) = piece else return main_passages(wedding)
  insert_passages(wedding, wedding.event(id) else return [])
}

fn main_passages(wedding: Wedding) -> List<Passage> {
  wording = wedding.wording
  var found: List<Passage> = [passage(:invocation, wording.invocation)]
  found += host_passages(wedding, wording.host_ids)
  found += [
    passage(:request, wording.request),
    passage(:couple, wording.first_name),
    passage(:family, wording.first_family),
    passage(:caption, both("with", "संग")),
    passage(:couple, wording.second_name),
    passage(:family, wording.second_family),
  ]
  found += wedding.events.filter(event => event.is_on_main_card).flat_map(event_passages)
  found + [passage(:closing, wording.closing)]
}

fn insert_passages(wedding: Wedding, event: Event) -> List<Passage> {
  hosts = host_passages(wedding, event.host_ids)
  var found = event_passages(event) + [passage(:note, event.note)]
  if not hosts.is_empty() { found.push(passage(:caption, both("Hosted by", "निमंत्रक"))) }
  found + hosts
}

fn event_passages(event: Event) -> List<Passage> {
  claim every language: Language {
    are_right(result, language) == has_right_details(event, language)
  }

  [
    passage(:title, event.name),
    passage(:date, event.date),
    passage(:time, event.time),
    passage(:venue, event.venue),
  ]
}

fn host_passages(wedding: Wedding, ids: [Id]) -> List<Passage> {
  claim every host in wedding.hosts {
    if ids.has(host.id) { result.has(passage(:host, host.name)) }
  }

  claim every language: Language {
    are_right(result, language) == has_named_hosts(wedding, ids, language)
  }

  hosts = wedding.hosts.filter(host => ids.has(host.id))
  hosts.flat_map(host => [passage(:host, host.name), passage(:relation, host.relation)])
}

fn passage(role: Role, text: Versions) -> Passage { Passage { role, text } }

// Whether nothing on the card has to be fixed.
pub fn is_correct(wedding: Wedding, card: Card) -> Bool {
  claim result == has_right_wording(wedding, card)

  // No line is printed without being checked, whatever comes to be put on a card.
  claim if result { has_right_lines(wedding, card) }

  passages(wedding, card.piece)
    .all(each => not each.problems().any(problem => problem.blocks(card.language)))
}

pub spec fn has_right_lines(wedding: Wedding, card: Card) -> Bool {
  every line in face_of(wedding, card).lines {
    any each in passages(wedding, card.piece) {
      line == Line { role: each.role, text: each.text.get(card.language) }
        and each.is_right(card.language)
    }
  }
}

// This goes by the fields of the form, so a slip in `passages` or in Role's table can't fool it.
pub spec fn has_right_wording(wedding: Wedding, card: Card) -> Bool {
  language = card.language
  match card.piece {
    :main => has_right_main_wording(wedding.wording, language)
      and has_named_hosts(wedding, wedding.wording.host_ids, language)
      and every event in wedding.events {
        if event.is_on_main_card { has_right_details(event, language) }
      }
    :insert(id) => if wedding.event(id) is some(event) {
      has_right_details(event, language)
        and may_print(event.note, language, :prose, is_required: false)
        and has_named_hosts(wedding, event.host_ids, language)
    }
  }
}

spec fn has_right_main_wording(wording: Wording, language: Language) -> Bool {
  may_print(wording.invocation, language, :prose, is_required: false)
    and may_print(wording.request, language, :prose, is_required: true)
    and is_written(wording.first_name.get(language))
    and is_written(wording.second_name.get(language))
    and may_print(wording.closing, language, :prose, is_required: false)
}

spec fn has_right_details(event: Event, language: Language) -> Bool {
  may_print(event.name, language, :prose, is_required: true)
    and may_print(event.date, language, :date_line, is_required: true)
    and may_print(event.time, language, :time_line, is_required: true)
    and may_print(event.venue, language, :address, is_required: true)
}

spec fn has_named_hosts(wedding: Wedding, ids: [Id], language: Language) -> Bool {
  every host in wedding.hosts {
    if ids.has(host.id) { is_written(host.name.get(language)) }
  }
}

// Whether a version that's been written has something wrong with it. What's only missing doesn't
// count here, since a family may have no use for one of the languages.
pub fn has_mistake(wedding: Wedding, piece: Piece) -> Bool {
  problems = passages(wedding, piece).flat_map(each => each.problems())
  problems.any(problem => problem.must_be_fixed() and problem is not :missing(_))
}

// A card mentions an event if it gives its details, or if its wording names it in either language.
pub fn mentions(wedding: Wedding, piece: Piece, event: Event) -> Bool {
  claim if piece == :insert(event.id) or (piece == :main and event.is_on_main_card) { result }

  if piece == :insert(event.id) or (piece == :main and event.is_on_main_card) { return true }
  passages(wedding, piece).any(each => each.names(event))
}

// A host called Sangeeta, or a hall in Tilak Nagar, isn't a mention of a ceremony.
fn Passage.names(self, event: Event) -> Bool {
  if @role.content is :name | :address { return false }
  wording = spaced_words("{@text.english} {@text.hindi}")
  Language.all.any(language => {
    name = spaced_words(event.name.get(language))
    not name.is_blank() and wording.contains(name)
  })
}

// Gives the words in lower case with a space on each side, so that a search finds whole words.
fn spaced_words(text: Str) -> Text {
  folded = unicode.lower(unicode.nfd(text))
  words = unicode.split_where(folded, character => not unicode.is_word_char(character))
  " {words.filter(word => not word.is_empty()).join(" ")} "
}

pub fn pieces_of(events: [Event]) -> List<Piece> {
  [Piece.main] + events.map(event => Piece.insert(event.id))
}

pub fn Piece.title(self, wedding: Wedding) -> Text {
  :insert(id) = self else return "Main card"
  wedding.event(id)?.title() else "Removed event"
}

pub fn Card.title(self, wedding: Wedding) -> Text { "{@piece.title(wedding)} in {@language.label}" }
