// The terms in which the claims about cards are stated. They're written apart from the code that
// they check, so that one slip can't change both.
part of cards

// A passage is printed byte for byte in the card's language, unless it's blank in that.
spec fn printed(found: [Passage], language: Language) -> [Line] {
  found
    .map(each => Line { role: each.role, text: each.text.get(language) })
    .filter(line => is_written(line.text))
}

spec fn is_as_typed(wedding: Wedding, line: Line, language: Language) -> Bool {
  wording = wedding.wording
  match line.role {
    :host => any host in wedding.hosts { line.text == host.name.get(language) }
    :relation => any host in wedding.hosts { line.text == host.relation.get(language) }
    :couple => line.text == wording.first_name.get(language)
      or line.text == wording.second_name.get(language)
    :family => line.text == wording.first_family.get(language)
      or line.text == wording.second_family.get(language)
    else => true
  }
}

spec fn are_as_typed(wedding: Wedding, found: [Passage]) -> Bool {
  every each in found {
    every language: Language { is_as_typed(wedding, each.line(language), language) }
  }
}

spec fn is_hosted_by(wedding: Wedding, piece: Piece, host_id: Id) -> Bool {
  match piece {
    :main => wedding.wording.host_ids.has(host_id)
    :insert(id) => wedding.event(id) is some(event) and event.host_ids.has(host_id)
  }
}

spec fn has_hosts(found: [Passage], wedding: Wedding, ids: [Id]) -> Bool {
  every host in wedding.hosts {
    if ids.has(host.id) { found.has(passage(:host, host.name)) }
  }
}

// Just the hosts who were chosen, each followed by their own relation.
spec fn hosts_of(wedding: Wedding, ids: [Id]) -> [Passage] {
  wedding.hosts.filter(host => ids.has(host.id)).flat_map(host => [
    Passage { role: :host, text: host.name },
    Passage { role: :relation, text: host.relation },
  ])
}

// All that the family wrote for a card, from top to bottom.
spec fn written_for(wedding: Wedding, piece: Piece) -> [Passage] {
  wording = wedding.wording
  match piece {
    :main => [Passage { role: :invocation, text: wording.invocation }]
      + hosts_of(wedding, wording.host_ids)
      + [Passage { role: :request, text: wording.request }]
      + couple_of(wording)
      + details_on_main_card(wedding)
      + [Passage { role: :closing, text: wording.closing }]
    :insert(id) => if wedding.event(id) is some(event) {
      written_for_insert(wedding, event)
    } else {
      []
    }
  }
}

spec fn written_for_insert(wedding: Wedding, event: Event) -> [Passage] {
  details_of(event)
    + [Passage { role: :note, text: event.note }]
    + hosts_of(wedding, event.host_ids)
}

// A caption, such as "Hosted by", is the page's own.
spec fn written_on(lines: [Line]) -> [Line] { lines.filter(line => line.role != :caption) }

spec fn written_in(found: [Passage]) -> [Passage] { found.filter(each => each.role != :caption) }

spec fn couple_of(wording: Wording) -> [Passage] {
  [
    Passage { role: :couple, text: wording.first_name },
    Passage { role: :family, text: wording.first_family },
    Passage { role: :couple, text: wording.second_name },
    Passage { role: :family, text: wording.second_family },
  ]
}

spec fn is_of_couple(role: Role) -> Bool { role is :couple | :family }

spec fn couple_on(lines: [Line]) -> [Line] { lines.filter(line => is_of_couple(line.role)) }

spec fn couple_in(found: [Passage]) -> [Passage] { found.filter(each => is_of_couple(each.role)) }

spec fn details_of(event: Event) -> [Passage] {
  [
    Passage { role: :title, text: event.name },
    Passage { role: :date, text: event.date },
    Passage { role: :time, text: event.time },
    Passage { role: :venue, text: event.venue },
  ]
}

spec fn details_on_main_card(wedding: Wedding) -> [Passage] {
  wedding.events.filter(event => event.is_on_main_card).flat_map(details_of)
}

pub spec fn gives_details(wedding: Wedding, piece: Piece, event: Event) -> Bool {
  match piece {
    :main => wedding.events.has(event) and event.is_on_main_card
    :insert(id) => wedding.event(id) == event
  }
}

spec fn is_detail(role: Role) -> Bool { role is :title | :date | :time | :venue }

spec fn details_on(lines: [Line]) -> [Line] { lines.filter(line => is_detail(line.role)) }

spec fn details_in(found: [Passage]) -> [Passage] { found.filter(each => is_detail(each.role)) }

spec fn Passage.is_right(self, language: Language) -> Bool {
  may_print(@text, language, @role.content, @role.is_required)
}

spec fn are_right(found: [Passage], language: Language) -> Bool {
  every each in found { each.is_right(language) }
}

pub spec fn has_right_lines(wedding: Wedding, card: Card) -> Bool {
  every line in face_of(wedding, card).lines {
    any each in passages(wedding, card.piece) {
      line == Line { role: each.role, text: each.text.get(card.language) }
        and each.is_right(card.language)
    }
  }
}

// This goes by the fields of the form, so a slip in `passages` or in Role's table can't fool it.
pub spec fn has_right_wording(wedding: Wedding, card: Card) -> Bool {
  language = card.language
  match card.piece {
    :main => has_right_main_wording(wedding.wording, language)
      and has_named_hosts(wedding, wedding.wording.host_ids, language)
      and has_right_main_details(wedding, language)
    :insert(id) => if wedding.event(id) is some(event) {
      has_right_details(event, language)
        and may_print(event.note, language, :prose, is_required: false)
        and has_named_hosts(wedding, event.host_ids, language)
    }
  }
}

spec fn has_right_main_wording(wording: Wording, language: Language) -> Bool {
  may_print(wording.invocation, language, :invocation, is_required: false)
    and may_print(wording.request, language, :prose, is_required: true)
    and is_written(wording.first_name.get(language))
    and is_written(wording.second_name.get(language))
    and may_print(wording.closing, language, :prose, is_required: false)
}

spec fn has_right_main_details(wedding: Wedding, language: Language) -> Bool {
  every event in wedding.events {
    if event.is_on_main_card { has_right_details(event, language) }
  }
}

spec fn has_right_details(event: Event, language: Language) -> Bool {
  may_print(event.name, language, :prose, is_required: true)
    and may_print(event.date, language, :date_line, is_required: true)
    and may_print(event.time, language, :time_line, is_required: true)
    and may_print(event.venue, language, :address, is_required: true)
}

spec fn has_named_hosts(wedding: Wedding, ids: [Id], language: Language) -> Bool {
  every host in wedding.hosts {
    if ids.has(host.id) { is_written(host.name.get(language)) }
  }
}

// Whether any of the card's wording has the name. Only people's names aren't wording.
spec fn is_named_on(wedding: Wedding, piece: Piece, name: Versions) -> Bool {
  match piece {
    :main => says(wedding.wording.invocation, name)
      or says(wedding.wording.request, name)
      or says(wedding.wording.closing, name)
      or any event in wedding.events { event.is_on_main_card and details_say(event, name) }
    :insert(id) =>
      wedding.event(id) is some(event) and (details_say(event, name) or says(event.note, name))
  }
}

// These can name an event too, as in "9 pm, after the Sangeet" or "Same hall as the Sangeet".
spec fn details_say(event: Event, name: Versions) -> Bool {
  says(event.name, name)
    or says(event.date, name)
    or says(event.time, name)
    or says(event.venue, name)
}

spec fn any_says(found: [Passage], name: Versions) -> Bool {
  any each in found { each.says(name) }
}

spec fn Passage.says(self, name: Versions) -> Bool { @role.content != :name and says(@text, name) }

spec fn says(wording: Versions, name: Versions) -> Bool {
  opaque

  any worded_in: Language {
    any named_in: Language {
      is_among(words_of(name.get(named_in)), words_of(wording.get(worded_in)))
    }
  }
}

// All of the phrase's words are there, together and in order. A blank name is never mentioned.
spec fn is_among(phrase: [Text], words: [Text]) -> Bool {
  phrase.size > 0 and any start in 0..words.size {
    start + phrase.size <= words.size and words[start..start + phrase.size] == phrase
  }
}

proof fn printing_keeps_roles(found: [Passage], language: Language) {
  claim couple_on(printed(found, language)) == printed(couple_in(found), language)
  claim details_on(printed(found, language)) == printed(details_in(found), language)
  claim written_on(printed(found, language)) == printed(written_in(found), language)

  if found.size > 0 { printing_keeps_roles(found[..found.size - 1], language) }
}

proof fn details_are_right(events: [Event], language: Language) {
  claim are_right(events.flat_map(details_of), language)
    == every event in events { has_right_details(event, language) }

  if events.size > 0 { details_are_right(events[..events.size - 1], language) }
}

proof fn details_have_names(events: [Event], name: Versions) {
  claim any_says(events.flat_map(details_of), name)
    == any event in events { details_say(event, name) }

  if events.size > 0 { details_have_names(events[..events.size - 1], name) }
}
