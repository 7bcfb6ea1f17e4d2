// Everything that the family wants printed: the events, the hosts and the wording.
import json { Json }
import ../language { Versions, both }
import ./ids { Id }

pub table Paper | label: Str {
  ivory         | "Ivory"
  turmeric      | "Turmeric"
  henna         | "Henna"
  peacock       | "Peacock"
  vermilion     | "Vermilion"
  indigo        | "Indigo"
  rose          | "Rose"
}

// The name includes its honorifics, in whatever order and spelling the family uses.
pub data Host is Json { key id: Id, name: Versions = Versions {}, relation: Versions = Versions {} }

pub data Event is Json {
  key id: Id,
  paper: Paper = :rose,
  name: Versions = Versions {},
  date: Versions = Versions {},
  time: Versions = Versions {},
  venue: Versions = Versions {},
  note: Versions = Versions {},
  host_ids: List<Id> = [],
  is_on_main_card: Bool = false,
}

// The wording of the main card, which every household gets.
pub data Wording is Json {
  invocation: Versions = Versions {},
  host_ids: List<Id> = [],
  request: Versions = both(
    "request the pleasure of your company at the marriage of",
    "आपको इस मंगल परिणय में सपरिवार सादर आमंत्रित करते हैं",
  ),
  first_name: Versions = Versions {},
  first_family: Versions = Versions {},
  second_name: Versions = Versions {},
  second_family: Versions = Versions {},
  closing: Versions = Versions {},
}

pub data Wedding is Json {
  wording: Wording = Wording {},
  hosts: List<Host> = [],
  events: List<Event> = [],
}

pub fn Wedding.event(self, id: Id) -> Event? {
  claim if result is some(found) {
    found.id == id and @events.has(found)
  } else {
    every event in @events { event.id != id }
  }

  @events.first_where(event => event.id == id)
}

pub fn Wedding.with_event_name(self, id: Id, name: Versions) -> Wedding {
  Wedding {
    ..self,
    events: @events.map(event => if event.id == id { Event { ..event, name } } else { event }),
  }
}

pub fn Wedding.remove_host(edit self, id: Id) {
  @hosts.retain(host => host.id != id)
  @wording.host_ids.retain(other => other != id)
  for edit event in @events { event.host_ids.retain(other => other != id) }
}

pub fn Wedding.title(self) -> Text {
  names = [@wording.first_name, @wording.second_name].filter_map(name => name.either())
  if names.is_empty() { "New order" } else { names.join(" & ") }
}

pub fn Host.title(self) -> Text { @name.either() else "Unnamed host" }
