// Compares the days that a text gives with those of the events that it's about. A clash is only a
// caution, since "Pheras at 1.30 am on Sunday" may well stand under a Saturday's date.
import ../dates/advice { Remark }
import ../dates/checks { read_as }
import ../dates/spans { Span, span_of }
import ../language { Language }
import ./cards { Passage, Piece, title_of }
import ./wedding { Wedding }
import ../repeats { without_repeats }

// The two versions usually clash in the same way, which is said once.
pub fn clashes_in(passage: Passage, piece: Piece, wedding: Wedding) -> List<Remark> {
  without_repeats(Language.all.filter_map(language => clash_in(passage, piece, language, wedding)))
}

pub fn clash_in(passage: Passage, piece: Piece, language: Language, wedding: Wedding) -> Remark? {
  if passage.role is not :invocation | :request | :closing | :title | :note { return none }
  said = read_as(passage.role.content, passage.text.get(language))
  if said.weekdays.is_empty() and said.dates.is_empty() { return none }

  // On the main card too, an event's name is about that event, since it names it.
  events = wedding.events.filter(event => piece == :insert(event.id) or passage.names(event))
  var days = List<Span>()
  for event in events { days.push(try span_of(event.date, language)) }

  weekdays = said.weekdays.filter(weekday => not days.any(span => span.has_weekday(weekday)))
  dates = said.dates.filter(date => not days.any(span => span.has_date(date)))
  strays = without_repeats(advice.weekday_names(weekdays) + advice.date_names(dates))
  if events.is_empty() or strays.is_empty() { return none }

  facts = List.filled_by(events.size, i => "{title_of(events[i], wedding)} {days[i].describe()}")
  text = "This says {strays.join(" and ")}, but {facts.join(", and ")}."
  Remark { text, must_be_fixed: false }
}
