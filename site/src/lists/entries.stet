// Turns a sheet's rows into what they say about households, or finds all that's wrong with them.
import ../language { Language, is_written, visible_part }
import ../order/guests { Group }
import ../order/household { Answer }
import ../order/ids { Id, reserve_id }
import ./columns { Meaning }
import ./sheet { Row, Sheet }
import ./terms { group_key, group_name_in, is_name, read_answer, read_language }

// What one row says. A detail that has no column is none, or has no answer.
pub data Entry {
  new_id: Id,  // For its household, if that has to be added.
  group_id: Id,
  name: Text,
  address: Text?,
  language: Language?,
  answers: List<Answer>,
}

pub data GuestList { new_groups: List<Group>, entries: List<Entry> }

pub data Problem { row: Int, text: Text }
pub data Refusal { problems: List<Problem> }

// Where each detail is in a row.
data Layout { name: Int, group: Int?, language: Int?, address: Int?, events: List<(Id, Int)> }

// The ids of what's added are made from `new_id`.
pub fn read_list(sheet: Sheet, meanings: [Meaning], groups: [Group], new_id: Id) -> GuestList
    fails Refusal {
  // Each row is one entry, which says just what its cells do. So none has a cell that isn't clear.
  claim if succeeds {
    result.entries.size == sheet.rows.size and every i, row in sheet.rows {
      any group in groups + result.new_groups {
        is_entry_for(result.entries[i], row, meanings, group)
      }
    }
  }

  // No two columns are for one thing.
  claim if succeeds {
    every column, meaning in meanings { meaning == :ignored or not meanings[..column].has(meaning) }
  }

  // A group that's made has no households but those of its rows.
  claim if succeeds {
    every group in result.new_groups { group.households.is_empty() and group.unnamed == 0 }
  }

  // It has an id of its own, whatever `new_id` is.
  claim if succeeds and groups.all_distinct(group => group.id) {
    (groups + result.new_groups).all_distinct(group => group.id)
  }

  layout = layout_of(meanings) else fail Refusal {
    problems: [
      Problem { row: sheet.headings.number, text: "No column is headed Household or Name." },
    ],
  }

  founders = founders_in(sheet.rows, layout, groups)
  shared = shared_names(groups)
  problems = repeated_columns(sheet, meanings)
    + sheet.rows.flat_map(row => problems_in(row, layout, sheet, shared))
    + founders.filter_map(row => missing_language(row, layout))
  if not problems.is_empty() {
    fail Refusal { problems: problems.sorted_by(each => each.row) }
  }

  var taken = Set.of(groups.map(group => group.id)), new_groups = List<Group>()
  for row in founders {
    invariant every group in groups + new_groups { taken.has(group.id) }
    invariant if groups.all_distinct(group => group.id) {
      (groups + new_groups).all_distinct(group => group.id)
    }

    new_groups.push(group_from(row, layout, reserve_id(edit taken, "{new_id}-{row.number}")))
  }

  known = groups.list() + new_groups
  keys = known.map(group => group_key(group.name))
  entries = sheet.rows.map(row => {
    at = keys.find(group_key(cell_in(row, layout.group))) else panic("each group has been made")
    entry_from(row, layout, known[at], new_id)
  })

  GuestList { new_groups, entries }
}

spec fn is_entry_for(entry: Entry, row: Row, meanings: [Meaning], group: Group) -> Bool {
  entry.name == cell_under(:name, row, meanings)
    and is_name(entry.name)
    and entry.group_id == group.id
    and group_key(group.name) == group_key(cell_in(row, meanings.find(:group)))
    and entry.address == cell_under(:address, row, meanings)
    and match cell_under(:language, row, meanings) {
      none => entry.language is none
      some(cell) => entry.language is not none
        and entry.language
          == if is_written(cell) { read_language(cell) } else { some(group.language) }
    }
    and has_answers(entry.answers, row, meanings)
}

spec fn has_answers(answers: [Answer], row: Row, meanings: [Meaning]) -> Bool {
  (every answer in answers {
    any column, meaning in meanings {
      meaning == :event(answer.event_id) and read_answer(row.cell(column)) == answer.is_invited
    }
  })
    and every meaning in meanings {
      if meaning is :event(id) {
        any answer in answers { answer.event_id == id }
      }
    }
}

spec fn cell_under(meaning: Meaning, row: Row, meanings: [Meaning]) -> Text? {
  row.cell(try meanings.find(meaning))
}

spec fn is_layout_of(layout: Layout, meanings: [Meaning]) -> Bool {
  layout.name == meanings.find(:name)
    and layout.group == meanings.find(:group)
    and layout.language == meanings.find(:language)
    and layout.address == meanings.find(:address)
    and has_events(layout.events, meanings)
}

spec fn has_events(events: [(Id, Int)], meanings: [Meaning]) -> Bool {
  (every each in events { meanings.get(each.1) == Meaning.event(each.0) })
    and every meaning in meanings {
      if meaning is :event(id) {
        any each in events { each.0 == id }
      }
    }
}

fn layout_of(meanings: [Meaning]) -> Layout? {
  claim if result is some(layout) { is_layout_of(layout, meanings) }

  var events = List<(Id, Int)>()
  for column, meaning in meanings {
    invariant has_events(events, meanings[..column])

    if meaning is :event(id) { events.push((id, column)) }
  }

  Layout {
    name: try meanings.find(:name),
    group: meanings.find(:group),
    language: meanings.find(:language),
    address: meanings.find(:address),
    events,
  }
}

fn cell_in(row: Row, column: Int?) -> Text { row.cell(column else return "") }

// The first row of each group that has to be made.
fn founders_in(rows: [Row], layout: Layout, groups: [Group]) -> List<Row> {
  var keys = Set.of(groups.map(group => group_key(group.name))), found = List<Row>()
  for row in rows {
    if keys.add(group_key(cell_in(row, layout.group))) { found.push(row) }
  }

  found
}

fn shared_names(groups: [Group]) -> Set<Text> {
  var seen = Set<Text>(), shared = Set<Text>()
  for group in groups {
    if not seen.add(group_key(group.name)) { shared.add(group_key(group.name)) }
  }

  shared
}

fn repeated_columns(sheet: Sheet, meanings: [Meaning]) -> List<Problem> {
  claim result.is_empty() == every column, meaning in meanings {
    meaning == :ignored or not meanings[..column].has(meaning)
  }

  var found = List<Problem>()
  for column, meaning in meanings {
    if meaning == :ignored { continue }
    first = meanings[..column].find(meaning) else continue
    found.push(Problem {
      row: sheet.headings.number,
      text: "“{sheet.label(first)}” and “{sheet.label(column)}” are two columns for one thing. Ignore one of them.",
    })
  }

  found
}

fn problems_in(row: Row, layout: Layout, sheet: Sheet, shared: Set<Text>) -> List<Problem> {
  claim if result.is_empty() { is_name(row.cell(layout.name)) }

  var found = List<Text>()
  name = row.cell(layout.name)
  if not is_written(name) {
    found.push("The name is blank.")
  } else if not is_name(name) {
    found.push(
      "The name is only question marks, so its Hindi was lost. Save the original as CSV UTF-8."
    )
  }

  group = cell_in(row, layout.group)
  if shared.has(group_key(group)) {
    found.push("More than one of your groups is called “{group_name_in(group)}”. Rename one first.")
  }

  language = cell_in(row, layout.language)
  if is_written(language) and read_language(language) is none {
    found.push("The language “{visible_part(language)}” isn't English or Hindi.")
  }

  for (_, column) in layout.events {
    cell = row.cell(column)
    if read_answer(cell) is none {
      found.push(
        "“{visible_part(cell)}” under “{sheet.label(column)}” isn't clear. Write yes or no."
      )
    }
  }

  found.map(text => Problem { row: row.number, text })
}

fn missing_language(founder: Row, layout: Layout) -> Problem? {
  if is_written(cell_in(founder, layout.language)) { return none }
  name = group_name_in(cell_in(founder, layout.group))
  Problem {
    row: founder.number,
    text: "“{name}” is a new group, so its first row has to give a language.",
  }
}

fn group_from(founder: Row, layout: Layout, id: Id) -> Group {
  Group {
    id,
    name: group_name_in(cell_in(founder, layout.group)),
    language: read_language(cell_in(founder, layout.language)) else panic("it has been checked"),
    event_ids: answers_in(founder, layout)
      .filter(each => each.is_invited)
      .map(each => each.event_id),
  }
}

fn entry_from(row: Row, layout: Layout, group: Group, new_id: Id) -> Entry {
  claim every meanings: List<Meaning> {
    if is_layout_of(layout, meanings)
        and is_name(row.cell(layout.name))
        and group_key(group.name) == group_key(cell_in(row, layout.group)) {
      is_entry_for(result, row, meanings, group)
    }
  }

  Entry {
    new_id: "{new_id}-{row.number}",
    group_id: group.id,
    name: row.cell(layout.name),
    address: layout.address.map(column => row.cell(column)),
    language: layout.language.map(column => language_in(row.cell(column), group)),
    answers: answers_in(row, layout),
  }
}

fn language_in(cell: Str, group: Group) -> Language {
  if not is_written(cell) { return group.language }
  read_language(cell) else panic("it has been checked")
}

fn answers_in(row: Row, layout: Layout) -> List<Answer> {
  claim result.size == layout.events.size
  claim every i, each in layout.events {
    result[i].event_id == each.0 and read_answer(row.cell(each.1)) == result[i].is_invited
  }

  layout.events.map(((event_id, column)) => Answer {
    event_id,
    is_invited: read_answer(row.cell(column)) else panic("it has been checked"),
  })
}
