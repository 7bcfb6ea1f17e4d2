import ../language { Language }
import ../order/fixtures { small_wedding }
import ../order/order { Order }
import ../order/sample
import ./columns { meanings_of }
import ./entries { Refusal }
import ./examples { faulty }
import ./sheet { read_file }

fn import_text(edit order: Order, text: Str, removes: Bool, new_id: Str = "new") {
  :sheet(sheet) = read_file(text) else panic("the file can be read")
  order.import_list(sheet, meanings_of(sheet.headings.cells, order.wedding), removes, new_id)
}

test "a list with a problem changes nothing, though its other rows are sound" {
  var order = sample.sample_order()
  expect import_text(edit order, faulty, true) fails Refusal { .. }
  expect order == sample.sample_order()
}

test "an imported household has a tick of its own, even if the random id has been used" {
  var order = order_with([], [])
  import_text(edit order, "Name,Group\nRao,Kin", false)
  order.set_stuffed(order.checklist(order.groups[0])[0].chore, true)
  removes = each(false, true)
  import_text(edit order, "Name,Group\nSen,Kin", removes)
  lines = order.checklist(order.groups[0])
  expect lines
      .filter_map(line => line.chore.household.map(each => "{each.name} {line.is_stuffed}"))
      .join(", ")
    == if removes { "Sen false" } else { "Rao true, Sen false" }
}

test "an imported group has ticks of its own, even if the random id has been used" {
  var order = Order(small_wedding())
  import_text(edit order, "Name,Group,Language\nRao,Kin,Hindi", false)
  order.set_stuffed(order.checklist(order.groups[0])[0].chore, true)
  import_text(edit order, "Name,Group,Language\nRao,Club,Hindi", false)
  expect order.groups.flat_map(group => order.checklist(group)).map(line => line.is_stuffed)
    == [true, false]
}

// With so few of each thing, namesakes and shared addresses are common.
data Drawn { is_rao: Bool, place: Place, is_hindi: Bool, has_haldi: Bool, has_pheras: Bool }
type Place = nowhere | kota | ajmer
type Circle = kin | club | temple
data Line { circle: Circle, drawn: Drawn, leaves_language: Bool }
data Columns { has_address: Bool, has_language: Bool, has_haldi: Bool }

fn Drawn.name(self) -> Text {
  if @is_rao { "Rao" } else { "rao" }
}

fn Drawn.address(self) -> Text {
  if @place == :nowhere { "" } else { @place.name }
}

fn Drawn.language(self) -> Language {
  if @is_hindi { :hindi } else { :english }
}

fn order_with(kin: [Drawn], club: [Drawn]) -> Order {
  var order = Order(small_wedding())
  order.put_group(Group {
    id: "kin",
    name: "Kin",
    language: :hindi,
    event_ids: ["haldi", "sangeet"],
    unnamed: 2,
  })

  order.put_group(Group { id: "club", name: "Club" })
  for at, members in [kin, club] {
    for i, drawn in members {
      var household = Household {
        id: "{i}",
        name: drawn.name(),
        address: drawn.address(),
        language: drawn.language(),
        event_ids: [],
      }

      if drawn.has_haldi { household.event_ids.push("haldi") }
      if drawn.has_pheras { household.event_ids.push("pheras") }
      order.change_group(["kin", "club"][at], it => it.households.push(household))
    }
  }

  order
}

fn file_of(lines: [Line], columns: Columns) -> Text {
  var text = "Name,Group"
  text += if columns.has_address { ",Address" } else { ",Notes" }
  text += if columns.has_language { ",Language" } else { ",Notes" }
  text += if columns.has_haldi { ",Haldi" } else { ",Notes" }
  for line in lines {
    language = if line.leaves_language { "" } else { line.drawn.language().label }
    answer = if line.drawn.has_haldi { "yes" } else { "" }
    text += "\n{line.drawn.name()},{line.circle.name},{line.drawn.address()},{language},{answer}"
  }

  text
}

// A slow and plain import, written from README.md's rules for importing a list, and not from the
// code. It's none if the list has to be refused.
fn model(before: [Group], lines: [Line], columns: Columns, removes: Bool) -> List<Group>? {
  var groups = before.list()
  is_known = groups.any(group => group.name == "temple")
  if not is_known and lines.find_where(line => line.circle == :temple) is some(first) {
    if lines[first].leaves_language or not columns.has_language { return none }
    var made = Group {
      id: "new-{first + 2}",
      name: "temple",
      language: lines[first].drawn.language(),
    }

    if columns.has_haldi and lines[first].drawn.has_haldi { made.event_ids = ["haldi"] }
    groups.push(made)
  }

  for number, edit group in groups {
    rows = List.filled_by(lines.size, i => i).filter(i => Int(lines[i].circle) == number)
    var partners = Map<Int, Int>()
    for by_address in [true, false] {
      for row in rows {
        for at, household in group.households {
          drawn = lines[row].drawn
          if partners.has(row) or partners.values().has(at) or household.name != drawn.name() {
            continue
          }

          if by_address and not (columns.has_address and household.address == drawn.address()) {
            continue
          }

          partners[row] = at
        }
      }
    }

    for row in rows {
      drawn = lines[row].drawn
      if not partners.has(row) {
        partners[row] = group.households.size
        group.households.push(Household {
          id: "new-{row + 2}",
          name: drawn.name(),
          language: group.language,
          event_ids: group.event_ids,
        })
      }

      edit household = group.households[partners[row]]
      if columns.has_address { household.address = drawn.address() }
      if columns.has_language {
        household.language = if lines[row].leaves_language {
          group.language
        } else {
          drawn.language()
        }
      }

      if columns.has_haldi and not drawn.has_haldi {
        household.event_ids.retain(id => id != "haldi")
      }

      if columns.has_haldi and drawn.has_haldi and not household.event_ids.has("haldi") {
        household.event_ids.push("haldi")
      }
    }

    if removes and not rows.is_empty() {
      group.households = partners.values().sorted().map(at => group.households[at])
    }
  }

  groups
}

test "an import agrees with a plain model, and a second one changes nothing" (
  kin: List<Drawn>,
  club: List<Drawn>,
  lines: List<Line>,
  columns: Columns,
  removes: Bool,
) {
  before = order_with(kin, club)
  var order = copy before
  expected = model(before.groups, lines, columns, removes) else {
    expect import_text(edit order, file_of(lines, columns), removes) fails Refusal { .. }
    expect order == before
    return
  }

  import_text(edit order, file_of(lines, columns), removes)
  expect order.groups == expected
  import_text(edit order, file_of(lines, columns), removes, new_id: "again")
  expect order.groups == model(expected, lines, columns, removes)

  // Only their order tells apart two rows with one name and address, as the next test shows.
  keys = lines.map(line => (line.circle, line.drawn.is_rao, line.drawn.place))
  if not columns.has_address or Set.of(keys).size == keys.size { expect order.groups == expected }
}

test "namesakes pair off in order once they have the same address" {
  var order = Order(small_wedding())
  order.put_group(Group { id: "kin", name: "Kin" }.with_names(["Rao", "Rao"]))
  order.change_group("kin", it => it.households[1].address = "Ajmer")
  for invitations in [[1, 0], [0, 1], [0, 1]] {
    import_text(edit order, "Name,Group,Address,Haldi\nRao,Kin,Ajmer,no\nRao,Kin,Ajmer,yes", false)
    expect order.groups[0].households.map(each => each.event_ids.size) == invitations
  }
}
