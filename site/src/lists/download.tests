import csv
import ../language { Language, both }
import ../order/fixtures { mixed_group, small_wedding }
import ../order/order { Order }
import ./columns { meanings_of }
import ./sheet { read_file }

test "the list has each named household, with its own details" {
  expect csv.rows(
    guest_list_csv([mixed_group(), Group { id: "a", unnamed: 3 }], small_wedding()),
    ',',
  )
    == [
      ["Household", "Group", "Language", "Address", "Haldi", "Sangeet", "Pheras"],
      ["Rao", "Club", "English", "", "no", "yes", "yes"],
      ["Iyer", "Club", "Hindi", "", "no", "yes", "yes"],
      ["Rao", "Club", "English", "12 Bani Park\nJaipur", "yes", "no", "yes"],
    ]
}

const awkward: List<Text> = [
  "Rao",
  " Rao ",
  "- Rao",
  "'Chintu' Bhaiya",
  "'=1",
  "=Flat 2, \"Shanti\"",
  "a\r\n@b",
  "श्री राव",
  "'007",
  "Name",
  "Address",
  "🌼",
]

type Awkward = Int where 0 <= it < 12

data Drawn { name: Awkward, address: Awkward?, language: Language, invitations: [Bool; 3] }

test "importing a downloaded list changes nothing" (
  members: [List<Drawn>; 2],
  group_name: Awkward,
  event_names: [Awkward; 3],
  removes: Bool,
) {
  var wedding = small_wedding()
  for at, name in event_names { wedding.events[at].name = both(awkward[name], "रस्म") }

  var order = Order(wedding)
  for at, listed in members {
    var group = Group {
      id: "{at}",
      name: if at == 0 { awkward[group_name] } else { "" },
      unnamed: 1,
    }

    for i, drawn in listed {
      group.households.push(Household {
        id: "{i}",
        name: awkward[drawn.name],
        address: drawn.address.map(each => awkward[each]) else "",
        language: drawn.language,
        event_ids: [2, 0, 1]
          .filter(each => drawn.invitations[each])
          .map(each => wedding.events[each].id),
      })
    }

    order.put_group(group)
  }

  before = copy order
  :sheet(sheet) = read_file(guest_list_csv(order.groups, wedding)) else panic("it can be read")
  order.import_list(sheet, meanings_of(sheet.headings.cells, wedding), removes, "new")
  expect order == before
}
