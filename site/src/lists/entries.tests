import ../order/sample { sample_order }
import ./columns { meanings_of }
import ./examples { faulty, mamas_side }
import ./sheet { read_file }

fn list_in(text: Str, groups: List<Group> = sample_order().groups) -> GuestList {
  :sheet(found) = read_file(text) else panic("the file can be read")
  read_list(found, meanings_of(found.headings.cells, sample_order().wedding), groups, "new")
}

fn problems_with(text: Str, groups: List<Group> = sample_order().groups) -> List<Text> {
  _ = list_in(text, groups: groups) catch refusal {
    return refusal.problems.map(each => "{each.row}: {each.text}")
  }

  []
}

test "an unknown group is made from its first row, and a known one is found in any case" {
  list = list_in(mamas_side)
  expect list.new_groups == [
    Group {
      id: "new-2",
      name: "Mama's side",
      language: :english,
      event_ids: ["sangeet", "pheras"],
    },
  ]
  expect list.entries.map(entry => entry.group_id) == ["new-2", "new-2", "new-2", "friends"]
  expect list.entries.map(entry => entry.language else panic("it has a column"))
    == [:english, :hindi, :hindi, :english]
}

test "a row with no group goes in Guests, and a blank language is its group's" {
  list = list_in(
    each("Name,Language\n Sen ,Hindi\nDas,", "Name,Language,Group\n Sen ,Hindi, \nDas,,GUESTS")
  )
  expect list.new_groups == [Group { id: "new-2", name: "Guests", language: :hindi }]
  expect list.entries == [
    Entry {
      new_id: "new-2",
      group_id: "new-2",
      name: " Sen ",
      address: none,
      language: :hindi,
      answers: [],
    },
    Entry {
      new_id: "new-3",
      group_id: "new-2",
      name: "Das",
      address: none,
      language: :hindi,
      answers: [],
    },
  ]
}

test "every problem is listed with its row" {
  expect problems_with(faulty) == [
    "3: “x” under “Mehndi” isn't clear. Write yes or no.",
    "4: The language “Gujarati” isn't English or Hindi.",
    "6: The name is blank.",
    "7: The name is only question marks, so its Hindi was lost. Save the original as CSV UTF-8.",
    "8: “Club” is a new group, so its first row has to give a language.",
  ]
}

test "two columns for one thing don't hide the problems below them" {
  expect problems_with("Name,Household,Mehndi,मेहंदी\nSen,Sen,x,maybe") == [
    "1: “Name” and “Household” are two columns for one thing. Ignore one of them.",
    "1: “Mehndi” and “मेहंदी” are two columns for one thing. Ignore one of them.",
    "2: “x” under “Mehndi” isn't clear. Write yes or no.",
    "2: “maybe” under “मेहंदी” isn't clear. Write yes or no.",
    "2: “Guests” is a new group, so its first row has to give a language.",
  ]
}

expect problems_with("Guest,Group\nSen,Neighbours") == ["1: No column is headed Household or Name."]
expect problems_with("Name,Group,Phone\n,Neighbours,2201234") == ["2: The name is blank."]

test "a name that two groups share stops only a list that uses it" {
  groups: List<Group> = [
    Group { id: "a", name: "Kin" },
    Group { id: "b", name: " KIN" },
    Group { id: "c", name: "Club" },
  ]
  expect problems_with("Name,Group\nSen,Club", groups: groups) == []
  expect problems_with("Name,Group\nSen,Club\nDas,kin", groups: groups)
    == ["3: More than one of your groups is called “kin”. Rename one first."]
}
