import ./fixtures { mixed_group, small_wedding }
import ./order { Order }

expect households_in("dr. AGRAWAL\r\n\n \u{a0}\nSmt  Agarwal ji \n")
  == ["dr. AGRAWAL", "Smt  Agarwal ji "]

test "a line with nothing to see on it isn't a household" {
  expect households_in("Rao\n{each("\u{200b}", " \u{200e}", "\u{202a}\u{202c}")}\n\u{200e}Iyer")
    == ["Rao", "\u{200e}Iyer"]
}

const kin = Group { id: "kin" }.with_names(["Rao", "Iyer", "Rao"])

fn relisted(text: Str, new_id: Id = "new") -> Edits {
  Edits { name: "", households: households_listed(text, kin, new_id), unnamed: 0 }
}

test "each line keeps its household wherever it's moved, and a new line is a new household" {
  saved = with_edits(kin, kin, relisted("Sen\nRao\nRao\nRao\nIyer"))
  expect saved.households.map(each => each.id) == ["new-0", "0:Rao", "1:Rao", "new-3", "0:Iyer"]
}

test "a list that isn't touched is the same households, whatever is in their names" (
  names: List<Text>,
) {
  group = Group { id: "a" }.with_names(
    [Text("\u{feff}Rao\r\nand family")] + names.filter(name => is_written(name))
  )
  expect households_listed(list_of(group.households), group, "new") == group.households
}

test "a list can't take off just some of the households that share a name" {
  (text, unclear) = each(("Iyer\nRao", some("Rao")), ("Iyer", none), ("Rao\nRao\nRao", none))
  expect unclear_removal(kin.households, relisted(text).households) == unclear
}

test "a form keeps what another tab added, removed and corrected" {
  var newest = with_edits(kin, kin, relisted("Rao\nRao\nDas"))
  newest.households[1].name = "Rau"
  edited = relisted("Sen\nRao\nIyer\nRao", new_id: "mine")
  expect with_edits(newest, kin, edited).households.map(each => each.name)
    == ["Sen", "Rao", "Rau", "Das"]
}

test "a form sets just what was chosen in it, for every household" {
  club = mixed_group()
  untouched = Edits { name: club.name, households: club.households, unnamed: club.unnamed }
  expect with_edits(club, club, untouched) == club

  english = with_edits(club, club, Edits { ..untouched, language: :english })
  expect not english.has_own_languages() and english.count_invited("haldi") == 1

  answers: List<Answer> = [Answer { event_id: "haldi", is_invited: true }]
  invited = with_edits(club, club, Edits { ..untouched, answers })
  expect invited.count_invited("haldi") == 5 and invited.count_invited("sangeet") == 4
  expect invited.has_own_languages()
}

test "a form's new household has a tick of its own, even if the random id has been used" {
  var order = Order(small_wedding())
  order.put_group(with_edits(kin, kin, relisted("Sen\nRao\nIyer\nRao")))
  first = copy order.groups[0]
  order.set_stuffed(order.checklist(first)[0].chore, true)

  // This form was opened either after the first was saved, or before that in another tab.
  (opened, text) = each((first, "Das\nSen\nRao\nIyer\nRao"), (kin, "Das\nRao\nIyer\nRao"))
  edits = Edits { name: "", households: households_listed(text, opened, "new"), unnamed: 0 }
  order.put_group(with_edits(first, opened, edits))
  lines = order.checklist(order.groups[0])
  expect lines.filter_map(line => line.chore.household?.name).sorted()
    == ["Das", "Iyer", "Rao", "Rao", "Sen"]
  expect lines.filter(line => line.is_stuffed).filter_map(line => line.chore.household?.name)
    == ["Sen"]
}
