import ./fixtures { insert, main_card, sign, small_wedding }
import ./guests { Group }
import ./print_runs { Spares }
import ../spreadsheets { cells_in }

test "there's no sheet until the last card is approved, and then it has every job" {
  var order = Order(small_wedding())
  order.spares = Spares { percent: 10, extra: 2, batch: 5 }
  order.put_group(
    Group { id: "kin", language: :hindi, event_ids: ["haldi"], unnamed: 1199 }.with_names(["क"])
  )
  order.put_group(Group { id: "office", unnamed: 3 })

  order.set_printed(:card(main_card(:english)), 30)
  order.set_printed(:card(main_card(:hindi)), 1001)
  order.set_printed(:envelopes, 1300)
  for run in order.runs() {
    expect job_sheet_csv(order) is none
    expect sign(edit order, run.card)
  }

  sheet = job_sheet_csv(order) else panic("every card is approved")
  expect sheet.starts_with("\u{feff}")
  expect cells_in(sheet) == [
    ["Item", "Stock", "For guests", "Spares", "Already printed", "To print"],
    ["Main card in English", "Ivory", "3", "27", "30", "0"],
    ["Main card in Hindi", "Ivory", "1200", "126", "1001", "325"],
    ["Haldi in Hindi", "Rose", "1200", "125", "0", "1325"],
    ["Envelopes", "Vermilion", "1203", "127", "1300", "30"],
  ]
}

test "an order whose groups are empty has no jobs, not even spare envelopes" {
  var order = Order(small_wedding())
  order.put_group(Group { id: "nobody", event_ids: ["haldi"] })
  expect jobs_for(order) == [] and job_sheet_csv(order) is none
}

test "marking waits for the job sheet, and passes over a card that nobody gets" {
  var order = Order(small_wedding())
  order.put_group(Group { id: "office", unnamed: 10 })
  (main, haldi) = (main_card(:english), insert("haldi", :english))
  order.set_printed(:card(main), 4)
  order.set_printed(:card(haldi), 3)
  unapproved = copy order
  order.mark_all_printed()
  expect order == unapproved

  expect sign(edit order, main)
  order.mark_all_printed()
  expect [Supply.card(main), :card(haldi), :envelopes].map(each => order.printed(each))
    == [16, 3, 16]
}

test "copies count only while they have the card's wording and stock" {
  var order = Order(small_wedding())
  supplies: List<Supply> = [
    :card(insert("haldi", :english)), :card(insert("haldi", :hindi)), :card(main_card(:english)),
    :envelopes,
  ]
  for supply in supplies { order.set_printed(supply, 9) }

  var next = small_wedding()
  is_restocked = each(false, true)
  if is_restocked { next.events[0].paper = :henna } else { next.events[0].venue.english = "Club" }
  order.revise(next)
  expect supplies.map(supply => order.printed(supply))
    == [0, if is_restocked { 0 } else { 9 }, 9, 9]
  order.revise(small_wedding())
  expect supplies.map(supply => order.printed(supply)) == [9, 9, 9, 9]
}
