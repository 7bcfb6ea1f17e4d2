import ../language { Versions }
import ./fixtures { main_card, order_with_bare_names, order_with_old_ticks }
import ./job_sheet
import ./sample { sample_order }
import ./shelf { Supply }
import ./stuffing

test "any name comes back from a file as it was typed" (name: Versions) {
  var order = sample_order(), next = sample_order().wedding
  next.hosts[0].name = name
  next.wording.first_family = name
  order.revise(next)
  order.put_group(order.groups[0].with_names([name.english, name.hindi]))
  order.set_stuffed(stuffing.chores_for(order.groups[0], next.events)[0], true)
  expect read_order(write_order(order)) == order
}

test "a file that repeats the id of an event, a host, a group or a household is refused" {
  (id, other) = each(
    (`"haldi"`, `"mehndi"`),
    (`"nani"`, `"parents"`),
    (`"office"`, `"friends"`),
    (`"0:Dr. Priya Iyer"`, `"0:Ms Neha Agrawal"`),
  )
  written = write_order(sample_order())
  expect read_order(written.replace(id, `"unused"`)) is not none
  expect read_order(written.replace(id, other)) is none
}

fn ticked(order: Order) -> List<Bool> {
  order.checklist(order.groups[0]).map(line => line.is_stuffed)
}

test "an old order's ticks are for the cards as they are when it's first opened" {
  var order = read_order(order_with_old_ticks) else panic("an old order opens")
  expect ticked(order) == [true, false, true]

  var uninvited = copy order
  uninvited.change_group("kin", it => it.set_invited("haldi", false))
  expect ticked(uninvited) == [false, true, false]

  var next = copy order.wedding
  next.events[0].venue.english = "The Club"
  order.revise(next)
  expect read_order(write_order(order)).map(ticked) == [false, false, false]
}

test "an order whose households were only names has the same envelopes, ticks and approvals" {
  var order = read_order(order_with_bare_names) else panic("an old order opens")
  if each(false, true) {
    order = read_order(write_order(order)) else panic("it opens again")
  }

  expect order.groups.flat_map(group => order.checklist(group)).map(line => {
    titles = line.chore.cards.map(card => card.title(order.wedding)).join(" + ")
    "{line.chore.household?.name else "{line.chore.count}"}: {titles}, {line.is_stuffed}"
  })
    == [
      "Rao: Main card in English + Haldi in English, false",
      "Iyer: Main card in English + Haldi in English, false",
      "Rao: Main card in English + Haldi in English, true",
      "3: Main card in English + Haldi in English, true",
      "Rao: Main card in Hindi, false",
    ]
  expect order.is_approved(main_card(:english))
}

test "an older order has nothing printed" {
  order = read_order(each(order_with_old_ticks, order_with_bare_names)) else panic("it opens")
  jobs = job_sheet.jobs_for(order)
  expect jobs.size > 2 and jobs.all(job => job.printed == 0)
}

test "any figure comes back from a file, and adds up" {
  var order = sample_order()
  count = each(0, 60, Int.max_value())
  order.set_printed(:card(main_card(:english)), count)
  order.set_printed(:envelopes, count)
  expect read_order(write_order(order)) == order
  expect job_sheet.jobs_for(order)[0].spares == max(count, 69) - 58
}

test "a file with a figure below 0 is refused" {
  var order = sample_order()
  order.set_printed(each(Supply.envelopes, :card(main_card(:english))), 4321)
  expect read_order(write_order(order).replace("4321", "-1")) is none
}

test "envelopes that are stuffed alike add little to a saved order" {
  var order = sample_order()
  order.put_group(order.groups[0].with_names(List.filled_by(500, i => "Household {i}")))
  before = write_order(order).size
  for chore in stuffing.chores_for(order.groups[0], order.wedding.events) {
    order.set_stuffed(chore, true)
  }

  expect write_order(order).size - before < 500 * 100
}
