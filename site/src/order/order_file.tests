import ../language { Versions }
import ./fixtures { order_with_old_ticks }
import ./sample { sample_order }
import ./stuffing

test "any name comes back from a file as it was typed" (name: Versions) {
  var order = sample_order(), next = sample_order().wedding
  next.hosts[0].name = name
  next.wording.first_family = name
  order.revise(next)
  order.groups[0].households = [name.english, name.hindi]
  order.set_stuffed(stuffing.chores_for(order.groups[0], next.events)[0], true)
  expect read_order(write_order(order)) == order
}

test "a file that repeats the id of an event, a host or a group is refused" {
  (id, other) = each((`"haldi"`, `"mehndi"`), (`"nani"`, `"parents"`), (`"office"`, `"friends"`))
  written = write_order(sample_order())
  expect read_order(written.replace(id, `"unused"`)) is not none
  expect read_order(written.replace(id, other)) is none
}

fn ticked(order: Order) -> List<Bool> {
  order.checklist(order.groups[0]).map(line => line.is_stuffed)
}

test "an old order's ticks are for the cards as they are when it's first opened" {
  var order = read_order(order_with_old_ticks) else panic("an old order opens")
  expect ticked(order) == [true, false, true]

  var uninvited = copy order
  uninvited.groups[0].event_ids = []
  expect ticked(uninvited) == [false, true, false]

  var next = copy order.wedding
  next.events[0].venue.english = "The Club"
  order.revise(next)
  expect read_order(write_order(order)).map(ticked) == [false, false, false]
}

test "envelopes that are stuffed alike add little to a saved order" {
  var order = sample_order()
  order.groups[0].households = List.filled_by(500, i => "Household {i}")
  before = write_order(order).size
  for chore in stuffing.chores_for(order.groups[0], order.wedding.events) {
    order.set_stuffed(chore, true)
  }

  expect write_order(order).size - before < 500 * 100
}
