import ../language { Versions }
import ./sample { sample_order }
import ./stuffing

test "any name comes back from a file as it was typed" (name: Versions) {
  var order = sample_order(), next = sample_order().wedding
  next.hosts[0].name = name
  next.wording.first_family = name
  order.revise(next)
  order.groups[0].households = [name.english, name.hindi]
  order.set_stuffed(stuffing.chores_for(order.groups[0], next.events)[0], true)
  expect read_order(write_order(order)) == order
}

test "a file that repeats the id of an event, a host or a group is refused" {
  (id, other) = each((`"haldi"`, `"mehndi"`), (`"nani"`, `"parents"`), (`"office"`, `"friends"`))
  written = write_order(sample_order())
  expect read_order(written.replace(id, `"unused"`)) is not none
  expect read_order(written.replace(id, other)) is none
}
