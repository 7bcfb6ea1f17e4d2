// An order as a file, which the family and the printer can pass between them.
import json
import ./ids { are_distinct }
import ./order { Order }

pub fn write_order(order: Order) -> Text { json.encode(order) }

pub fn read_order(text: Str) -> Order? {
  claim if result is some(opened) { opened.wedding.events.all_distinct(event => event.id) }

  var order = try json.try_decode<Order>(text)
  order.adopt_old_ticks()
  has_distinct_ids = are_distinct(order.wedding.events.map(event => event.id))
    and are_distinct(order.wedding.hosts.map(host => host.id))
  if has_distinct_ids { order } else { none }
}
