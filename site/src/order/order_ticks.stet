// Ticking off an order's envelopes.
part of order

pub fn Order.set_stuffed(edit self, chore: Chore, is_stuffed: Bool) {
  place = place_of(chore)
  if is_stuffed {
    @ticks.tick(place, chore.count, chore.cards, @wedding)
  } else {
    @ticks.untick(place)
  }
}

pub fn Order.checklist(self, group: Group) -> List<Progress> { @ticks.checklist(group, @wedding) }

// No two lines of the guide share a tick, in any order, however their households got there.
pub proof fn no_lines_share_a_tick(
  order: Order,
  group: Int,
  line: Int,
  other_group: Int,
  other_line: Int,
) {
  require 0 <= group < order.groups.size and 0 <= other_group < order.groups.size
  require 0 <= line < order.checklist(order.groups[group]).size
  require 0 <= other_line < order.checklist(order.groups[other_group]).size

  claim (place_of(order.checklist(order.groups[group])[line].chore)
      == place_of(order.checklist(order.groups[other_group])[other_line].chore))
    == (group == other_group and line == other_line)
}
