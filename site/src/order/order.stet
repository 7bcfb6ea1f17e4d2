// An order, as it's saved. Each of its parts has the methods for one subject.
import json { Json }
import time { Date }
import ../dates/checks { falls_on, may_print, numbers_conflict, read_as }
import ../language { Versions }
import ../lists/columns { Meaning }
import ../lists/entries { Refusal, read_list }
import ../lists/merge { with_list }
import ../lists/sheet { Sheet }
import ./cards { Card, Face, face_of, gives_details, is_correct, mentions }
import ./guests { Group, has_set_invited }
import ./household { is_owed, with_distinct_ids }
import ./ids { Id, are_distinct }
import ./job_sheet { jobs_for }
import ./older_orders { OldTick }
import ./print_runs { Run, Spares, envelopes_with }
import ./shelf { Printed, Shelf, Supply }
import ./stuffing { Chore }
import ./ticks { Progress, Ticks, place_of }
import ./wedding { Event, Wedding }

part approvals, revisions, renaming, order_groups, order_ticks, order_printing

// Other modules can only change the wedding through its methods, so no handler can forget to
// withdraw an approval.
pub type Order {
  pub readonly wedding: Wedding,
  approvals: List<Approval> = [],
  pub readonly groups: List<Group> = [],
  pub spares: Spares = Spares {},
  shelf: Shelf = Shelf(),
  ticks: Ticks = Ticks(),
  old_ticks: Set<OldTick> = Set(),
  pub is_sample: Bool = false,
}
  // A tick is kept under its group's id and its household's, so neither is ever repeated. A file
  // that repeats one is refused.
  claim are_distinct(@groups.map(group => group.id))
  claim every group in @groups {
    are_distinct(group.households.map(household => household.id))
  }

pub Order is Json {
  is_saved = true
  old_ticks as "stuffed"
}

pub fn Order.new(take wedding: Wedding) -> Order { Order { wedding } }

pub fn Order.adopt_old_ticks(edit self) {
  older_orders.adopt(edit @ticks, @old_ticks, @groups, @wedding)
  @old_ticks = Set()
}
