// What the printer is asked to supply.
import fields
import ./cards { Card, face_of }
import ./guests
import ./order { Order }
import ./print_runs { envelopes_with, is_least_top_up }
import ./shelf { Printed, Supply }
import ./wedding { Paper }
import ../spreadsheets { is_under, spreadsheet }

// The spares are all that will be left over, with whatever fills out the last batch, so that each
// row adds up.
pub data Job {
  number: Int,
  supply: Supply,
  item: Text,
  paper: Paper,
  needed: Int,
  spares: Int,
  printed: Printed,
  quantity: Int,
}

pub Job is fields.Fields

// The cards come first, and then the envelopes, which get spares in the same way.
pub fn jobs_for(order: Order) -> List<Job> {
  spec runs = order.runs()
  spec households = order.groups.sum(group => group.households.size + group.unnamed)

  // There's a job for each run and one for the envelopes, and no other.
  claim result.size == if households == 0 { 0 } else { runs.size + 1 }
  claim every i in 0..runs.size { is_job_for(result[i], runs[i].card, order) }
  claim if result.last() is some(job) {
    job.item == "Envelopes" and supplies(job, :envelopes, households, order)
  }

  // Nobody runs out of a card while they're stuffing the envelopes.
  claim every card: Card {
    needed = envelopes_with(card, order.groups, order.wedding.events)
    if needed > 0 {
      any job in result {
        job.item == card.title(order.wedding) and job.printed + job.quantity >= needed
      }
    }
  }

  // Every row adds up, and none has a batch that the family could do without.
  claim every job in result {
    supplies(job, job.supply, needed_of(job.supply, order), order)
  }

  // Whatever a guest needs has a row, even if none of it is missing.
  claim every supply: Supply {
    result.any(job => job.supply == supply) == (needed_of(supply, order) > 0)
  }

  // The table tells its rows apart by their numbers.
  claim every i in 0..result.size { result[i].number == i + 1 }

  prove every run in runs { run.printed + run.quantity >= run.needed }

  var jobs = List<Job>()
  for run in order.runs() {
    jobs.push(Job {
      number: jobs.size + 1,
      supply: :card(run.card),
      item: run.card.title(order.wedding),
      paper: face_of(order.wedding, run.card).paper,
      needed: run.needed,
      spares: run.printed + run.quantity - run.needed,
      printed: run.printed,
      quantity: run.quantity,
    })
  }

  if not jobs.is_empty() { jobs.push(envelope_job(order, jobs.size + 1)) }
  jobs
}

spec fn needed_of(supply: Supply, order: Order) -> Int {
  :card(card) = supply else return order.groups.sum(group => group.households.size + group.unnamed)
  envelopes_with(card, order.groups, order.wedding.events)
}

spec fn is_job_for(job: Job, card: Card, order: Order) -> Bool {
  job.item == card.title(order.wedding)
    and job.paper == face_of(order.wedding, card).paper
    and supplies(job, :card(card), envelopes_with(card, order.groups, order.wedding.events), order)
}

spec fn supplies(job: Job, supply: Supply, needed: Int, order: Order) -> Bool {
  job.supply == supply
    and job.needed == needed
    and job.printed == order.printed(supply)
    and job.needed + job.spares == job.printed + job.quantity
    and is_least_top_up(job.quantity, needed, job.printed, order.spares)
}

// A card would have two rows only if two events had one id, and even then they'd be alike.
pub proof fn rows_for_one_thing_agree(order: Order) {
  spec jobs = jobs_for(order)

  claim every one in jobs {
    every other in jobs {
      if one.supply == other.supply {
        one.printed == other.printed and one.quantity == other.quantity
      }
    }
  }
}

pub proof fn nothing_is_asked_for_twice(before: Order, after: Order) {
  require after.groups == before.groups
    and after.wedding == before.wedding
    and after.spares == before.spares
  require every job in jobs_for(before) { after.printed(job.supply) == job.printed + job.quantity }

  claim jobs_for(after).all(job => job.quantity == 0)

  prove every job in jobs_for(after) { needed_of(job.supply, after) > 0 }
  prove every job in jobs_for(after) { jobs_for(before).any(was => was.supply == job.supply) }
}

fn envelope_job(order: Order, number: Int) -> Job {
  needed = guests.count_households(order.groups)
  printed = order.printed(:envelopes)
  quantity = order.spares.quantity_for(needed, printed)
  Job {
    number,
    supply: :envelopes,
    item: "Envelopes",
    paper: :vermilion,
    needed,
    spares: printed + quantity - needed,
    printed,
    quantity,
  }
}

// There's no sheet to send until every card on it is approved.
pub fn job_sheet_csv(order: Order) -> Text? {
  claim (result is not none) == order.is_ready()
  claim if result is some(sheet) { sheet == spreadsheet(job_rows(order)) }

  // The press is never asked for a card that nobody approved, or that has a wrong date or time.
  claim if result is not none {
    every run in order.runs() {
      order.is_approved(run.card) and cards.has_right_lines(order.wedding, run.card)
    }
  }

  if order.is_ready() { spreadsheet(job_rows(order)) } else { none }
}

fn job_rows(order: Order) -> List<List<Text>> {
  spec jobs = jobs_for(order)

  // Each job has a row, with each of its figures under the right heading.
  claim result.size == 1 + jobs.size
  claim every i in 0..jobs.size {
    (headings, row, job) = (result[0], result[1 + i], jobs[i])
    is_under(headings, "Item", row, job.item)
      and is_under(headings, "Stock", row, job.paper.label)
      and is_under(headings, "For guests", row, signed_decimal(job.needed))
      and is_under(headings, "Spares", row, signed_decimal(job.spares))
      and is_under(headings, "Already printed", row, signed_decimal(job.printed))
      and is_under(headings, "To print", row, signed_decimal(job.quantity))
  }

  headings: List<Text> = ["Item", "Stock", "For guests", "Spares", "Already printed", "To print"]
  rows: List<List<Text>> = jobs_for(order).map(job => [
    job.item,
    job.paper.label,
    "{job.needed}",
    "{job.spares}",
    "{job.printed}",
    "{job.quantity}",
  ])
  [headings] + rows
}
