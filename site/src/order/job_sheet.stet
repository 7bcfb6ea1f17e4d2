// What the printer is asked to supply.
import csv
import fields
import ./cards { face_of }
import ./guests
import ./order { Order }
import ./wedding { Paper }

// The spares include whatever fills out the last batch, so that each row adds up.
pub data Job { number: Int, item: Text, paper: Paper, needed: Int, spares: Int, quantity: Int }
pub Job is fields.Fields

// The cards come first, and then the envelopes, which get spares in the same way.
pub fn jobs_for(order: Order) -> List<Job> {
  var jobs = List<Job>()
  for run in order.runs() {
    jobs.push(Job {
      number: jobs.size + 1,
      item: run.card.title(order.wedding),
      paper: face_of(order.wedding, run.card).paper,
      needed: run.needed,
      spares: run.quantity - run.needed,
      quantity: run.quantity,
    })
  }

  if not jobs.is_empty() { jobs.push(envelope_job(order, jobs.size + 1)) }
  jobs
}

fn envelope_job(order: Order, number: Int) -> Job {
  needed = guests.count_households(order.groups)
  quantity = order.spares.quantity_for(needed)
  Job { number, item: "Envelopes", paper: :vermilion, needed, spares: quantity - needed, quantity }
}

// There's no sheet to send until every card on it is approved.
pub fn job_sheet_csv(order: Order) -> Text? {
  if not order.is_ready() { return none }
  rows: List<List<Text>> = jobs_for(order)
    .map(job => [job.item, job.paper.label, "{job.needed}", "{job.spares}", "{job.quantity}"])
  spreadsheet(["Item", "Stock", "For guests", "Spares", "To print"], rows)
}

// Without the byte-order mark, Excel garbles Devanagari.
pub fn spreadsheet(headings: [Text], rows: [List<Text>]) -> Text {
  var writer = csv.Writer.for_people(',')
  writer.write_row(headings)
  for row in rows { writer.write_row(row) }

  "\u{feff}{writer.take_text()}"
}
