// How many of each card to print, and the job sheet for the printer.
import browser
import icons { Icon }
import extra/data_table { column }
import ../desk
import ../order/job_sheet { Job, job_sheet_csv, jobs_for }
import ./paper_proofs { PaperProofs }
import ./reminders { ApprovalReminder, Cautions }

pub view QuantitiesScreen() {
  live is_ready = desk.current.is_ready()

  <header>
    <hgroup>
      <h1>"Print run"</h1>
      <p>
        "{desk.wedding.title()}: {desk.runs.sum(run => run.quantity).with_noun("card", "cards")} in all."
      </p>
    </hgroup>
    <div class="row screen-only">
      <button disabled={not @is_ready} on.click={desk.change(it => it.mark_all_printed())}>
        <Icon name={icons.check}/>"Mark all as printed"
      </button>
      <button disabled={not @is_ready} on.click={download_job_sheet()}>
        <Icon name={icons.download}/>"Download as CSV"
      </button>
      <button class="primary" disabled={not @is_ready} on.click={Window.print()}>
        <Icon name={icons.printer}/>"Print the job sheet"
      </button>
    </div>
  </header>
  if @is_ready {
    <p class="alert success">"Every card is approved. This order is ready for the press."</p>
  }
  <ApprovalReminder/>
  <OutdatedCopies/>
  <Cautions/>
  <SparesForm/>
  <JobTable/>
  if @is_ready { <PaperProofs/> }
}

view OutdatedCopies() {
  <div class="cautions">
    for run in desk.runs {
      count = desk.current.outdated(run.card)
      if count > 0 {
        <p class="remark warning outdated">
          <Icon name={icons.info}/>
          "{run.card.title(desk.wedding)} has changed since it was printed, so Already printed leaves out {count.with_noun("old copy", "old copies")}."
        </p>
      }
    }
  </div>
}

fn download_job_sheet() {
  sheet = job_sheet_csv(desk.current) else return
  Files.download(File([sheet], "print-run.csv"))
}

view SparesForm() {
  live spares = desk.current.spares

  <div class="card spares screen-only">
    <label>
      "Spares, in percent"
      <input
        aria-label="Spares, in percent"
        inputmode="numeric"
        value={@spares.percent}
        on.change={desk.change(it => it.spares.percent = value)}
      />
      <small>"For smudges and late additions"</small>
    </label>
    <label>
      "Extras of each card"
      <input
        aria-label="Extras of each card"
        inputmode="numeric"
        value={@spares.extra}
        on.change={desk.change(it => it.spares.extra = value)}
      />
      <small>"For the temple and the album"</small>
    </label>
    <label>
      "Round up to batches of"
      <input
        aria-label="Round up to batches of"
        inputmode="numeric"
        value={@spares.batch}
        on.change={desk.change(it => it.spares.batch = value)}
      />
      <small>"If the press works in 25s or 50s"</small>
    </label>
  </div>
}

view JobTable() {
  live jobs = jobs_for(desk.current)
  live columns = [
    column("item", "Item", cell_class: "wrap"),
    column("paper", "Stock"),
    column("needed", "For guests"),
    column("spares", "Spares"),
    column("printed", "Already printed"),
    column("quantity", "To print"),
  ]
  live table = data_table.table(@jobs, job => "{job.number}", @columns, is_paged: false)

  <data_table.Table
    table={@table}
    label="Print run"
    empty="There's nothing to print until you've added some guests."
  >
    view cell(job, field) {
      match field {
        "item" => <span class="with-swatch">
          <span class="swatch paper-{job.paper.name}"></span>{job.item}
        </span>
        "paper" => "{job.paper.label}"
        "printed" => <PrintedField key={job.supply} job={job}/>
        "quantity" => <strong>{job.quantity.with_commas()}</strong>
        else => "{@table.cell_text(job, field)}"
      }
    }
  </data_table.Table>
}

view PrintedField(job: Job) {
  <input
    class="printed screen-only"
    aria-label="Already printed: {job.item}"
    inputmode="numeric"
    value={job.printed}
    on.change={desk.change(it => it.set_printed(job.supply, value))}
  />
  <span class="paper-only">{job.printed.with_commas()}</span>
}
