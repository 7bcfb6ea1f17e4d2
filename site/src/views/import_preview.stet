// What a list would do to the order, or all that stops it.
import fields
import extra/data_table { column }
import widgets/toasts
import ../desk
import ../lists/changes { changes_between, quantities_between, summary_of }
import ../lists/columns { Meaning, every_meaning, meanings_of }
import ../lists/entries { Problem }
import ../lists/sheet { Sheet }
import ../order/ids { Id }
import ../order/order { Order }

type Outcome = refused(List<Problem>) | imported(Order)

fn outcome_of(
  take order: Order,
  sheet: Sheet,
  meanings: [Meaning],
  removes: Bool,
  new_id: Id,
) -> Outcome {
  order.import_list(sheet, meanings, removes, new_id) catch refusal {
    return :refused(refusal.problems)
  }

  :imported(order)
}

pub view ImportPreview(sheet: Sheet, on.close) {
  var new_id = desk.new_id()
  var removes = false
  var chosen = Map<Int, Meaning>()
  live meanings = meanings_of(sheet.headings.cells, desk.wedding, chosen: @chosen)
  live outcome = outcome_of(desk.current, sheet, @meanings, @removes, @new_id)

  // Only what was previewed is saved, though another tab may have just changed the order.
  fn confirm() {
    :imported(after) = copy @outcome else return
    seen = copy desk.current
    desk.change(it => if it == seen { it = copy after })
    if desk.current != after {
      toasts.show(
        "The order has just been changed in another tab. Please check the preview again.",
        kind: :warning,
      )
      return
    }

    on.close()
  }

  <Columns sheet={sheet} meanings={@meanings} on.choose={@chosen[value.0] = value.1}/>
  <label>
    <input type="checkbox" checked={edit @removes}/>"Remove those who aren't in this list"
  </label>
  match @outcome {
    :refused(problems) => <Problems problems={problems}/>
    :imported(after) => {
      <Changes after={after}/>
      <Quantities after={after}/>
    }
  }
  <footer class="row">
    <button class="end" on.click={on.close()}>"Cancel"</button>
    <button class="primary" disabled={@outcome is :refused(_)} on.click={confirm()}>
      "Confirm the import"
    </button>
  </footer>
}

view Columns(sheet: Sheet, meanings: [Meaning], on.choose: (Int, Meaning)) {
  live offered = [Meaning.ignored] + every_meaning(desk.wedding)
  live used = sheet.used_columns()
  live ignored = @used.filter(at => meanings.get(at) == :ignored).map(at => sheet.label(at))
  live absent =
    desk.wedding.events.filter(each => not meanings.has(:event(each.id))).map(each => each.id)

  <h3>"Columns"</h3>
  <div class="meanings">
    for at in @used {
      <label>
        <span translate="no">{sheet.label(at)}</span>
        <select
          aria-label="Meaning of {sheet.label(at)}"
          value={@offered.find(meanings.get(at) else :ignored) else 0}
          on.change={on.choose((at, @offered[value]))}
        >
          for i, meaning in @offered key i {
            <option value={i}>{meaning.heading(desk.wedding)}</option>
          }
        </select>
      </label>
    }
  </div>
  if not @ignored.is_empty() { <p class="note">"Ignored: {@ignored.join(", ")}."</p> }
  if not @absent.is_empty() {
    <p class="note">
      "No column for: {desk.titles_of(@absent)}. Those invitations stay as they are, and a new household takes its group's."
    </p>
  }
}

data ProblemRow { number: Int, row: Int, text: Text }
pub ProblemRow is fields.Fields

view Problems(problems: [Problem]) {
  live rows = List.filled_by(problems.size, i => ProblemRow {
    number: i,
    row: problems[i].row,
    text: problems[i].text,
  })

  live columns = [column("row", "Row"), column("text", "Problem", cell_class: "wrap")]
  live table = data_table.table(@rows, each => "{each.number}", @columns)

  <p class="alert danger" role="alert">
    "This list has {problems.size.with_noun("problem", "problems")}, so none of it can be imported yet."
  </p>
  <data_table.Table class="problems" table={@table} label="Problems" cards={false}>
    view cell(problem, field) {
      if field == "row" { "{problem.row}" } else { "{problem.text}" }
    }
  </data_table.Table>
  if @table.page_count > 1 {
    <data_table.Footer table={@table} label="Pages of problems"/>
  }
}

view Changes(after: Order) {
  live changes = changes_between(desk.current, after)
  live new_groups =
    after.groups.filter(group => not desk.current.groups.any(each => each.id == group.id))
  live columns = [
    column("kind", "Change"),
    column("name", "Household", cell_class: "wrap"),
    column("group", "Group", cell_class: "wrap"),
    column("details", "Details", sortable: false, cell_class: "wrap"),
  ]
  live table = data_table.table(@changes, change => change.id, @columns)

  <h3 role="status">{summary_of(@changes)}</h3>
  if not @new_groups.is_empty() {
    <p class="note">"New groups: {@new_groups.map(group => group.name).join(", ")}."</p>
  }
  <data_table.Table
    class="people"
    table={@table}
    label="Changes"
    empty="This list changes nothing."
  >
    view cell(change, field) {
      if field == "kind" {
        <span class.danger={change.kind == :removed}>{change.kind.label}</span>
      } else {
        <span class="as-typed" translate="no">{@table.cell_text(change, field)}</span>
      }
    }
  </data_table.Table>
  if @table.page_count > 1 {
    <data_table.Footer table={@table} label="Pages of changes"/>
  }
}

view Quantities(after: Order) {
  live rows = quantities_between(desk.current, after)
  live columns = [
    column("card", "Card", cell_class: "wrap"),
    column("before", "Before"),
    column("after", "After"),
  ]
  live table = data_table.table(@rows, each => each.card, @columns, is_paged: false)

  <h3>"To print"</h3>
  <data_table.Table
    class="quantities"
    table={@table}
    label="To print"
    empty="There's nothing to print."
    cards={false}
  />
}
