// The named households, to search and to edit one at a time.
import fields
import icons { Icon }
import extra/data_table { column }
import ../desk
import ../order/household { Household, addressed }
import ../order/ids { Id }
import ./household_dialog { HouseholdDialog }

data HouseholdRow {
  group_id: Id,
  id: Id,
  name: Text,
  address: Text,
  group: Text,
  language: Text,
  events: Text,
}

pub HouseholdRow is fields.Fields

pub view HouseholdTable() {
  var editing: (Id, Household)? = none
  live rows = desk.current.groups.flat_map(group => group.households.map(household => HouseholdRow {
    group_id: group.id,
    id: household.id,
    name: household.name,
    address: household.address,
    group: group.name,
    language: household.language.label,
    events: desk.titles_of(household.event_ids),
  }))

  live columns = [
    column("name", "Household", cell_class: "wrap"),
    column("address", "Address", cell_class: "wrap"),
    column("group", "Group", cell_class: "wrap"),
    column("language", "Language", searchable: false),
    column("events", "Invited to", cell_class: "wrap", searchable: false),
    data_table.actions_column("Edit"),
  ]
  live table = data_table.table(@rows, row => "{row.group_id}/{row.id}", @columns)

  fn open(row: HouseholdRow) {
    group = desk.current.groups.first_where(each => each.id == row.group_id) else return
    household = group.households.first_where(each => each.id == row.id) else return
    @editing = (group.id, household)
  }

  <section class="households stack">
    <header class="row">
      <h2>"Households"</h2>
      <data_table.Search table={@table} label="Find a household"/>
    </header>
    <data_table.Table
      table={@table}
      label="Named households"
      empty="No household has a name yet. Add some in a group's form, or import a list."
    >
      view cell(row, field) {
        match field {
          "actions" => <button
            class="ghost icon"
            aria-label="Edit {addressed(row.name, row.address)}"
            on.click={open(row)}
          >
            <Icon name={icons.pencil}/>
          </button>
          "name" | "address" => <span class="as-typed" translate="no">
            {@table.cell_text(row, field)}
          </span>
          else => "{@table.cell_text(row, field)}"
        }
      }
    </data_table.Table>
    <data_table.Footer table={@table}/>
  </section>
  if @editing is some((group_id, household)) {
    <HouseholdDialog
      key={household.id}
      group_id={group_id}
      household={household}
      on.close={@editing = none}
    />
  }
}
