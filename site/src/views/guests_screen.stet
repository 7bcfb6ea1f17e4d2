// The guest groups, and a tick for each event that each is invited to.
import browser
import fields
import icons { Icon }
import extra/data_table { Column, column }
import ../desk
import ../language { Language }
import ../lists/download { guest_list_csv }
import ../order/guests { Group }
import ../order/ids { Id }
import ../order/wedding { Event }
import ./group_dialog { GroupDialog }
import ./household_table { HouseholdTable }
import ./import_dialog { ImportDialog }
import ./invitation_box { InvitationBox }
import ./reminders { Cautions }

data GroupRow { id: Id, name: Text, language: Text, size: Int }
pub GroupRow is fields.Fields

pub view GuestsScreen() {
  var editing: Group? = none
  var is_importing = false

  <header>
    <hgroup>
      <h1>"Guests"</h1>
      <p>"Every household gets an envelope. It follows its group, unless you edit it."</p>
    </hgroup>
    <div class="row">
      <button on.click={@is_importing = true}><Icon name={icons.upload}/>"Import a list"</button>
      <button on.click={download_guest_list()}>
        <Icon name={icons.download}/>"Download the guest list"
      </button>
      <button class="primary" on.click={@editing = Group { id: desk.new_id() }}>
        <Icon name={icons.plus}/>"Add a group"
      </button>
    </div>
  </header>
  <dl class="stats">
    <div>
      <dt>"Households"</dt><dd>{guests.count_households(desk.current.groups).with_commas()}</dd>
    </div>
    for ceremony in desk.wedding.events {
      <div>
        <dt class="with-swatch">
          <span class="swatch paper-{ceremony.paper.name}"></span>{desk.title_of(ceremony)}
        </dt>
        <dd>{guests.count_invited(desk.current.groups, ceremony.id).with_commas()}</dd>
      </div>
    }
  </dl>
  <GroupTable on.open={@editing = value}/>
  <Cautions/>
  <HouseholdTable/>
  if @is_importing { <ImportDialog on.close={@is_importing = false}/> }
  if @editing is some(group) {
    <GroupDialog key={group.id} group={group} on.close={@editing = none}/>
  }
}

fn download_guest_list() {
  Files.download(File([guest_list_csv(desk.current.groups, desk.wedding)], "guest-list.csv"))
}

view GroupTable(on.open: Group) {
  live rows = desk.current.groups.map(group => GroupRow {
    id: group.id,
    name: group.name,
    language: languages_of(group),
    size: group.size(),
  })

  live columns = columns_for(desk.wedding.events)
  live table = data_table.table(@rows, row => row.id, @columns, is_paged: false)

  <data_table.Table
    table={@table}
    class="groups"
    label="Guest groups"
    empty="There are no guests yet. Add a group, such as close family or neighbours."
  >
    view cell(row, field) {
      group = desk.current.groups.first_where(each => each.id == row.id) else return
      if field == "actions" {
        <button class="ghost icon" aria-label="Edit {group.name}" on.click={on.open(group)}>
          <Icon name={icons.pencil}/>
        </button>
      } else if field.strip_prefix("event-") is some(id) {
        ceremony = desk.wedding.event(id) else return
        <Invitation group={group} ceremony={ceremony}/>
      } else {
        "{@table.cell_text(row, field)}"
      }
    }
  </data_table.Table>
}

fn languages_of(group: Group) -> Text {
  counts = Language.all
    .map(language => (language, group.count(household => household.language == language)))
    .filter(((_, count)) => count > 0)
  if counts.size < 2 { return (counts.first()?.0 else group.language).label }
  counts.map(((language, count)) => "{count.with_commas()} {language.label}").join(", ")
}

fn columns_for(events: [Event]) -> List<Column> {
  var columns: List<Column> = [
    column("name", "Group", cell_class: "wrap"),
    column("language", "Language"),
    column("size", "Households"),
  ]
  columns += events.map(each => column("event-{each.id}", desk.title_of(each), has_data: false))
  columns + [data_table.actions_column("Edit")]
}

view Invitation(group: Group, ceremony: Event) {
  <InvitationBox
    group={group}
    event_id={ceremony.id}
    label="Invite {group.name} to {desk.title_of(ceremony)}"
    on.press={desk.change_group(group.id, it => it.set_invited(ceremony.id, value))}
  />
}
