// The ceremonies, each of which has its own insert.
import icons { Icon }
import extra/sortable { Sortable }
import widgets/dialog
import widgets/menus
import ../desk
import ../order/cards
import ../order/ceremonies { Ceremony }
import ../order/ids { Id }
import ../order/wedding { Event }
import ./event_form { EventForm }
import ./preview { Preview }

pub view EventsScreen(edit chosen: Id) {
  live open = desk.wedding.event(@chosen) else desk.wedding.events.first()

  fn add(added: Event) {
    desk.revise(it => it.events.push(added))
    @chosen = added.id
  }

  <header>
    <hgroup>
      <h1>"Events"</h1>
      <p>
        "Each has its own insert. Write it your way, and the two versions are checked as you type."
      </p>
    </hgroup>
    <menus.Menu class="primary">
      view label() { <Icon name={icons.plus}/> "Add an event" }
      for usual in Ceremony.all {
        <menus.MenuItem on.click={add(usual.as_event(desk.new_id()))}>
          {usual.english}
        </menus.MenuItem>
      }
      <menus.MenuItem on.click={add(Event { id: desk.new_id() })}>"Something else"</menus.MenuItem>
    </menus.Menu>
  </header>
  if @open is some(ceremony) {
    <Sortable
      class="event-list"
      items={desk.wedding.events}
      id={each => each.id}
      name={each => desk.title_of(each)}
      label="Events, in the order that they're stacked"
      flow={:across}
      on.move={
        @chosen = ceremony.id
        desk.revise(it => value.apply(edit it.events, each => each.id))
      }
    >
      view row(each) {
        <EventButton ceremony={each} is_open={each.id == ceremony.id} on.open={@chosen = each.id}/>
      }
    </Sortable>
    <div class="workbench">
      <div class="fields">
        <EventForm key={ceremony.id} ceremony={ceremony}/>
        <div>
          <button class="ghost danger" on.click={remove(ceremony)}>
            <Icon name={icons.trash_2}/>"Remove {desk.title_of(ceremony)}"
          </button>
        </div>
      </div>
      <Preview piece={:insert(ceremony.id)}/>
    </div>
  } else {
    <p class="empty">"There are no events yet. Add the first, and its card will appear here."</p>
  }
}

action remove(ceremony: Event) {
  skip if running

  detail = "Its insert comes out of every envelope."
  if await dialog.confirm(
    "Remove {desk.title_of(ceremony)}?",
    detail: detail,
    accept: "Remove",
    is_destructive: true,
  ) {
    desk.change(it => it.remove_event(ceremony.id))
  }
}

view EventButton(ceremony: Event, is_open: Bool, on.open) {
  <button class="plain event-button" aria-current={is_open} on.click={on.open()}>
    <span class="swatch paper-{ceremony.paper.name}"></span>
    "{desk.title_of(ceremony)} "
    if cards.has_mistake(desk.wedding, :insert(ceremony.id)) {
      <span class="badge danger">"Check"</span>
    }
  </button>
}
