// The ceremonies, each of which has its own insert.
import ../desk
import ../order/wedding { Event, Id }
import ./event_form { EventForm }
import ./preview { Preview }

pub view EventsScreen(edit chosen: Id) {
  live open = desk.wedding.event(@chosen) else desk.wedding.events.first()

  <header>
    <hgroup>
      <h1>"Events"</h1>
      <p>
        "Each has its own insert. Write it your way, and the two versions are checked as you type."
      </p>
    </hgroup>
  </header>
  if @open is some(ceremony) {
    <div class="row">
      for each in desk.wedding.events {
        <EventButton ceremony={each} is_open={each.id == ceremony.id} on.open={@chosen = each.id}/>
      }
    </div>
    <div class="workbench">
      <div class="fields"><EventForm key={ceremony.id} ceremony={ceremony}/></div>
      <Preview piece={:insert(ceremony.id)}/>
    </div>
  }
}

view EventButton(ceremony: Event, is_open: Bool, on.open) {
  <button class="plain event-button" aria-current={is_open} on.click={on.open()}>
    <span class="swatch paper-{ceremony.paper.name}"></span>
    {ceremony.title()}
  </button>
}
