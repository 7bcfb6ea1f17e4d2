// Writes an event's date and time in both languages, for someone who would rather pick than type.
import icons { Icon }
import time { Date, TimeOfDay }
import widgets/dialog
import ../dates/advice
import ../desk
import ../order/wedding { Event }

pub view CalendarButton(ceremony: Event) {
  var is_open = false

  <button class="small" on.click={@is_open = true}>
    <Icon name={icons.calendar}/>"Pick the date and time"
  </button>
  if @is_open {
    <CalendarDialog ceremony={ceremony} on.close={@is_open = false}/>
  }
}

view CalendarDialog(ceremony: Event, on.close) {
  var day: Date? = none
  var start: TimeOfDay? = none

  fn write() {
    (some(date), some(clock)) = (@day, @start) else return
    desk.revise_event(ceremony.id, it => {
      it.date = advice.date_line(date, it.date)
      it.time = advice.time_line(clock.hour * 60 + clock.minute, it.time)
    })

    on.close()
  }

  <dialog.Dialog aria-label="Date and time" on.close={on.close()}>
    <form on.submit={write()}>
      <h2>"When is {desk.title_of(ceremony)}?"</h2>
      <label>"Day" <input type="date" required min="2000-01-01" value={edit @day}/></label>
      <label>"Starts at" <input type="time" required value={edit @start}/></label>
      <footer>
        <button type="button" on.click={on.close()}>"Cancel"</button>
        <button class="primary">"Write it in both languages"</button>
      </footer>
    </form>
  </dialog.Dialog>
}
