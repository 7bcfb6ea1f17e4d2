// The form for one event.
import ../desk
import ../language { Versions }
import ../order/ids { set_member }
import ../order/order { Renaming }
import ../order/wedding { Event, Paper }
import ./calendar_button { CalendarButton }
import ./hosts { HostPicker }
import ./twin_field { Entry, TwinField }

pub view EventForm(ceremony: Event) {
  var renaming: Renaming? = none

  fn type_name(entry: Entry) {
    so_far = copy (@renaming else desk.current.begin_renaming(ceremony.id) else return)
    desk.change(it => it.type_name(so_far, entry.text), typed_in: entry.typed_in)
    @renaming = so_far.after_typing(entry.text)
  }

  fn write(entry: Entry, put: pure fn(edit Event, Versions)) {
    desk.revise_event(ceremony.id, it => put(edit it, entry.text), typed_in: entry.typed_in)
  }

  <TwinField
    label="Name"
    role={:title}
    text={ceremony.name}
    piece={:insert(ceremony.id)}
    on.entry={type_name(value)}
    on.leave={@renaming = none}
  />
  <TwinField
    label="Date"
    role={:date}
    text={ceremony.date}
    piece={:insert(ceremony.id)}
    on.entry={write(value, (it, text) => it.date = text)}
  />
  <TwinField
    label="Time"
    role={:time}
    text={ceremony.time}
    piece={:insert(ceremony.id)}
    on.entry={write(value, (it, text) => it.time = text)}
  />
  <div><CalendarButton ceremony={ceremony}/></div>
  <TwinField
    label="Venue"
    role={:venue}
    text={ceremony.venue}
    piece={:insert(ceremony.id)}
    on.entry={write(value, (it, text) => it.venue = text)}
  />
  <TwinField
    label="Wording"
    hint="Optional"
    role={:note}
    text={ceremony.note}
    piece={:insert(ceremony.id)}
    on.entry={write(value, (it, text) => it.note = text)}
  />
  <HostPicker
    chosen={ceremony.host_ids}
    on.choose={desk.revise_event(
      ceremony.id,
      it => set_member(edit it.host_ids, value.id, value.is_chosen),
    )}
  />
  <PaperPicker ceremony={ceremony}/>
  <label>
    <input
      type="checkbox"
      role="switch"
      checked={ceremony.is_on_main_card}
      on.change={desk.revise_event(ceremony.id, it => it.is_on_main_card = checked)}
    />
    "Also print this event on the main card, which everyone gets"
  </label>
}

view PaperPicker(ceremony: Event) {
  <fieldset class="choices">
    <legend>"Card stock"</legend>
    for paper in Paper.all {
      <label>
        <input
          type="radio"
          name="paper"
          class="stock paper-{paper.name}"
          checked={ceremony.paper == paper}
          on.change={desk.revise_event(ceremony.id, it => it.paper = paper)}
        />
        {paper.label}
      </label>
    }
  </fieldset>
}
