// The form for a new guest group or an existing one. Nothing changes until it's saved.
import router
import widgets/dialog
import ../desk
import ../language { Language, is_written }
import ../order/guests { Count, Group, households_in }
import ../order/wedding { Id, set_member }

pub view GroupDialog(group: Group, on.close) {
  var name = group.name
  var language = group.language
  var event_ids = group.event_ids
  var names = group.households.join("\n")
  var unnamed: Count? = group.unnamed
  live draft = Group {
    id: group.id,
    name: @name,
    language: @language,
    event_ids: @event_ids,
    households: households_in(@names),
    unnamed: @unnamed else 0,
  }

  live is_new = not desk.current.groups.any(each => each.id == group.id)

  live is_edited = @draft != group

  task guard_draft {
    run while @is_edited

    await router.ask_before_leaving("Leave without saving this group?")
  }

  action dismiss() {
    skip if running

    if @is_edited {
      is_sure = await dialog.confirm(
        "Discard your changes?",
        accept: "Discard",
        decline: "Keep editing",
        is_destructive: true,
      )
      if not is_sure { return }
    }

    await on.close()
  }

  fn save() {
    (opened, edited) = (copy group, copy @draft)
    desk.change(it => {
      newest = it.groups.first_where(each => each.id == opened.id) else opened
      it.put_group(newest.with_edits(opened, edited))
    })

    on.close()
  }

  fn remove() {
    id = group.id
    desk.change(it => it.groups.retain(each => each.id != id))
    on.close()
  }

  // A stray key, or a click outside, mustn't throw away a long list of names.
  <dialog.AlertDialog aria-label="Guest group" on.close={dismiss()}>
    <form on.submit={save()}>
      <h2>
        if @is_new { "New group" } else { "Edit group" }
      </h2>
      <label>"Group name" <input required autofocus value={edit @name}/></label>
      <label>
        "Their cards are in"
        <select value={edit @language}>
          for each in Language.all { <option value={each.name}>{each.label}</option> }
        </select>
      </label>
      <EventPicker chosen={edit @event_ids}/>
      <label>
        "Households, one to a line"
        <textarea
          class="names"
          spellcheck="false"
          autocorrect="off"
          autocapitalize="off"
          placeholder="Type each as it goes on the envelope, or paste a column from a spreadsheet."
          value={edit @names}
        ></textarea>
      </label>
      <label>
        "More households, to address by hand" <input inputmode="numeric" value={edit @unnamed}/>
      </label>
      <p class="muted" role="status">
        "That makes {@draft.size().with_noun("envelope", "envelopes")}."
      </p>
      <footer>
        if not @is_new {
          <button type="button" class="ghost danger" on.click={remove()}>"Remove group"</button>
        }
        <button type="button" on.click={on.close()}>"Cancel"</button>
        <button class="primary" disabled={not is_written(@name)}>"Save group"</button>
      </footer>
    </form>
  </dialog.AlertDialog>
}

view EventPicker(edit chosen: List<Id>) {
  <fieldset class="choices">
    <legend>"Invited to"</legend>
    for ceremony in desk.wedding.events {
      <label>
        <input
          type="checkbox"
          checked={@chosen.has(ceremony.id)}
          on.change={set_member(edit @chosen, ceremony.id, checked)}
        />
        {desk.title_of(ceremony)}
      </label>
    }
    if desk.wedding.events.is_empty() { <span class="muted">"There are no events yet."</span> }
  </fieldset>
}
