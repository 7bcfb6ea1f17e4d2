// The form for a new guest group or an existing one. Nothing changes until it's saved.
import router
import widgets/dialog
import ../desk
import ../language { Language, is_written }
import ../order/group_edits { households_listed, list_of, unclear_removal, with_edits }
import ../order/guests { Count, Group }
import ../order/household { Household, missing_from }
import ../order/wedding { Id, set_member }

pub view GroupDialog(group: Group, on.close) {
  var name = group.name
  var language = group.language
  var event_ids = group.event_ids
  var names = list_of(group.households)
  var unnamed: Count? = group.unnamed
  var new_id = desk.new_id()
  live listed = households_listed(@names, group, @new_id)
  live unclear = unclear_removal(group.households, @listed)
  live draft = Group {
    id: group.id,
    name: @name,
    language: @language,
    event_ids: @event_ids,
    households: @listed,
    unnamed: @unnamed else 0,
  }

  live is_new = not desk.current.groups.any(each => each.id == group.id)

  live is_edited = @draft != group

  task guard_draft {
    run while @is_edited

    await router.ask_before_leaving("Leave without saving this group?")
  }

  action dismiss() {
    skip if running

    if @is_edited {
      is_sure = await dialog.confirm(
        "Discard your changes?",
        accept: "Discard",
        decline: "Keep editing",
        is_destructive: true,
      )
      if not is_sure { return }
    }

    await on.close()
  }

  fn save() {
    (opened, edited) = (copy group, copy @draft)
    desk.change(it => {
      newest = it.groups.first_where(each => each.id == opened.id) else opened
      it.put_group(with_edits(newest, opened, edited))
    })

    on.close()
  }

  fn remove() {
    id = group.id
    desk.change(it => it.groups.retain(each => each.id != id))
    on.close()
  }

  // A stray key, or a click outside, mustn't throw away a long list of names.
  <dialog.AlertDialog aria-label="Guest group" on.close={dismiss()}>
    <form on.submit={save()}>
      <h2>
        if @is_new { "New group" } else { "Edit group" }
      </h2>
      <label>"Group name" <input required autofocus value={edit @name}/></label>
      <label>
        "Their cards are in"
        <select value={edit @language}>
          for each in Language.all { <option value={each.name}>{each.label}</option> }
        </select>
      </label>
      <EventPicker chosen={edit @event_ids}/>
      <label>
        "Households, one to a line"
        <textarea
          class="names"
          spellcheck="false"
          autocorrect="off"
          autocapitalize="off"
          placeholder="Type each as it goes on the envelope, or paste a column from a spreadsheet."
          value={edit @names}
        ></textarea>
      </label>
      <Removals removed={missing_from(group.households, @listed)} unclear={@unclear}/>
      <label>
        "More households, to address by hand" <input inputmode="numeric" value={edit @unnamed}/>
      </label>
      <p class="muted" role="status">
        "That makes {@draft.size().with_noun("envelope", "envelopes")}."
      </p>
      <footer>
        if not @is_new {
          <button type="button" class="ghost danger" on.click={remove()}>"Remove group"</button>
        }
        <button type="button" on.click={on.close()}>"Cancel"</button>
        <button class="primary" disabled={not is_written(@name) or @unclear is not none}>
          "Save group"
        </button>
      </footer>
    </form>
  </dialog.AlertDialog>
}

// A line that's been changed is another household, so the form says who would go.
view Removals(removed: [Household], unclear: Text?) {
  if unclear is some(name) {
    <p class="alert danger">
      "Several households are called {name}, and this list can't tell them apart. Put the line back, and remove or correct the one that you mean under Households."
    </p>
  } else if removed.first() is some(first) {
    others = if removed.size > 1 {
      " and {(removed.size - 1).with_noun("other", "others")}"
    } else {
      ""
    }
    <p class="alert warning">
      "Saving removes {first.name}{others}. To correct a name and keep everything else, edit it under Households instead."
    </p>
  }
}

view EventPicker(edit chosen: List<Id>) {
  <fieldset class="choices">
    <legend>"Invited to"</legend>
    for ceremony in desk.wedding.events {
      <label>
        <input
          type="checkbox"
          checked={@chosen.has(ceremony.id)}
          on.change={set_member(edit @chosen, ceremony.id, checked)}
        />
        {desk.title_of(ceremony)}
      </label>
    }
    if desk.wedding.events.is_empty() { <span class="muted">"There are no events yet."</span> }
  </fieldset>
}
