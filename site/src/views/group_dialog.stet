// The form for a new guest group or an existing one. Nothing changes until it's saved.
import ../desk
import ../language { Language, is_written }
import ../order/group_edits { Edits, households_listed, list_of, unclear_removal, with_edits }
import ../order/guests { Count, Group }
import ../order/household { Answer, Household, missing_from }
import ./draft_dialog { DraftDialog }
import ./invitation_box { InvitationBox }

pub view GroupDialog(group: Group, on.close) {
  var name = group.name
  var language: Language? = none
  var answers = List<Answer>()
  var names = list_of(group.households)
  var unnamed: Count? = group.unnamed
  var new_id = desk.new_id()
  live listed = households_listed(@names, group, @new_id)
  live unclear = unclear_removal(group.households, @listed)
  live edits = Edits {
    name: @name,
    language: @language,
    answers: @answers,
    households: @listed,
    unnamed: @unnamed else 0,
  }

  live draft = with_edits(group, group, @edits)
  live is_new = not desk.current.groups.any(each => each.id == group.id)

  // A choice that's been taken back mustn't undo another tab's.
  fn choose_language(chosen: Language?) {
    @language = chosen
    if chosen == group.language and not group.has_own_languages() { @language = none }
  }

  fn answer(given: Answer) {
    var answered = copy group
    answered.set_invited(given.event_id, given.is_invited)
    @answers.retain(other => other.event_id != given.event_id)
    if answered != group { @answers.push(given) }
  }

  fn save() {
    (opened, made) = (copy group, copy @edits)
    desk.change(it => {
      newest = it.groups.first_where(each => each.id == opened.id) else opened
      it.put_group(with_edits(newest, opened, made))
    })

    on.close()
  }

  fn remove() {
    id = group.id
    desk.change(it => it.remove_group(id))
    on.close()
  }

  <DraftDialog label="Guest group" noun="group" is_edited={@draft != group} on.close={on.close()}>
    <form on.submit={save()}>
      <h2>
        if @is_new { "New group" } else { "Edit group" }
      </h2>
      <label>"Group name" <input required autofocus value={edit @name}/></label>
      <LanguagePicker group={group} chosen={@language} on.choose={choose_language(value)}/>
      <EventPicker group={@draft} on.answer={answer(value)}/>
      <label>
        "Households, one to a line"
        <textarea
          class="names"
          spellcheck="false"
          autocorrect="off"
          autocapitalize="off"
          placeholder="Type each as it goes on the envelope, or paste a column from a spreadsheet."
          value={edit @names}
        ></textarea>
      </label>
      <Removals removed={missing_from(group.households, @listed)} unclear={@unclear}/>
      <label>
        "More households, to address by hand" <input inputmode="numeric" value={edit @unnamed}/>
      </label>
      <p class="muted" role="status">
        "That makes {@draft.size().with_noun("envelope", "envelopes")}."
      </p>
      <footer>
        if not @is_new {
          <button type="button" class="ghost danger" on.click={remove()}>"Remove group"</button>
        }
        <button type="button" on.click={on.close()}>"Cancel"</button>
        <button class="primary" disabled={not is_written(@name) or @unclear is not none}>
          "Save group"
        </button>
      </footer>
    </form>
  </DraftDialog>
}

// A line that's been changed is another household, so the form says who would go.
view Removals(removed: [Household], unclear: Text?) {
  if unclear is some(name) {
    <p class="alert danger">
      "Several households are called {name}, and this list can't tell them apart. Put the line back, and remove or correct the one that you mean under Households."
    </p>
  } else if removed.first() is some(first) {
    others = if removed.size > 1 {
      " and {(removed.size - 1).with_noun("other", "others")}"
    } else {
      ""
    }
    <p class="alert warning">
      "Saving removes {first.name}{others}. To correct a name and keep everything else, edit it under Households instead."
    </p>
  }
}

view LanguagePicker(group: Group, chosen: Language?, on.choose: Language?) {
  live shown = if chosen is none and group.has_own_languages() {
    "own"
  } else {
    (chosen else group.language).name
  }

  <label>
    "Their cards are in"
    <select value={@shown} on.change={on.choose(Language.from_name(value))}>
      if group.has_own_languages() {
        <option value="own">"{group.language.label}, unless a household has its own"</option>
      }
      for each in Language.all { <option value={each.name}>{each.label}</option> }
    </select>
  </label>
}

view EventPicker(group: Group, on.answer: Answer) {
  <fieldset class="choices">
    <legend>"Invited to"</legend>
    for ceremony in desk.wedding.events {
      title = desk.title_of(ceremony)
      <InvitationBox
        group={group}
        event_id={ceremony.id}
        label={title}
        caption={title}
        on.press={on.answer(Answer { event_id: ceremony.id, is_invited: value })}
      />
    }
    if desk.wedding.events.is_empty() { <span class="muted">"There are no events yet."</span> }
  </fieldset>
}
