// The form for one named household. Nothing changes until it's saved.
import widgets/toasts
import ../desk
import ../language { Language, is_written }
import ../order/household { Household }
import ../order/ids { Id, set_member }
import ./draft_dialog { DraftDialog }

pub view HouseholdDialog(group_id: Id, household: Household, on.close) {
  var draft = household

  fn save() {
    (opened, edited) = (copy household, copy @draft)
    desk.change_group(group_id, it => it.save_household(opened, edited))
    if not desk.current.groups.any(
      group => group.id == group_id and group.households.any(each => each.id == opened.id)
    ) {
      toasts.show(
        "{opened.name} has been removed in another tab, so nothing was saved.",
        kind: :warning,
      )
    }

    on.close()
  }

  fn remove() {
    id = household.id
    desk.change_group(group_id, it => it.remove_household(id))
    on.close()
  }

  <DraftDialog
    label="Household"
    noun="household"
    is_edited={@draft != household}
    on.close={on.close()}
  >
    <form on.submit={save()}>
      <h2>"Edit household"</h2>
      <label>
        "Name on the envelope"
        // An imported name may have several lines, which an input would run together.
        if household.name.has('\n') {
          <textarea
            autofocus
            spellcheck="false"
            autocorrect="off"
            autocapitalize="off"
            value={edit @draft.name}
          ></textarea>
        } else {
          <input
            autofocus
            spellcheck="false"
            autocorrect="off"
            autocapitalize="off"
            value={edit @draft.name}
          />
        }
      </label>
      <label>
        "Postal address"
        <textarea
          spellcheck="false"
          autocorrect="off"
          placeholder="Optional"
          value={edit @draft.address}
        ></textarea>
      </label>
      <label>
        "Their cards are in"
        <select value={edit @draft.language}>
          for each in Language.all { <option value={each.name}>{each.label}</option> }
        </select>
      </label>
      <fieldset class="choices">
        <legend>"Invited to"</legend>
        for ceremony in desk.wedding.events {
          <label>
            <input
              type="checkbox"
              checked={@draft.event_ids.has(ceremony.id)}
              on.change={set_member(edit @draft.event_ids, ceremony.id, checked)}
            />
            {desk.title_of(ceremony)}
          </label>
        }
        if desk.wedding.events.is_empty() { <span class="muted">"There are no events yet."</span> }
      </fieldset>
      <footer>
        <button type="button" class="ghost danger" on.click={remove()}>"Remove household"</button>
        <button type="button" on.click={on.close()}>"Cancel"</button>
        <button class="primary" disabled={not is_written(@draft.name)}>"Save household"</button>
      </footer>
    </form>
  </DraftDialog>
}
