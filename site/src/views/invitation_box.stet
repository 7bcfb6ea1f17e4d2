// A group's box for an event. Where its households differ, it says how many are invited.
import ../order/guests { Group }
import ../order/ids { Id }

pub view InvitationBox(group: Group, event_id: Id, label: Str, caption: Str = "", on.press: Bool) {
  live answer = group.shared_answer(event_id)

  <label class="invitation">
    <input
      type="checkbox"
      aria-label={label}
      checked={@answer == true}
      indeterminate={@answer is none}
      on.change={on.press(checked)}
    />
    <span>
      {caption}
      if @answer is none {
        " "
        <small>
          "{group.count_invited(event_id).with_commas()} of {group.size().with_commas()}"
        </small>
      }
    </span>
  </label>
}
