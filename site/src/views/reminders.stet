// What several screens have to remind the family of.
import icons { Icon }
import ../desk
import ../order/cautions { cautions_about }

pub view Cautions() {
  <div class="cautions">
    for i, caution in cautions_about(desk.current.groups, desk.wedding) key i {
      <p class="remark warning"><Icon name={icons.info}/>{caution}</p>
    }
  </div>
}

pub view ApprovalReminder() {
  if not desk.unapproved.is_empty() {
    <p class="alert warning">
      <span>
        "Not ready for the press, with "
        <a href="?step=proofs">
          "{desk.unapproved.size.with_noun("card", "cards")} still to approve"
        </a>
        "."
      </span>
    </p>
  }
}
