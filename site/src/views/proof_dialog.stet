// One proof at full size, where it's approved.
import icons { Icon }
import locale
import extra/diff_view
import extra/prose_diff
import widgets/dialog
import widgets/toasts
import ../dates/calendar
import ../desk
import ../language { is_written }
import ../order/cards { Card, Face, face_of }
import ../order/order { Approval }
import ../order/review
import ./face { CardFace }
import ./preview { StatusBadge }
import ./twin_field { Remarks }

// The name is remembered from one proof to the next.
var approver = ""

pub view ProofDialog(card: Card, on.turn: Card, on.close) {
  live face = face_of(desk.wedding, card)
  live place = desk.runs.find_where(run => run.card == card) else 0

  <dialog.Dialog class="proof-dialog" aria-label="Proof" on.close={on.close()}>
    <div class="proof-layout" tabindex="-1" autofocus>
      <CardFace face={@face} language={card.language}/>
      <div class="stack">
        <hgroup>
          <h2>{card.title(desk.wedding)}</h2>
          <p>"Proof {@place + 1} of {desk.runs.size}, on {@face.paper.label} stock"</p>
        </hgroup>
        <div class="row">
          <StatusBadge card={card}/>
          match card.piece {
            :main => <a href="?step=wording">"Edit this card"</a>
            :insert(id) => <a href="?open={id}">"Edit this card"</a>
          }
        </div>
        <Remarks remarks={review.remarks_about(desk.wedding, card)}/>
        if desk.current.last_approval(card) is some(approval) {
          <History approval={approval} face={@face}/>
        }
        <SignOff card={card} face={@face}/>
        <div class="row proof-turns">
          <button class="ghost" on.click={on.close()}>"Close"</button>
          if desk.runs.get(@place + 1) is some(next) {
            <button class="end" on.click={on.turn(next.card)}>
              "Next proof"<Icon name={icons.arrow_right}/>
            </button>
          }
        </div>
      </div>
    </div>
  </dialog.Dialog>
}

view History(approval: Approval, face: Face) {
  <p class="history">
    "{approval.approver} approved this on {calendar.write_date(approval.day, :english)}."
    if approval.withdrawal is some(withdrawal) {
      " That was withdrawn because {review.explain(withdrawal, desk.wedding)}."
    }
  </p>
  if approval.face.lines != face.lines {
    <diff_view.Prose
      class="changes"
      before={paragraphs_of(approval.face)}
      after={paragraphs_of(face)}
    />
  } else if approval.withdrawal is not none {
    <p class="muted">"The words on this card are the same. Check that they still hold."</p>
  }
}

fn paragraphs_of(face: Face) -> List<prose_diff.Paragraph> {
  prose_diff.from_text(face.lines.map(line => line.text).join("\n"))
}

view SignOff(card: Card, face: Face) {
  live status = review.status_of(desk.current, card)

  <form on.submit={approve(card, face)}>
    <label>
      "Your name" <input spellcheck="false" autocorrect="off" value={edit @approver}/>
    </label>
    <div class="row">
      <button
        class="primary"
        disabled={@status is :approved | :needs_fixing or not is_written(@approver)}
      >
        <Icon name={icons.stamp}/>"Approve this card"
      </button>
      if @status == :approved {
        <button type="button" class="ghost" on.click={take_back(card)}>"Take it back"</button>
      }
    </div>
  </form>
}

fn approve(card: Card, seen: Face) {
  name = copy @approver
  today = locale.local_date(Clock.now()) else panic("the clock is within the calendar")
  desk.change(it => _ = it.approve(card, seen, name, today))
  if not desk.current.is_approved(card) {
    toasts.show(
      "This card has just been changed in another tab. Please read it again.",
      kind: :warning,
    )
  }
}

fn take_back(card: Card) { desk.change(it => it.take_back_approval(card)) }
