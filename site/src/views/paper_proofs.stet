// The proofs as they come out of a printer, one to a sheet.
import ../dates/calendar
import ../desk
import ../order/cards { face_of }
import ../order/review { remarks_about }
import ./face { CardFace }
import ./twin_field { Remarks }

pub view PaperProofs() {
  for run in desk.runs {
    <div class="paper-proof">
      <h2>"{run.card.title(desk.wedding)}: {run.quantity.with_commas()} to print"</h2>
      <CardFace face={face_of(desk.wedding, run.card)} language={run.card.language}/>
      <Remarks remarks={remarks_about(desk.wedding, run.card)}/>
      if desk.current.is_approved(run.card)
          and desk.current.last_approval(run.card) is some(approval) {
        <p class="verdict">
          "Approved by {approval.approver} on {calendar.write_date(approval.day, :english)}."
        </p>
      } else {
        <p class="verdict">"This is a proof, and isn't approved for printing."</p>
      }
    </div>
  }
}
