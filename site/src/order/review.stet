// What someone who is reading a proof needs to be told about it.
import ../dates/advice { Remark }
import ./cards { Card, passages, title_of }
import ./clashes { clash_in }
import ./order { Order, Withdrawal }
import ./wedding { Wedding }

pub table Status | label: Str           | tone: Literal {
  needs_fixing   | "Needs fixing"       | "danger"
  waiting        | "To approve"         | ""
  approved       | "Approved"           | "success"
  withdrawn      | "Approval withdrawn" | "warning"
}

pub fn status_of(order: Order, card: Card) -> Status {
  claim (result == :approved) == order.is_approved(card)
  claim (result == :needs_fixing) == not cards.has_right_wording(order.wedding, card)

  if order.is_approved(card) { return :approved }
  if not cards.is_correct(order.wedding, card) { return :needs_fixing }
  if order.last_approval(card) is none { :waiting } else { :withdrawn }
}

// A problem that only stops the other language's card is left to that card.
pub fn remarks_about(wedding: Wedding, card: Card) -> List<Remark> {
  passages(wedding, card.piece).flat_map(passage => {
    problems = passage.problems()
      .filter(problem => problem.blocks(card.language) or not problem.must_be_fixed())
    var remarks = advice.remarks_on(problems)
    if clash_in(passage, card.piece, card.language, wedding) is some(clash) { remarks.push(clash) }
    remarks.map(remark => Remark { ..remark, text: "{passage.role.label}: {remark.text}" })
  })
}

pub fn explain(withdrawal: Withdrawal, wedding: Wedding) -> Text {
  :event_changed(id) = withdrawal else return "its wording was changed"
  changed = wedding.event(id) else return "an event that it mentioned was removed"
  "{title_of(changed, wedding)} was changed"
}
