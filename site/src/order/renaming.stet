// Typing an event's name, a key at a time. A name that's half typed is no mention of its event.
part of order

// A spell of typing in an event's name. It has the name and the approvals that it began with, and
// the name that its latest key left.
pub type Renaming { id: Id, first: Versions, approvals: List<Approval>, latest: Versions }

pub fn Order.begin_renaming(self, id: Id) -> Renaming? {
  name = (try @wedding.event(id)).name
  Renaming { id, first: name, approvals: @approvals, latest: name }
}

pub fn Renaming.after_typing(self, name: Versions) -> Renaming { Renaming { ..self, latest: name } }

// Makes the change of one key. On its way to "Wedding Lunch" an event is called "We", but a card
// that says "We welcome you" doesn't mention it.
pub fn Order.type_name(edit self, renaming: Renaming, name: Versions) {
  spec found = (old @wedding).event(renaming.id)

  claim @wedding == (old @wedding).with_event_name(renaming.id, name)
  claim identical(self, Order { ..old self, wedding: @wedding, approvals: @approvals })

  // The first key withdraws the approval of each card that mentions the event.
  claim if found is some(event) and event.name != name and event.name == renaming.first {
    every card: Card {
      if mentions(old @wedding, card.piece, event) { not @has_standing_approval(card) }
    }
  }

  // So does any other, for a card that has been approved in the meantime.
  claim if found is some(event) and event.name != name {
    every approval in @approvals {
      if approval.withdrawal is none and mentions(old @wedding, approval.card.piece, event) {
        renaming.approvals.has(approval)
      }
    }
  }

  claim restores_no_approval(old self, self)
  claim withdraws_nothing_unrelated(old self, self)

  // Whatever has been typed so far, a card stays approved if it's unchanged, and didn't mention the
  // event when the typing began.
  claim if found is some(event) and event.name == renaming.latest {
    every approval in old @approvals {
      if renaming.approvals.has(approval)
          and not mentions(old @wedding, approval.card.piece, Event {
            ..event,
            name: renaming.first,
          })
          and face_of(@wedding, approval.card) == approval.face {
        @approvals.has(approval)
      }
    }
  }

  next = @wedding.with_event_name(renaming.id, name)
  prove if found is some(event) and event.name != name { not next.events.has(event) }
  @set_wedding(next, (approval, before) => renaming.leaves_standing(approval, before, next))
}

// Whether the card is as it was approved, and didn't mention the event when the typing began.
// If another tab has named the event since the latest key, that name isn't half typed.
fn Renaming.leaves_standing(self, approval: Approval, before: Wedding, after: Wedding) -> Bool {
  event = before.event(@id) else return false
  approval.withdrawal is none
    and event.name == @latest
    and @approvals.has(approval)
    and not mentions(before, approval.card.piece, Event { ..event, name: @first })
    and face_of(after, approval.card) == approval.face
}
