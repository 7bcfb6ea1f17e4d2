// Changing the wedding, which withdraws the approval of each card that the change is about.
part of order

pub fn Order.revise(edit self, next: Wedding) {
  claim identical(self, Order { ..old self, wedding: next, approvals: @approvals })

  // Changing or removing an event withdraws the approval of each card that mentions it.
  claim every event in (old @wedding).events {
    every card: Card {
      if not next.events.has(event) and mentions(old @wedding, card.piece, event) {
        not @has_standing_approval(card)
      }
    }
  }

  claim restores_no_approval(old self, self)
  claim withdraws_nothing_unrelated(old self, self)

  @set_wedding(next, (_, _) => false)
}

// Every change to the wedding is made here. `is_exempt` is given an approval and the wedding as it
// was, and may keep that approval as it is.
fn Order.set_wedding(edit self, next: Wedding, is_exempt: fn(Approval, Wedding) -> Bool) {
  @approvals = @approvals.map(approval => if is_exempt(approval, @wedding) {
    approval
  } else {
    Approval { ..approval, withdrawal: approval.withdrawal_after(@wedding, next) }
  })

  @wedding = next
}

fn Approval.withdrawal_after(self, before: Wedding, after: Wedding) -> Withdrawal? {
  if @withdrawal is not none { return @withdrawal }
  for event in before.events {
    if not after.events.has(event) and mentions(before, @card.piece, event) {
      return :event_changed(event.id)
    }
  }

  if face_of(after, @card) == @face { none } else { :card_changed }
}

// No change brings an approval back, not even one that restores the old wording.
spec fn restores_no_approval(before: Order, after: Order) -> Bool {
  every card: Card {
    if after.has_standing_approval(card) { before.has_standing_approval(card) }
  }
}

// Nobody has to approve a card again if the change had nothing to do with it.
spec fn withdraws_nothing_unrelated(before: Order, after: Order) -> Bool {
  every card: Card {
    if before.is_approved(card) and is_untouched(card, before.wedding, after.wedding) {
      after.has_standing_approval(card)
    }
  }
}

spec fn is_untouched(card: Card, before: Wedding, after: Wedding) -> Bool {
  face_of(after, card) == face_of(before, card) and every event in before.events {
    after.events.has(event) or not mentions(before, card.piece, event)
  }
}

pub fn Order.remove_event(edit self, id: Id) {
  // That event goes, and the rest of the wedding stays as it was.
  claim @wedding.events == (old @wedding).events.filter(event => event.id != id)
  claim @wedding == Wedding { ..old @wedding, events: @wedding.events }
  claim identical(self, Order {
    ..old self,
    wedding: @wedding,
    approvals: @approvals,
    groups: @groups,
  })

  // Every household loses that insert, and keeps each of its other cards.
  claim @groups.size == (old @groups).size
  claim every i in 0..@groups.size { has_set_invited((old @groups)[i], @groups[i], id, false) }
  claim every i in 0..@groups.size {
    every at in 0..@groups[i].size() {
      (was, now) = ((old @groups)[i].household_at(at), @groups[i].household_at(at))
      every card: Card {
        is_owed(now, @wedding.events, card)
          == (card.piece != :insert(id) and is_owed(was, (old @wedding).events, card))
      }
    }
  }

  // No card that mentions it stays approved, and no approval comes back.
  claim every card: Card {
    if @has_standing_approval(card) {
      (old self).has_standing_approval(card) and not mentions_id(old @wedding, card, id)
    }
  }

  // A card that doesn't mention it needn't be approved again.
  claim every card: Card {
    if (old self).is_approved(card)
        and not mentions_id(old @wedding, card, id)
        and face_of(@wedding, card) == face_of(old @wedding, card) {
      @has_standing_approval(card)
    }
  }

  @revise(Wedding { ..@wedding, events: @wedding.events.filter(event => event.id != id) })
  for edit group in @groups { group.set_invited(id, false) }
}

spec fn mentions_id(wedding: Wedding, card: Card, id: Id) -> Bool {
  any event in wedding.events { event.id == id and mentions(wedding, card.piece, event) }
}
