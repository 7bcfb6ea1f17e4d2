// Approving a card, and what an approval vouches for.
part of order

pub type Withdrawal = event_changed(Id) | card_changed

// An approval keeps the face that it was given for, and stays on record once it's withdrawn.
pub data Approval is Json {
  card: Card,
  face: Face,
  approver: Text,
  day: Date,
  withdrawal: Withdrawal? = none,
}

// `seen` is the proof that the person was looking at, which another tab may have changed since.
pub fn Order.approve(edit self, card: Card, seen: Face, approver: Str, day: Date) -> Bool {
  claim result == (is_correct(@wedding, card) and seen == face_of(@wedding, card))
  claim if result { @is_approved(card) } else { identical(self, old self) }
  claim identical(self, Order { ..old self, approvals: @approvals })
  claim every other: Card {
    other == card or @is_approved(other) == (old self).is_approved(other)
  }

  if not is_correct(@wedding, card) or seen != face_of(@wedding, card) { return false }
  @take_back_approval(card)
  @approvals.push(Approval { card, face: seen, approver, day })
  true
}

pub fn Order.take_back_approval(edit self, card: Card) {
  claim not @has_standing_approval(card)
  claim @approvals == (old @approvals).filter(approval => approval.card != card)
  claim identical(self, Order { ..old self, approvals: @approvals })

  @approvals.retain(approval => approval.card != card)
}

pub fn Order.is_approved(self, card: Card) -> Bool {
  claim if result { @has_standing_approval(card) and is_correct(@wedding, card) }

  // Every line of an approved card agrees with its other version and with the calendar, even if
  // the approval came from a file.
  claim if result {
    cards.has_right_lines(@wedding, card) and cards.has_right_wording(@wedding, card)
  }

  // What would be printed is just what someone approved.
  claim if result {
    any approval in @approvals {
      approval.card == card and approval.face == face_of(@wedding, card)
    }
  }

  face = face_of(@wedding, card)
  @approvals.any(
    approval => approval.card == card and approval.withdrawal is none and approval.face == face
  ) and is_correct(@wedding, card)
}

spec fn Order.has_standing_approval(self, card: Card) -> Bool {
  any approval in @approvals { approval.card == card and approval.withdrawal is none }
}

// Whichever approved card a guest reads an event on, and in whichever language, it names real days
// with their right weekdays, and exact times, and these are what every other guest is told.
pub proof fn guests_come_together(order: Order, event: Event, mine: Card, theirs: Card) {
  spec days = read_as(:date_line, event.date.get(mine.language))
  spec hours = read_as(:time_line, event.time.get(mine.language))
  spec times = hours.times

  require order.is_approved(mine) and gives_details(order.wedding, mine.piece, event)
  require order.is_approved(theirs) and gives_details(order.wedding, theirs.piece, event)

  claim days.dates == read_as(:date_line, event.date.get(theirs.language)).dates
  claim times == read_as(:time_line, event.time.get(theirs.language)).times
  claim not numbers_conflict(days, read_as(:date_line, event.date.get(theirs.language)), :date_line)
  claim not numbers_conflict(
    hours,
    read_as(:time_line, event.time.get(theirs.language)),
    :time_line,
  )
  claim not days.dates.is_empty() and days.dates.all(date => date.on_calendar() is not none)
  claim not times.is_empty() and times.all(written => written is :exact(_))
  claim every weekday in days.weekdays {
    any date in days.dates { falls_on(date, weekday) }
  }

  prove may_print(event.date, mine.language, :date_line, true)
  prove may_print(event.date, theirs.language, :date_line, true)
  prove may_print(event.time, mine.language, :time_line, true)
  prove may_print(event.time, theirs.language, :time_line, true)
}

// The cards whose approval hasn't been withdrawn.
pub fn Order.signed_cards(self) -> List<Card> {
  @approvals.filter(approval => approval.withdrawal is none).map(approval => approval.card)
}

// The card's latest approval, whether or not it still stands.
pub fn Order.last_approval(self, card: Card) -> Approval? {
  @approvals.first_where(approval => approval.card == card)
}
