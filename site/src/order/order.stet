// An order, and the approval of its cards.
import json { Json }
import time { Date }
import ../dates/checks { falls_on, may_print, numbers_conflict, read_as }
import ../language { Versions }
import ../lists/columns { Meaning }
import ../lists/entries { Refusal, read_list }
import ../lists/merge { with_list }
import ../lists/sheet { Sheet }
import ./cards { Card, Face, face_of, gives_details, is_correct, mentions }
import ./guests { Group, has_set_invited }
import ./household { is_owed, with_distinct_ids }
import ./ids { Id, are_distinct }
import ./job_sheet { jobs_for }
import ./print_runs { Run, Spares, envelopes_with }
import ./shelf { Printed, Shelf, Supply }
import ./stuffing { Chore, chores_for }
import ./ticks { OldTick, Progress, Ticks, place_of }
import ./wedding { Event, Wedding }

pub type Withdrawal = event_changed(Id) | card_changed

// An approval keeps the face that it was given for, and stays on record once it's withdrawn.
pub data Approval is Json {
  card: Card,
  face: Face,
  approver: Text,
  day: Date,
  withdrawal: Withdrawal? = none,
}

// Other files can only change the wedding through the methods here, so no handler can forget to
// withdraw an approval.
pub type Order {
  pub readonly wedding: Wedding,
  approvals: List<Approval> = [],
  pub readonly groups: List<Group> = [],
  pub spares: Spares = Spares {},
  shelf: Shelf = Shelf(),
  ticks: Ticks = Ticks(),
  old_ticks: Set<OldTick> = Set(),
  pub is_sample: Bool = false,
}
  // A tick is kept under its group's id and its household's, so neither is ever repeated. A file
  // that repeats one is refused.
  claim are_distinct(@groups.map(group => group.id))
  claim every group in @groups {
    are_distinct(group.households.map(household => household.id))
  }

pub Order is Json {
  is_saved = true
  old_ticks as "stuffed"
}

pub fn Order.new(take wedding: Wedding) -> Order { Order { wedding } }

pub fn Order.revise(edit self, next: Wedding) {
  claim identical(self, Order { ..old self, wedding: next, approvals: @approvals })

  // Changing or removing an event withdraws the approval of each card that mentions it.
  claim every event in (old @wedding).events {
    every card: Card {
      if not next.events.has(event) and mentions(old @wedding, card.piece, event) {
        not @has_standing_approval(card)
      }
    }
  }

  // No change brings an approval back, not even one that restores the old wording.
  claim every card: Card {
    if @has_standing_approval(card) { (old self).has_standing_approval(card) }
  }

  // Nobody has to approve a card again if the change had nothing to do with it.
  claim every card: Card {
    if (old self).is_approved(card) and is_untouched(card, old @wedding, next) {
      @has_standing_approval(card)
    }
  }

  @approvals = @approvals.map(approval => Approval {
    ..approval,
    withdrawal: approval.withdrawal_after(@wedding, next),
  })

  @wedding = next
}

// A spell of typing in an event's name. It has the name and the approvals that it began with, and
// the name that its latest key left.
pub type Renaming { id: Id, first: Versions, approvals: List<Approval>, latest: Versions }

pub fn Order.begin_renaming(self, id: Id) -> Renaming? {
  name = (try @wedding.event(id)).name
  Renaming { id, first: name, approvals: @approvals, latest: name }
}

pub fn Renaming.after_typing(self, name: Versions) -> Renaming { Renaming { ..self, latest: name } }

// Makes the change of one key. On its way to "Wedding Lunch" an event is called "We", but a card
// that says "We welcome you" doesn't mention it.
pub fn Order.type_name(edit self, renaming: Renaming, name: Versions) {
  spec found = (old @wedding).event(renaming.id)

  claim @wedding == (old @wedding).with_event_name(renaming.id, name)
  claim identical(self, Order { ..old self, wedding: @wedding, approvals: @approvals })

  // The first key withdraws the approval of each card that mentions the event.
  claim if found is some(event) and event.name != name and event.name == renaming.first {
    every card: Card {
      if mentions(old @wedding, card.piece, event) { not @has_standing_approval(card) }
    }
  }

  // So does any other, for a card that has been approved in the meantime.
  claim if found is some(event) and event.name != name {
    every approval in @approvals {
      if approval.withdrawal is none and mentions(old @wedding, approval.card.piece, event) {
        renaming.approvals.has(approval)
      }
    }
  }

  // No key brings an approval back, not even one that restores the old name.
  claim every card: Card {
    if @has_standing_approval(card) { (old self).has_standing_approval(card) }
  }

  // Nobody has to approve a card again if the key had nothing to do with it.
  claim every card: Card {
    if (old self).is_approved(card) and is_untouched(card, old @wedding, @wedding) {
      @has_standing_approval(card)
    }
  }

  // Nor, whatever has been typed so far, if it didn't mention the event when the typing began.
  claim if found is some(event) and event.name == renaming.latest {
    every approval in old @approvals {
      if renaming.approvals.has(approval)
          and not mentions(old @wedding, approval.card.piece, Event {
            ..event,
            name: renaming.first,
          })
          and face_of(@wedding, approval.card) == approval.face {
        @approvals.has(approval)
      }
    }
  }

  next = @wedding.with_event_name(renaming.id, name)
  @approvals = @approvals.map(approval => Approval {
    ..approval,
    withdrawal: if renaming.spares(approval, @wedding, next) {
      none
    } else {
      approval.withdrawal_after(@wedding, next)
    },
  })

  @wedding = next
}

// If another tab has named the event since the latest key, that name isn't half typed.
fn Renaming.spares(self, approval: Approval, before: Wedding, after: Wedding) -> Bool {
  event = before.event(@id) else return false
  approval.withdrawal is none
    and event.name == @latest
    and @approvals.has(approval)
    and not mentions(before, approval.card.piece, Event { ..event, name: @first })
    and face_of(after, approval.card) == approval.face
}

pub fn Order.remove_event(edit self, id: Id) {
  // That event goes, and the rest of the wedding stays as it was.
  claim @wedding.events == (old @wedding).events.filter(event => event.id != id)
  claim @wedding == Wedding { ..old @wedding, events: @wedding.events }
  claim identical(self, Order {
    ..old self,
    wedding: @wedding,
    approvals: @approvals,
    groups: @groups,
  })

  // Every household loses that insert, and keeps each of its other cards.
  claim @groups.size == (old @groups).size
  claim every i in 0..@groups.size { has_set_invited((old @groups)[i], @groups[i], id, false) }
  claim every i in 0..@groups.size {
    every at in 0..@groups[i].size() {
      (was, now) = ((old @groups)[i].household_at(at), @groups[i].household_at(at))
      every card: Card {
        is_owed(now, @wedding.events, card)
          == (card.piece != :insert(id) and is_owed(was, (old @wedding).events, card))
      }
    }
  }

  // No card that mentions it stays approved, and no approval comes back.
  claim every card: Card {
    if @has_standing_approval(card) {
      (old self).has_standing_approval(card) and not mentions_id(old @wedding, card, id)
    }
  }

  // A card that doesn't mention it needn't be approved again.
  claim every card: Card {
    if (old self).is_approved(card)
        and not mentions_id(old @wedding, card, id)
        and face_of(@wedding, card) == face_of(old @wedding, card) {
      @has_standing_approval(card)
    }
  }

  @revise(Wedding { ..@wedding, events: @wedding.events.filter(event => event.id != id) })
  for edit group in @groups { group.set_invited(id, false) }
}

spec fn mentions_id(wedding: Wedding, card: Card, id: Id) -> Bool {
  any event in wedding.events { event.id == id and mentions(wedding, card.piece, event) }
}

spec fn Order.has_standing_approval(self, card: Card) -> Bool {
  any approval in @approvals { approval.card == card and approval.withdrawal is none }
}

spec fn is_untouched(card: Card, before: Wedding, after: Wedding) -> Bool {
  face_of(after, card) == face_of(before, card) and every event in before.events {
    after.events.has(event) or not mentions(before, card.piece, event)
  }
}

fn Approval.withdrawal_after(self, before: Wedding, after: Wedding) -> Withdrawal? {
  if @withdrawal is not none { return @withdrawal }
  for event in before.events {
    if not after.events.has(event) and mentions(before, @card.piece, event) {
      return :event_changed(event.id)
    }
  }

  if face_of(after, @card) == @face { none } else { :card_changed }
}

// `seen` is the proof that the person was looking at, which another tab may have changed since.
pub fn Order.approve(edit self, card: Card, seen: Face, approver: Str, day: Date) -> Bool {
  claim result == (is_correct(@wedding, card) and seen == face_of(@wedding, card))
  claim if result { @is_approved(card) } else { identical(self, old self) }
  claim identical(self, Order { ..old self, approvals: @approvals })
  claim every other: Card {
    other == card or @is_approved(other) == (old self).is_approved(other)
  }

  if not is_correct(@wedding, card) or seen != face_of(@wedding, card) { return false }
  @take_back_approval(card)
  @approvals.push(Approval { card, face: seen, approver, day })
  true
}

pub fn Order.take_back_approval(edit self, card: Card) {
  claim not @has_standing_approval(card)
  claim @approvals == (old @approvals).filter(approval => approval.card != card)
  claim identical(self, Order { ..old self, approvals: @approvals })

  @approvals.retain(approval => approval.card != card)
}

pub fn Order.is_approved(self, card: Card) -> Bool {
  claim if result { @has_standing_approval(card) and is_correct(@wedding, card) }

  // Every line of an approved card agrees with its other version and with the calendar, even if
  // the approval came from a file.
  claim if result {
    cards.has_right_lines(@wedding, card) and cards.has_right_wording(@wedding, card)
  }

  // What would be printed is just what someone approved.
  claim if result {
    any approval in @approvals {
      approval.card == card and approval.face == face_of(@wedding, card)
    }
  }

  face = face_of(@wedding, card)
  @approvals.any(
    approval => approval.card == card and approval.withdrawal is none and approval.face == face
  ) and is_correct(@wedding, card)
}

// Whichever approved card a guest reads an event on, and in whichever language, it names real days
// with their right weekdays, and exact times, and these are what every other guest is told.
pub proof fn guests_come_together(order: Order, event: Event, mine: Card, theirs: Card) {
  spec days = read_as(:date_line, event.date.get(mine.language))
  spec hours = read_as(:time_line, event.time.get(mine.language))
  spec times = hours.times

  require order.is_approved(mine) and gives_details(order.wedding, mine.piece, event)
  require order.is_approved(theirs) and gives_details(order.wedding, theirs.piece, event)

  claim days.dates == read_as(:date_line, event.date.get(theirs.language)).dates
  claim times == read_as(:time_line, event.time.get(theirs.language)).times
  claim not numbers_conflict(days, read_as(:date_line, event.date.get(theirs.language)), :date_line)
  claim not numbers_conflict(
    hours,
    read_as(:time_line, event.time.get(theirs.language)),
    :time_line,
  )
  claim not days.dates.is_empty() and days.dates.all(date => date.on_calendar() is not none)
  claim not times.is_empty() and times.all(written => written is :exact(_))
  claim every weekday in days.weekdays {
    any date in days.dates { falls_on(date, weekday) }
  }

  prove may_print(event.date, mine.language, :date_line, true)
  prove may_print(event.date, theirs.language, :date_line, true)
  prove may_print(event.time, mine.language, :time_line, true)
  prove may_print(event.time, theirs.language, :time_line, true)
}

// The cards whose approval hasn't been withdrawn.
pub fn Order.signed_cards(self) -> List<Card> {
  @approvals.filter(approval => approval.withdrawal is none).map(approval => approval.card)
}

// The card's latest approval, whether or not it still stands.
pub fn Order.last_approval(self, card: Card) -> Approval? {
  @approvals.first_where(approval => approval.card == card)
}

// Replaces the group that has its id, or else adds it.
pub fn Order.put_group(edit self, group: Group) {
  claim identical(self, Order { ..old self, groups: @groups })
  claim @groups.has(Group { ..group, households: with_distinct_ids(group.households) })
  claim every i, was in old @groups { was.id == group.id or @groups[i] == was }

  saved = Group { ..group, households: with_distinct_ids(group.households) }
  if @groups.find_where(other => other.id == group.id) is some(at) {
    @groups[at] = saved
  } else {
    @groups.push(saved)
  }
}

pub fn Order.change_group(edit self, id: Id, make_change: fn(edit Group)) {
  var group = copy (@groups.first_where(each => each.id == id) else return)
  make_change(edit group)
  @put_group(group)
}

pub fn Order.remove_group(edit self, id: Id) { @groups.retain(group => group.id != id) }

pub fn Order.import_list(edit self, sheet: Sheet, meanings: [Meaning], removes: Bool, new_id: Id)
    fails Refusal {
  // A refused import changes nothing, and no import touches a card, an approval or a tick.
  claim if fails { identical(self, old self) }
  claim identical(self, Order { ..old self, groups: @groups })
  claim if succeeds {
    @groups == with_list(old @groups, read_list(sheet, meanings, old @groups, new_id), removes)
  }

  @groups = with_list(@groups, read_list(sheet, meanings, @groups, new_id), removes)
}

pub fn Order.set_stuffed(edit self, chore: Chore, is_stuffed: Bool) {
  place = place_of(chore)
  if is_stuffed {
    @ticks.tick(place, chore.count, chore.cards, @wedding)
  } else {
    @ticks.untick(place)
  }
}

pub fn Order.checklist(self, group: Group) -> List<Progress> { @ticks.checklist(group, @wedding) }

// No two lines of the guide share a tick, in any order, however their households got there.
pub proof fn no_lines_share_a_tick(
  order: Order,
  group: Int,
  line: Int,
  other_group: Int,
  other_line: Int,
) {
  require 0 <= group < order.groups.size and 0 <= other_group < order.groups.size
  require 0 <= line < order.checklist(order.groups[group]).size
  require 0 <= other_line < order.checklist(order.groups[other_group]).size

  claim (place_of(order.checklist(order.groups[group])[line].chore)
      == place_of(order.checklist(order.groups[other_group])[other_line].chore))
    == (group == other_group and line == other_line)
}

// Takes each old tick to be for the cards as they are now. A line could have several of those, and
// the one that was showing goes last, so that it's the one that stays.
pub fn Order.adopt_old_ticks(edit self) {
  if @old_ticks.is_empty() { return }
  lines = Map.of(
    @groups.flat_map(group => chores_for(group, @wedding.events)),
    chore => (place_of(chore), (chore.count, Set.of(chore.cards))),
  )
  in_turn =
    @old_ticks.keys().sorted_by(tick => lines.get(tick.place()) == (tick.count, Set.of(tick.cards)))
  for tick in in_turn { @ticks.tick(tick.place(), tick.count, tick.cards, @wedding) }

  @old_ticks = Set()
}

pub fn Order.runs(self) -> List<Run> { print_runs.runs_for(@groups, @wedding, @spares, @shelf) }

pub fn Order.printed(self, supply: Supply) -> Printed { @shelf.count(supply, @wedding) }

pub fn Order.outdated(self, card: Card) -> Int { @shelf.count_outdated(card, @wedding) }

pub fn Order.set_printed(edit self, supply: Supply, count: Printed) {
  // That one figure is set. No other changes, and nor does an approval or anything else.
  claim identical(self, Order { ..old self, shelf: @shelf })
  claim every other: Supply {
    @printed(other) == if other == supply { count } else { (old self).printed(other) }
  }

  @shelf.set(supply, count, @wedding)
}

pub fn Order.mark_all_printed(edit self) {
  spec jobs = jobs_for(old self)

  // Without a job sheet, nothing can have gone to the press.
  claim if not (old self).is_ready() { identical(self, old self) }
  claim identical(self, Order { ..old self, shelf: @shelf })

  // Each row's To print is added to its figure, and a card that has no row keeps the one it had.
  claim if (old self).is_ready() {
    every job in jobs {
      @printed(job.supply) == (old self).printed(job.supply) + job.quantity
    }
  }

  claim every supply: Supply {
    jobs.any(job => job.supply == supply) or @printed(supply) == (old self).printed(supply)
  }

  // The family isn't asked to pay for any of it again.
  claim if (old self).is_ready() { jobs_for(self).all(job => job.quantity == 0) }

  if not @is_ready() { return }
  proof job_sheet.rows_for_one_thing_agree(self)
  for done, job in jobs_for(self) {
    invariant identical(self, Order { ..old self, shelf: @shelf })
    invariant every each in jobs[..done] { @printed(each.supply) == each.printed + each.quantity }
    invariant every supply: Supply {
      jobs.any(each => each.supply == supply) or @printed(supply) == (old self).printed(supply)
    }

    @set_printed(job.supply, job.printed + job.quantity)
  }

  proof job_sheet.nothing_is_asked_for_twice(old self, self)
}

pub fn Order.is_ready(self) -> Bool {
  // No guest is sent a card that the family hasn't approved.
  claim every card: Card {
    if result and envelopes_with(card, @groups, @wedding.events) > 0 { @is_approved(card) }
  }

  // Nothing else holds an order up, so long as it has a guest.
  claim result
    == (@groups.any(group => group.size() > 0) and every card: Card {
      if envelopes_with(card, @groups, @wedding.events) > 0 { @is_approved(card) }
    })

  runs = @runs()
  not runs.is_empty() and runs.all(run => @is_approved(run.card))
}
