// How many of each card to print.
import json { Json }
import ./cards { Card, Piece }
import ./guests { Count, Group }
import ./household { Household, is_owed }
import ./shelf { Printed, Shelf }
import ./wedding { Event, Wedding }

pub type Percent = Int where 0 <= it <= 100, "Enter a whole number from 0 to 100."
pub type Batch = Int where 1 <= it <= 9999, "Enter a whole number from 1 to 9,999."

// Each card gets a percentage and then some extras, and its run is rounded up to whole batches.
pub data Spares is Json { percent: Percent = 10, extra: Count = 5, batch: Batch = 1 }

// The quantity is what's still to print.
pub data Run { key card: Card, needed: Int, printed: Printed = 0, quantity: Int }

// There's a run for each card that goes in some envelope.
pub fn runs_for(groups: [Group], wedding: Wedding, spares: Spares, shelf: Shelf) -> List<Run> {
  spec events = wedding.events

  claim every card: Card {
    result.any(run => run.card == card) == (envelopes_with(card, groups, events) > 0)
  }

  claim result.is_empty() == groups.all(group => group.size() == 0)
  claim every run in result { run.needed == envelopes_with(run.card, groups, events) }
  claim every run in result { run.printed == shelf.count(:card(run.card), wedding) }

  // There's enough of each, and the family never pays for a batch that it could do without.
  claim every run in result {
    is_least_top_up(run.quantity, run.needed, run.printed, spares)
  }

  // Nor for a card twice. Ids are random, and a file that repeats one is refused.
  claim if events.all_distinct(event => event.id) { result.all_distinct(run => run.card) }

  prove every group in groups {
    envelopes_with(Card { piece: :main, language: :english }, groups, events)
        + envelopes_with(Card { piece: :main, language: :hindi }, groups, events)
      >= group.size()
  }

  every_card(wedding.events)
    .map(
      card => run_of(
        card,
        count_needed(card, groups, wedding.events),
        shelf.count(:card(card), wedding),
        spares,
      )
    )
    .filter(run => run.needed > 0)
}

// `Group.envelopes` is proved to give each of these households one envelope, with what it's owed.
pub spec fn envelopes_with(card: Card, groups: [Group], events: [Event]) -> Int {
  groups.sum(group => group_envelopes_with(card, group, events))
}

spec fn group_envelopes_with(card: Card, group: Group, events: [Event]) -> Int {
  group.households.count(household => is_owed(household, events, card))
    + if is_owed(group.anyone(), events, card) { group.unnamed } else { 0 }
}

spec fn covers(quantity: Int, needed: Int, spares: Spares) -> Bool {
  (quantity - needed - spares.extra) * 100 >= needed * spares.percent
}

// With what's printed, the quantity is enough, in the fewest whole batches, which may be none.
pub spec fn is_least_top_up(quantity: Int, needed: Int, printed: Int, spares: Spares) -> Bool {
  quantity >= 0
    and covers(printed + quantity, needed, spares)
    and quantity % spares.batch == 0
    and (quantity == 0 or not covers(printed + quantity - spares.batch, needed, spares))
}

pub fn every_card(events: [Event]) -> List<Card> {
  claim every card: Card {
    every household: Household {
      if is_owed(household, events, card) { result.has(card) }
    }
  }

  claim if events.all_distinct(event => event.id) { result.all_distinct(card => card) }

  in_both_languages(cards.pieces_of(events))
}

fn in_both_languages(pieces: [Piece]) -> List<Card> {
  claim every card: Card { result.has(card) == pieces.has(card.piece) }
  claim if pieces.all_distinct(piece => piece) { result.all_distinct(card => card) }

  pieces.flat_map(piece => [Card { piece, language: :english }, Card { piece, language: :hindi }])
}

fn count_needed(card: Card, groups: [Group], events: [Event]) -> Int {
  claim result == envelopes_with(card, groups, events)

  groups.sum(group => group.count(household => household.gets(card, events)))
}

fn run_of(card: Card, needed: Int, printed: Printed, spares: Spares) -> Run {
  Run { card, needed, printed, quantity: spares.quantity_for(needed, printed) }
}

pub fn Spares.quantity_for(self, needed: Int, printed: Printed) -> Int {
  claim is_least_top_up(result, needed, printed, self)

  requested = (needed * @percent).ceil_div(100) + @extra
  missing = max(needed + requested - printed, 0)
  missing.ceil_div(@batch) * @batch
}
