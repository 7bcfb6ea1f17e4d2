// The order that's open, which is saved in the browser at each change, and its history.
import storage
import uuid
import extra/undo
import widgets/toasts
import ./order/cards { Piece }
import ./order/guests { Group }
import ./order/ids { Id }
import ./order/order { Order }
import ./order/order_file { read_order }
import ./order/sample { sample_order }
import ./order/wedding { Event, Host, Wedding }

live saved = storage.slot(
  "order",
  sample_order(),
  from_text: read_order,
  area: :unsent,
  on.outside_change: forget_history(),
)

var history = undo.History<Order>.new(max_steps: 200)
var field_being_typed: Id? = none

pub live current = @saved.value
pub live wedding = @saved.value.wedding
pub live runs = @current.runs()
pub live unapproved = @runs.filter(run => not @current.is_approved(run.card))
pub live is_unreadable = @saved.is_unreadable
pub live can_undo = @history.can_undo()
pub live can_redo = @history.can_redo()

// A run of typing in one field is one step for Undo.
pub fn change(make_change: pure fn(edit Order), typed_in: Id? = none) {
  before = copy @saved.value
  @saved.change(make_change)
  if @saved.value == before { return }
  if typed_in is none or typed_in != @field_being_typed { @history.record(before) }
  @field_being_typed = typed_in
  announce_withdrawals(before)
}

pub fn revise(make_change: pure fn(edit Wedding), typed_in: Id? = none) {
  change(it => {
    var next = copy it.wedding
    make_change(edit next)
    it.revise(next)
  }, typed_in: typed_in)
}

// A change can reach cards that aren't on the screen, so the page names them.
fn announce_withdrawals(before: Order) {
  signed = before.signed_cards()
  withdrawn = @runs
    .map(run => run.card)
    .filter(card => signed.has(card) and @current.last_approval(card)?.withdrawal is not none)
  if withdrawn.is_empty() { return }
  listed = withdrawn.map(card => card.title(@wedding)).join(", ")
  toasts.show("To be approved again: {listed}.", kind: :warning)
}

pub fn revise_event(id: Id, make_change: pure fn(edit Event), typed_in: Id? = none) {
  revise(
    it => if edit it.events.first_where(each => each.id == id) is some(found) {
      make_change(edit found)
    },
    typed_in: typed_in,
  )
}

pub fn revise_host(id: Id, make_change: pure fn(edit Host), typed_in: Id? = none) {
  revise(
    it => if edit it.hosts.first_where(each => each.id == id) is some(found) {
      make_change(edit found)
    },
    typed_in: typed_in,
  )
}

pub fn change_group(id: Id, make_change: pure fn(edit Group)) {
  change(it => it.change_group(id, make_change))
}

pub fn step_back() {
  var shown = copy @saved.value
  if @history.undo(edit shown) { restore(shown) }
}

pub fn step_forward() {
  var shown = copy @saved.value
  if @history.redo(edit shown) { restore(shown) }
}

fn restore(version: Order) {
  @saved.set(version)
  @field_being_typed = none
}

fn forget_history() {
  @history.clear()
  @field_being_typed = none
}

// A title depends on the other events' names, and the table of guests needs one for every tick.
live titles = Map.of(cards.pieces_of(@wedding.events), piece => (piece, piece.title(@wedding)))

pub fn title_of_piece(piece: Piece) -> Text { @titles.get(piece) else "Removed event" }

pub fn title_of(ceremony: Event) -> Text { title_of_piece(:insert(ceremony.id)) }

// In the order of the events.
pub fn titles_of(event_ids: [Id]) -> Text {
  @wedding.events.filter(each => event_ids.has(each.id)).map(each => title_of(each)).join(", ")
}

pub fn new_id() -> Id { "{uuid.v4(Random.bytes(16))}" }
