// What has already come off the press.
import json { Json }
import ./cards { Card, Face, face_of }
import ./wedding { Wedding }

pub type Printed = Int where 0 <= it, "Enter a whole number, 0 or more."

// What a row of the job sheet is for.
pub type Supply = card(Card) | envelopes

// The copies of a card, with the wording and stock that it had when they were counted.
pub data Pack is Json { face: Face, count: Printed }

pub type Shelf { packs: Map<Card, Pack> = Map(), envelopes: Printed = 0 }
pub Shelf is Json

pub fn Shelf.new() -> Shelf { Shelf {} }

pub fn Shelf.count(self, supply: Supply, wedding: Wedding) -> Printed {
  // No guest is left with an old date because it was on the shelf: copies only count while they
  // read as the card does now.
  claim if supply is :card(card) and result > 0 {
    @packs.get(card) == Pack { face: face_of(wedding, card), count: result }
  }

  :card(card) = supply else return @envelopes
  pack = @packs.get(card) else return 0
  if pack.face == face_of(wedding, card) { pack.count } else { 0 }
}

// The copies that don't count, since the card has changed.
pub fn Shelf.count_outdated(self, card: Card, wedding: Wedding) -> Int {
  (@packs.get(card)?.count else 0) - @count(:card(card), wedding)
}

pub fn Shelf.set(edit self, supply: Supply, count: Printed, wedding: Wedding) {
  claim every other: Supply {
    @count(other, wedding) == if other == supply { count } else { (old self).count(other, wedding) }
  }

  // Nor are another card's outdated copies forgotten.
  claim every card: Card {
    supply == :card(card) or @packs.get(card) == (old @packs).get(card)
  }

  match supply {
    :card(card) => @packs[card] = Pack { face: face_of(wedding, card), count }
    :envelopes => @envelopes = count
  }
}
