// What has already come off the press.
import json { Json }
import ./cards { Card }

pub type Printed = Int where 0 <= it, "Enter a whole number, 0 or more."

// What a row of the job sheet is for.
pub type Supply = card(Card) | envelopes

pub type Shelf { cards: Map<Card, Printed> = Map(), envelopes: Printed = 0 }
pub Shelf is Json

pub fn Shelf.new() -> Shelf {
  claim every supply: Supply { result.count(supply) == 0 }

  Shelf {}
}

pub fn Shelf.count(self, supply: Supply) -> Printed {
  :card(card) = supply else return @envelopes
  @cards.get(card) else 0
}

pub fn Shelf.set(edit self, supply: Supply, count: Printed) {
  claim every other: Supply {
    @count(other) == if other == supply { count } else { (old self).count(other) }
  }

  match supply {
    :card(card) => @cards[card] = count
    :envelopes => @envelopes = count
  }
}
