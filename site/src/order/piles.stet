// The piles of the guide. Each is the envelopes of one group that get the same cards.
import ./cards { Card }
import ./ticks { Progress }

pub data Pile { cards: List<Card>, lines: List<Progress> }

// The largest comes first.
pub fn piles_of(lines: [Progress]) -> List<Pile> {
  // Each line is in just one pile, which is that of its own cards, and no pile is empty.
  claim result.all_distinct(pile => pile.cards)
  claim every line in lines {
    any pile in result { pile.cards == line.chore.cards }
  }

  claim every pile in result {
    pile.lines == lines.filter(line => line.chore.cards == pile.cards) and not pile.lines.is_empty()
  }

  lines
    .group_by(line => line.chore.cards)
    .map((cards, alike) => Pile { cards, lines: alike })
    .sorted_by(pile => -pile.size())
}

pub fn Pile.size(self) -> Int { @lines.sum(line => line.chore.count) }
