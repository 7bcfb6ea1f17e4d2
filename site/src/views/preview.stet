// A card in both languages, beside the form that writes it.
import ../desk
import ../language { Language }
import ../order/cards { Card, Piece, face_of }
import ../order/review { status_of }
import ./face { CardFace }

pub view Preview(piece: Piece) {
  <aside class="preview" aria-label="Preview">
    for language in Language.all {
      card = Card { piece, language }
      <figure>
        <CardFace face={face_of(desk.wedding, card)} language={language}/>
        <figcaption>{language.label}<StatusBadge card={card}/></figcaption>
      </figure>
    }
  </aside>
}

pub view StatusBadge(card: Card) {
  live status = status_of(desk.current, card)

  if desk.runs.any(run => run.card == card) {
    <span class="badge {@status.tone}">{@status.label}</span>
  } else {
    <span class="badge">"Nobody gets this yet"</span>
  }
}
