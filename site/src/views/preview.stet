// A card in both languages, beside the form that writes it.
import ../desk
import ../language { Language }
import ../order/cards { Card, Piece, face_of }
import ./face { CardFace }

pub view Preview(piece: Piece) {
  <aside class="preview" aria-label="Preview">
    for language in Language.all {
      <figure>
        <CardFace face={face_of(desk.wedding, Card { piece, language })} language={language}/>
        <figcaption>{language.label}</figcaption>
      </figure>
    }
  </aside>
}
