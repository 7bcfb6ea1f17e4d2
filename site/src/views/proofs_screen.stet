// A proof of each card that some envelope needs.
import icons { Icon }
import ../desk
import ../order/cards { Card, face_of }
import ./face { CardFace }
import ./paper_proofs { PaperProofs }
import ./preview { StatusBadge }
import ./proof_dialog { ProofDialog }

pub view ProofsScreen() {
  var reading: Card? = none
  live needed = desk.runs.map(run => run.card)
  live approved = @needed.size - desk.unapproved.size

  <header class="screen-only">
    <hgroup>
      <h1>"Proofs"</h1>
      <p>
        "Open each card, read every name aloud, and approve it. Only cards that someone gets are shown."
      </p>
    </hgroup>
    if not @needed.is_empty() {
      <label class="tally">
        "{@approved} of {@needed.size} approved"
        <progress max={@needed.size} value={@approved}></progress>
      </label>
      <button on.click={Window.print()}><Icon name={icons.printer}/>"Print the proofs"</button>
    }
  </header>
  if @needed.is_empty() {
    <p class="empty">"There's nothing to approve until you've added some guests."</p>
  }
  <div class="gallery screen-only">
    for card in @needed key card {
      <button
        class="plain proof"
        aria-label="Read {card.title(desk.wedding)}"
        on.click={@reading = card}
      >
        <CardFace face={face_of(desk.wedding, card)} language={card.language}/>
        <strong>{card.title(desk.wedding)}</strong>
        <StatusBadge card={card}/>
      </button>
    }
  </div>
  <PaperProofs/>
  if @reading is some(card) and @needed.has(card) {
    <ProofDialog card={card} on.turn={@reading = value} on.close={@reading = none}/>
  }
}
