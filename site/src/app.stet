import ./order/cards { face_of }
import ./order/sample { sample_order }
import ./views/face { CardFace }

view Page() {
  live order = sample_order()

  <main class="flow">
    <div class="columns">
      for run in @order.runs() {
        <CardFace face={face_of(@order.wedding, run.card)} language={run.card.language}/>
      }
    </div>
  </main>
}
