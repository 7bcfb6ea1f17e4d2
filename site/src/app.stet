import icons { Icon }
import widgets/dialog
import ./desk
import ./views/events_screen { EventsScreen }

view Page(edit open: Text = "") at "/" {
  <div class="shell">
    <header>
      <a class="brand" href="/"><Icon name={icons.flower}/>"Nimantran"</a>
      <div class="row">
        <button
          class="ghost icon"
          aria-label="Undo"
          disabled={not desk.can_undo}
          on.click={desk.step_back()}
        >
          <Icon name={icons.undo_2}/>
        </button>
        <button
          class="ghost icon"
          aria-label="Redo"
          disabled={not desk.can_redo}
          on.click={desk.step_forward()}
        >
          <Icon name={icons.redo_2}/>
        </button>
      </div>
    </header>
    <main class="flow"><EventsScreen chosen={edit @open}/></main>
    <dialog.ConfirmDialog/>
  </div>
}
