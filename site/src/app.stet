import icons { Icon }
import widgets/dialog
import widgets/toasts
import ./desk
import ./views/events_screen { EventsScreen }
import ./views/guests_screen { GuestsScreen }
import ./views/proofs_screen { ProofsScreen }
import ./views/quantities_screen { QuantitiesScreen }
import ./views/envelopes_screen { EnvelopesScreen }
import ./views/order_menu { OrderMenu, SampleNotice }
import ./views/steps { NextStep, Step, StepLinks }
import ./views/wording_screen { WordingScreen }

view Page(step: Step = :events, edit open: Text = "") at "/" {
  <title>"{step.label} · {desk.wedding.title()} · Nimantran"</title>
  <div class="shell">
    <header>
      <a class="brand" href="/"><Icon name={icons.flower}/>"Nimantran"</a>
      <StepLinks current={step}/>
      <div class="row">
        <button
          class="ghost icon"
          aria-label="Undo"
          disabled={not desk.can_undo}
          on.click={desk.step_back()}
        >
          <Icon name={icons.undo_2}/>
        </button>
        <button
          class="ghost icon"
          aria-label="Redo"
          disabled={not desk.can_redo}
          on.click={desk.step_forward()}
        >
          <Icon name={icons.redo_2}/>
        </button>
        <OrderMenu/>
      </div>
    </header>
    <main class="flow">
      if desk.is_unreadable {
        <p class="alert danger">
          "The order that was saved in this browser couldn't be read. If you have its file, open that."
        </p>
      }
      <SampleNotice/>
      match step {
        :events => <EventsScreen chosen={edit @open}/>
        :wording => <WordingScreen/>
        :guests => <GuestsScreen/>
        :proofs => <ProofsScreen/>
        :quantities => <QuantitiesScreen/>
        :envelopes => <EnvelopesScreen/>
      }
      <NextStep current={step}/>
    </main>
    <dialog.ConfirmDialog/>
    <toasts.ToastList/>
  </div>
}
