import icons { Icon }
import widgets/toasts
import ./desk
import ./views/pairing_step { PairingStep }

view Page() {
  <main>
    <h1>"Rough Out, Polished Back"</h1>
    <button disabled={not desk.can_undo} on.click={desk.undo_step()}>
      <Icon name={icons.undo_2}/>"Undo"
    </button>
    <button disabled={not desk.can_redo} on.click={desk.redo_step()}>
      <Icon name={icons.redo_2}/>"Redo"
    </button>
    <PairingStep/>
    <toasts.ToastList/>
  </main>
}
