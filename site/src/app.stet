import icons { Icon }
import widgets/tabs
import widgets/toasts
import ./desk
import ./views/pairing_step { PairingStep }
import ./views/report_step { ReportStep }
import ./views/stones_step { StonesStep }

table Step | label: Str {
  stones   | "Stones"
  pairing  | "Pairing"
  report   | "Yields"
}

view Page() {
  var step = Step.pairing

  <main>
    <h1>"Rough Out, Polished Back"</h1>
    <button disabled={not desk.can_undo} on.click={desk.undo_step()}>
      <Icon name={icons.undo_2}/>"Undo"
    </button>
    <button disabled={not desk.can_redo} on.click={desk.redo_step()}>
      <Icon name={icons.redo_2}/>"Redo"
    </button>
    <tabs.Tabs
      id="steps"
      aria-label="Steps"
      items={Step.all}
      selected={@step}
      on.select={@step = value}
    >
      view label(it) { {it.label} }
    </tabs.Tabs>
    <tabs.Panel id="steps">
      match @step {
        :stones => <StonesStep/>
        :pairing => <PairingStep/>
        :report => <ReportStep/>
      }
    </tabs.Panel>
    <toasts.ToastList/>
  </main>
}
