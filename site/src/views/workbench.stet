// One parcel, and the three steps that it goes through.
import icons { Icon }
import widgets/tabs
import ../desk
import ../rules/shelf { Folder }
import ../store/editing
import ../store/history
import ./pairing_step { PairingStep }
import ./parcel_menu { ParcelMenu }
import ./report_step { ReportStep }
import ./stones_step { StonesStep }

table Step | label: Str {
  stones   | "Stones"
  pairing  | "Pairing"
  report   | "Yields"
}

pub view Workbench(folder: Folder, on.start) {
  live has_both_lists = not desk.parcel.rough.is_empty() and not desk.parcel.polished.is_empty()
  var step: Step = if @has_both_lists { :pairing } else { :stones }

  <div class="toolbar">
    <ParcelMenu folder={folder} on.start={on.start()}/>
    <tabs.Tabs
      id="steps"
      aria-label="Steps"
      items={Step.all}
      selected={@step}
      on.select={@step = value}
    >
      view label(it) {
        <span class="step" data-number={Int(it) + 1} aria-hidden="true"></span>{it.label}
      }
    </tabs.Tabs>
    <div class="history">
      <button
        class="ghost icon"
        aria-label="Undo"
        data-tip="Undo"
        disabled={not history.can_undo}
        on.click={editing.undo_step()}
      >
        <Icon name={icons.undo_2}/>
      </button>
      <button
        class="ghost icon"
        aria-label="Redo"
        data-tip="Redo"
        disabled={not history.can_redo}
        on.click={editing.redo_step()}
      >
        <Icon name={icons.redo_2}/>
      </button>
    </div>
  </div>
  <tabs.Panel id="steps">
    match @step {
      :stones => {
        <StonesStep/>
        if @has_both_lists { <Onward on.go={@step = :pairing}>"Pair them up"</Onward> }
      }
      :pairing if @has_both_lists => {
        <PairingStep/>
        <Onward on.go={@step = :report}>"See yields and questions"</Onward>
      }
      :pairing => {
        <div class="empty">
          <p>
            "Pairing needs both lists: the rough that went out, and the polished stones that came back."
          </p>
          <button on.click={@step = :stones}>"Enter the stones"</button>
        </div>
      }
      :report => <ReportStep parcel_name={folder.name}/>
    }
  </tabs.Panel>
}

view Onward(on.go, children: view()) {
  <p class="onward">
    <button
      on.click={
        on.go()
        Window.scroll_into_view("steps")
      }
    >
      children()<Icon name={icons.arrow_right}/>
    </button>
  </p>
}
