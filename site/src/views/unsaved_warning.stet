// Stays in sight, above any form, for as long as this tab has a change that isn't saved.
import browser
import icons { Icon }
import ../store/saving
import ./parcel_files { save_copy }

pub view UnsavedWarning() {
  if not saving.is_unsaved { return }
  <div>
    <div class="alert warning unsaved" popover="manual" on.mount={stay_on_top(element)}>
      <p role="alert">
        <strong>"Your changes aren't saved. "</strong>
        if saving.is_overtaken {
          "Another tab has saved since, so this one can't. Save a copy and reload, then open the copy."
        } else {
          "Save a copy to keep them. If storage is full, delete an old parcel in this tab to make room."
        }
      </p>
      <div class="row">
        for folder in saving.unsaved_folders {
          <button class="small" on.click={save_copy(folder)}>
            <Icon name={icons.download}/><span>"Save a copy of “{folder.name}”"</span>
          </button>
        }
      </div>
    </div>
  </div>
}

// The style sheets are told its height, so that it covers nothing.
fn stay_on_top(element: HTMLElement) {
  Window.show_above_modals(element)
  ResizeObserver(_ => {
    height = element.get_bounding_client_rect().height
    document.document_element.style.set_property("--measured-warning", "{height}px")
  }).observe(element)
}
