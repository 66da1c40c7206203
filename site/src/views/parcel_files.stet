// A copy of a parcel in a file, to keep safe or to move to another device.
import browser
import icons { Icon }
import uploads
import widgets/toasts
import ../rules/copies { copy_text, read_copy }
import ../rules/shelf { Folder }
import ../store/parcels

const max_file_bytes = 1_000_000

pub view ParcelFiles() {
  <div class="row">
    if parcels.current is some(folder) {
      <button class="ghost" on.click={save_copy(folder)}>
        <Icon name={icons.download}/>"Save a copy"
      </button>
    }
    <uploads.FileButton
      class="ghost"
      accept=".json,application/json"
      multiple={false}
      on.files={for file in value { open_copy(file) }}
    >
      <Icon name={icons.folder_open}/>"Open a copy"
    </uploads.FileButton>
  </div>
}

pub fn save_copy(folder: Folder) {
  Files.download(File([copy_text(folder)], "{folder.name}.json"))
}

// The copy is added beside the other parcels, so opening an old one never overwrites newer work.
action open_copy(file: File) {
  queue if running

  text = if Files.size(file) <= max_file_bytes { await Files.read_text(file) } else { none }
  if text is some(saved) and read_copy(saved) is some(folder) {
    is_name_taken = parcels.folders.any(other => other.name == folder.name)
    name = if is_name_taken { "{folder.name} (copy)" } else { folder.name }
    parcels.add(name, folder.parcel, flaw: folder.flaw)
    if folder.flaw is none {
      toasts.show("Opened “{folder.name}”.", kind: :success)
    } else {
      Window.scroll_into_view("flaws")
    }
  } else {
    toasts.show("That file isn't a parcel that this page can read.", kind: :error)
  }
}
