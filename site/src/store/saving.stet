// Keeps the shelf in the browser's storage, and keeps track of the saves that fail.
import storage
import ../rules/recovery { read_shelf }
import ../rules/shelf { Shelf, first_shelf }
import ./history

const parcels_key = "parcels"

live slot = storage.slot(
  parcels_key,
  first_shelf(),
  from_text: read_any,
  area: :unsent,
  shows_notice: false,
  on.outside_change: history.forget(),
)

// No text is refused, since the slot would then save over it.
fn read_any(text: Str) -> Shelf? { read_shelf(text) }

internal live shelf = @slot.value

// What this tab has changed since it last managed to save.
data Backlog {
  ids: Set<Text> = Set(),
  // What was in storage when the first of those saves failed.
  stored: Text?,
  is_overtaken: Bool = false,
}

var backlog: Backlog? = none

pub live is_unsaved = @slot.has_failed
pub live unsaved_folders = @shelf.folders.filter(folder => @backlog?.ids.has(folder.id) else false)

// Another tab has saved meanwhile. The slot won't erase that, so it can't save until a reload.
pub live is_overtaken = @backlog?.is_overtaken else false

live other_tabs = storage.watch(parcels_key, on.outside_change: look_for_other_saves())

fn look_for_other_saves() {
  if edit @backlog is some(it) {
    it.is_overtaken = Storage.get(:unsent, parcels_key) != it.stored
  }
}

// Every save comes through here, with the id of any parcel that it may add or change.
internal fn save<R: Owned, E>(id: Str?, make_change: pure fn(edit Shelf) -> R fails E) -> R
    fails E {
  answer = @slot.change(newest => make_change(edit newest))
  if @slot.has_failed {
    var behind = @backlog.take() else Backlog { stored: Storage.get(:unsent, parcels_key) }
    if id is some(it) { behind.ids.add(it) }
    @backlog = behind
    look_for_other_saves()
  } else {
    @backlog = none
  }

  answer
}
