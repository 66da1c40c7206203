// The saved parcels, and which of them this tab has open.
import page
import storage
import extra/undo
import widgets/toasts
import ./rules/parcel { Parcel }
import ./rules/recovery { read_shelf, recovered }
import ./rules/shelf { Flaw, Folder, Shelf, example_folder, first_shelf }

// Undo is for the open parcel, and is forgotten when another tab saves, so it can't erase that
// work.
var history = undo.History<Parcel>.new(max_steps: 100)

const parcels_key = "parcels"

live slot = storage.slot(
  parcels_key,
  first_shelf(),
  from_text: read_any,
  area: :unsent,
  shows_notice: false,
  on.outside_change: @history.clear(),
)

// No text is refused, since the slot would then save over it.
fn read_any(text: Str) -> Shelf? { read_shelf(text) }

live open_id = storage.slot("open-parcel", "", area: :session, shows_notice: false)

pub live folders = @slot.value.folders
pub live current = @folders.first_where(it => it.id == @open_id.value) else @folders.last()
pub live unread = @slot.value.unread
pub live can_undo = @history.can_undo()
pub live can_redo = @history.can_redo()

// What this tab has changed since it last managed to save.
data Backlog {
  ids: Set<Text> = Set(),
  // What was in storage when the first of those saves failed.
  stored: Text?,
  is_overtaken: Bool = false,
}

var backlog: Backlog? = none

pub live is_unsaved = @slot.has_failed
pub live unsaved_folders = @folders.filter(folder => @backlog?.ids.has(folder.id) else false)

// Another tab has saved meanwhile. The slot won't erase that, so it can't save until a reload.
pub live is_overtaken = @backlog?.is_overtaken else false

live other_tabs = storage.watch(parcels_key, on.outside_change: look_for_other_saves())

fn look_for_other_saves() {
  if edit @backlog is some(it) {
    it.is_overtaken = Storage.get(:unsent, parcels_key) != it.stored
  }
}

// Every save comes through here, with the id of any parcel that it may add or change.
fn save<R: Owned, E>(id: Str?, make_change: pure fn(edit Shelf) -> R fails E) -> R fails E {
  answer = @slot.change(shelf => make_change(edit shelf))
  if @slot.has_failed {
    var behind = @backlog.take() else Backlog { stored: Storage.get(:unsent, parcels_key) }
    if id is some(it) { behind.ids.add(it) }
    @backlog = behind
    look_for_other_saves()
  } else {
    @backlog = none
  }

  answer
}

// A tab that's new, or whose parcel was deleted, goes to the newest parcel. It then stays there
// even if another tab adds one.
task stay_on_parcel {
  restart on @current?.id

  if @current is some(folder) { @open_id.set(folder.id) }
}

// Earlier versions of the page moved a saved text here, whole, if any of it couldn't be read.
const hidden_key = "parcels.unread"

task bring_back_hidden {
  found = recovered(Storage.get(:unsent, hidden_key) else return)
  save(none, shelf => shelf.absorb(found))
  if not @slot.has_failed { _ = Storage.set(:unsent, hidden_key, none) }
}

pub fn open(id: Str) {
  if @current?.id != id { @history.clear() }
  @open_id.set(id)
}

pub fn add(name: Str, parcel: Parcel, flaw: Flaw? = none) {
  shelve(Folder { id: page.uuid(), name, parcel, flaw })
}

pub fn add_example() { shelve(example_folder(page.uuid())) }

fn shelve(folder: Folder) {
  save(folder.id, shelf => shelf.folders.push(folder))
  @history.clear()
  @open_id.set(folder.id)
}

pub fn rename(id: Str, name: Str) {
  save(id, shelf => if edit shelf.find(id) is some(folder) { folder.name = name })
}

pub fn dismiss_flaw(id: Str) {
  save(id, shelf => if edit shelf.find(id) is some(folder) { folder.flaw = none })
}

pub fn discard(id: Str) {
  save(none, shelf => shelf.folders.retain(folder => folder.id != id))
  @history.clear()
}

// Only these texts go, since more may have been found while the digger was being asked.
pub fn discard_unread(texts: [Text]) {
  save(none, shelf => shelf.unread.retain(text => not texts.has(text)))
}

// Every change to the open parcel comes through here, as one step for Undo. It's made to the newest
// saved parcel, and one that fails leaves nothing half done. That parcel may not be what's on the
// screen, so report a change from its result. That's none if the parcel has gone.
pub fn change<R: Owned, E>(make_change: pure fn(edit Parcel) -> R fails E) -> ignorable R? fails E {
  id = copy (try @current?.id)
  made = save(id, shelf => {
    edit folder = try shelf.find(id)
    var next = copy folder.parcel
    answer = make_change(edit next)
    before = if next == folder.parcel { none } else { some(replace(edit folder.parcel, next)) }
    some((answer, before))
  })

  (answer, before) = take made else {
    toasts.show("Another tab has deleted that parcel, so nothing was changed.", kind: :warning)
    return none
  }

  if before is some(parcel) { @history.record(parcel) }
  some(answer)
}

pub fn undo_step() {
  shown = copy (@current else return)
  var parcel = copy shown.parcel
  if @history.undo(edit parcel) { restore(shown, parcel) }
}

pub fn redo_step() {
  shown = copy (@current else return)
  var parcel = copy shown.parcel
  if @history.redo(edit parcel) { restore(shown, parcel) }
}

// A tab that was frozen in the background may not have heard of another tab's save. Its history is
// then from before that work, so it's dropped.
fn restore(shown: Folder, parcel: Parcel) {
  is_restored = save(shown.id, shelf => {
    edit saved = shelf.find(shown.id) else return false
    if saved.parcel != shown.parcel { return false }
    saved.parcel = parcel
    true
  })

  if is_restored { return }
  @history.clear()
  toasts.show("Another tab has changed this parcel, so it was left as it is.", kind: :warning)
}
