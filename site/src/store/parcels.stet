// The saved parcels, and which of them this tab has open.
import page
import storage
import ../rules/parcel { Parcel }
import ../rules/shelf { Flaw, Folder, Shelf, example_folder }
import ./history
import ./saving { save }

live open_id = storage.slot("open-parcel", "", area: :session, shows_notice: false)

pub live folders = saving.shelf.folders
pub live current = @folders.first_where(it => it.id == @open_id.value) else @folders.last()

// A tab that's new, or whose parcel was deleted, goes to the newest parcel. It then stays there
// even if another tab adds one.
task stay_on_parcel {
  restart on @current?.id

  if @current is some(folder) { @open_id.set(folder.id) }
}

pub fn open(id: Str) {
  if @current?.id != id { history.forget() }
  @open_id.set(id)
}

pub fn add(name: Str, parcel: Parcel, flaw: Flaw? = none) {
  shelve(Folder { id: page.uuid(), name, parcel, flaw })
}

pub fn add_example() { shelve(example_folder(page.uuid())) }

fn shelve(folder: Folder) {
  save(folder.id, shelf => shelf.folders.push(folder))
  history.forget()
  @open_id.set(folder.id)
}

// Adds what was found elsewhere in storage, without opening any of it.
internal fn absorb(found: Shelf) { save(none, shelf => shelf.absorb(found)) }

pub fn rename(id: Str, name: Str) {
  save(id, shelf => if edit shelf.find(id) is some(folder) { folder.name = name })
}

pub fn dismiss_flaw(id: Str) {
  save(id, shelf => if edit shelf.find(id) is some(folder) { folder.flaw = none })
}

pub fn discard(id: Str) {
  save(none, shelf => shelf.folders.retain(folder => folder.id != id))
  history.forget()
}
