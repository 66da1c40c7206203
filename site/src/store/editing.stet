// Changes to the open parcel, and taking them back.
import widgets/toasts
import ../rules/parcel { Parcel }
import ../rules/shelf { Folder }
import ./history
import ./parcels
import ./saving { save }

// Every change to the open parcel comes through here, as one step for Undo. It's made to the newest
// saved parcel, and one that fails leaves nothing half done. That parcel may not be what's on the
// screen, so report a change from its result. That's none if the parcel has gone.
pub fn change<R: Owned, E>(make_change: pure fn(edit Parcel) -> R fails E) -> ignorable R? fails E {
  id = copy (try parcels.current?.id)
  made = save(id, shelf => {
    edit folder = try shelf.find(id)
    var next = copy folder.parcel
    answer = make_change(edit next)
    before = if next == folder.parcel { none } else { some(replace(edit folder.parcel, next)) }
    some((answer, before))
  })

  (answer, before) = take made else {
    toasts.show("Another tab has deleted that parcel, so nothing was changed.", kind: :warning)
    return none
  }

  if before is some(parcel) { history.record(parcel) }
  some(answer)
}

pub fn undo_step() {
  shown = copy (parcels.current else return)
  var parcel = copy shown.parcel
  if history.go_back(edit parcel) { restore(shown, parcel) }
}

pub fn redo_step() {
  shown = copy (parcels.current else return)
  var parcel = copy shown.parcel
  if history.go_forward(edit parcel) { restore(shown, parcel) }
}

// A tab that was frozen in the background may not have heard of another tab's save. Its history is
// then from before that work, so it's dropped.
fn restore(shown: Folder, parcel: Parcel) {
  is_restored = save(shown.id, shelf => {
    edit saved = shelf.find(shown.id) else return false
    if saved.parcel != shown.parcel { return false }
    saved.parcel = parcel
    true
  })

  if is_restored { return }
  history.forget()
  toasts.show("Another tab has changed this parcel, so it was left as it is.", kind: :warning)
}
