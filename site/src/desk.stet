// The parcel that's open, and what's worked out from it.
import extra/undo
import widgets/toasts
import ./drawing/gems { longest }
import ./rules/example { example_parcel }
import ./rules/parcel { Parcel }
import ./rules/ranking { rank }

pub var parcel = example_parcel()
pub live ranking = rank(@parcel)

// The length that fills a picture, so that all of a parcel's stones are drawn to one scale.
pub live span = longest(@parcel.rough.values() + @parcel.polished.values().map(gem => gem.stone))

var history = undo.History<Parcel>.new(max_steps: 100)

pub live can_undo = @history.can_undo()
pub live can_redo = @history.can_redo()

// Every change to the open parcel comes through here, as one step for Undo.
pub fn change<E>(make_change: pure fn(edit Parcel) fails E) fails E {
  var next = copy @parcel
  make_change(edit next)
  if next != @parcel { @history.record(replace(edit @parcel, next)) }
}

pub fn undo_step() { @history.undo(edit @parcel) }

pub fn redo_step() { @history.redo(edit @parcel) }

// Only pairs that the parcel allows are offered, so a refusal means that the screen was out of
// date.
pub fn confirm(pairs: [(Int, Int)]) {
  change(it => for (number, piece) in pairs { it.confirm(number, piece) }) catch _ {
    toasts.show("That pair is no longer possible, so nothing was changed.", kind: :warning)
  }
}

pub fn unpair(number: Int) { change(it => it.unpair(number)) }

pub fn set_aside(number: Int, piece: Int) { change(it => it.set_aside(number, piece)) }

pub fn reconsider(number: Int, piece: Int) { change(it => it.reconsider(number, piece)) }
