// Saved text that couldn't be read, which is kept until the digger discards it.
import ../rules/recovery { recovered }
import ./parcels
import ./saving { save }

pub live texts = saving.shelf.unread

// Only these go, since more may have been found while the digger was being asked.
pub fn discard(unwanted: [Text]) {
  save(none, shelf => shelf.unread.retain(text => not unwanted.has(text)))
}

// Earlier versions of the page moved a saved text here, whole, if any of it couldn't be read.
const hidden_key = "parcels.unread"

// This file starts after parcels.stet, which it imports, so the tab has already chosen its parcel.
task bring_back_hidden {
  parcels.absorb(recovered(Storage.get(:unsent, hidden_key) else return))
  if not saving.is_unsaved { _ = Storage.set(:unsent, hidden_key, none) }
}
