// One parcel in a file, as "Save a copy" writes it and "Open a copy" reads it.
import json
import unicode
import ./recovery { is_all_read }
import ./shelf { Folder }

// A flaw is about the copy that this parcel came from, so a new copy doesn't carry it.
pub fn copy_text(folder: Folder) -> Text { json.encode(Folder { ..folder, flaw: none }) }

// Nobody enters this many stones, so only a damaged file counts higher.
const max_number = 1_000_000_000

// The name and the numbers are checked here, and not by the types, since a parcel that's already
// saved with others has to stay readable.
pub fn read_copy(text: Str) -> Folder? {
  claim if result is some(it) {
    not unicode.trim(it.name).is_empty()
      and (every number, _ in it.parcel.rough { number >= 1 })
      and (every number, _ in it.parcel.polished { number >= 1 })
      and (every number, _ in it.parcel.lots { number >= 1 })
  }

  folder = try json.try_decode<Folder>(text)
  parcel = folder.parcel
  counters = [parcel.next_rough, parcel.next_polished, parcel.next_lot]
  is_sound = counters.all(next => 1 <= next <= max_number)
    and (parcel.rough.keys() + parcel.polished.keys() + parcel.lots.keys()).all(
      number => number >= 1
    )
    and not unicode.trim(folder.name).is_empty()
  if not is_sound { return none }
  Folder { ..folder, flaw: if is_all_read<Folder>(text) { none } else { :partly_read } }
}
