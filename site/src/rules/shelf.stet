// All of the digger's parcels, as they're saved in the browser or in a file.
import json { Json }
import unicode
import ./example { example_parcel }
import ./parcel { Parcel }
import ./recovery { is_all_read }

// The parcel was opened from a copy that had more in it than the page could read.
pub type Flaw = partly_read

pub data Folder {
  key id: Text,
  name: Text,
  parcel: Parcel,
  // It's warned of until the digger dismisses it.
  flaw: Flaw? = none,
  is_example: Bool = false,
}

// Text that couldn't be read is saved along with the parcels, so one write keeps both or neither.
pub data Shelf { folders: List<Folder>, unread: List<Text> = [] }

pub Flaw is Json
pub Folder is Json
pub Shelf is Json

pub fn example_folder(id: Str) -> Folder {
  Folder { id, name: "Example from Ratnapura", parcel: example_parcel(), is_example: true }
}

pub fn first_shelf() -> Shelf { Shelf { folders: [example_folder("example")] } }

pub fn Shelf.find(self, id: Str) -> edit Folder? {
  @folders[try @folders.find_where(folder => folder.id == id)]
}

// Adds a folder unless it's already here. If another has its id, it gets a new one.
pub fn Shelf.put(edit self, folder: Folder) {
  claim every other in old @folders { @folders.has(other) }
  claim has_parcel(self, folder)
  claim @unread == old @unread

  var added = copy folder
  while @folders.first_where(other => other.id == added.id) is some(other) {
    if other == added { return }
    added.id += "+"
  }

  @folders.push(added)
}

// Adds whatever the other shelf has that this one doesn't.
pub fn Shelf.absorb(edit self, other: Shelf) {
  claim every folder in old @folders + other.folders { has_parcel(self, folder) }
  claim every text: Text {
    @unread.has(text) == (old @unread.has(text) or other.unread.has(text))
  }

  for at, folder in other.folders {
    invariant every it in old @folders + other.folders[..at] { has_parcel(self, it) }

    @put(folder)
  }

  @unread.append(other.unread.filter(text => not @unread.has(text)))
}

spec fn has_parcel(shelf: Shelf, folder: Folder) -> Bool {
  any it in shelf.folders { it.name == folder.name and it.parcel == folder.parcel }
}

// Nobody enters this many stones, so only a damaged file counts higher.
const max_number = 1_000_000_000

// Reads the text of a file that "Save a copy" wrote. The name and the numbers are checked here, and
// not by the types, since a parcel that's already saved with others has to stay readable.
pub fn read_copy(text: Str) -> Folder? {
  claim if result is some(it) {
    not unicode.trim(it.name).is_empty()
      and (every number, _ in it.parcel.rough { number >= 1 })
      and (every number, _ in it.parcel.polished { number >= 1 })
      and (every number, _ in it.parcel.lots { number >= 1 })
  }

  folder = try json.try_decode<Folder>(text)
  parcel = folder.parcel
  counters = [parcel.next_rough, parcel.next_polished, parcel.next_lot]
  is_sound = counters.all(next => 1 <= next <= max_number)
    and (parcel.rough.keys() + parcel.polished.keys() + parcel.lots.keys()).all(
      number => number >= 1
    )
    and not unicode.trim(folder.name).is_empty()
  if not is_sound { return none }
  Folder { ..folder, flaw: if is_all_read<Folder>(text) { none } else { :partly_read } }
}
