// All of the digger's parcels, as they're saved in the browser.
import json { Json }
import ./example { example_parcel }
import ./parcel { Parcel }

// What was wrong with the copy that a parcel was opened from: it had more in it than the page could
// read. A Bool would be written into every saved parcel and copy, even when false. An optional case
// is only written while there's a flaw, so a sound parcel's text has no such field.
pub type Flaw = partly_read

// `id` must stay first and `is_example` last. Fields are saved in this order, and recovery.stet
// finds a sound folder in damaged text by those two.
pub data Folder {
  key id: Text,
  name: Text,
  parcel: Parcel,
  // It's warned of until the digger dismisses it.
  flaw: Flaw? = none,
  is_example: Bool = false,
}

// Text that couldn't be read is saved along with the parcels, so one write keeps both or neither.
pub data Shelf { folders: List<Folder>, unread: List<Text> = [] }

pub Flaw is Json
pub Folder is Json
pub Shelf is Json

pub fn example_folder(id: Str) -> Folder {
  Folder { id, name: "Example from Ratnapura", parcel: example_parcel(), is_example: true }
}

pub fn first_shelf() -> Shelf { Shelf { folders: [example_folder("example")] } }

pub fn Shelf.find(self, id: Str) -> edit Folder? {
  @folders[try @folders.find_where(folder => folder.id == id)]
}

// Adds a folder unless it's already here. If another has its id, it gets a new one.
pub fn Shelf.put(edit self, folder: Folder) {
  claim every other in old @folders { @folders.has(other) }
  claim has_parcel(self, folder)
  claim @unread == old @unread

  var added = copy folder
  while @folders.first_where(other => other.id == added.id) is some(other) {
    if other == added { return }
    added.id += "+"
  }

  @folders.push(added)
}

// Adds whatever the other shelf has that this one doesn't.
pub fn Shelf.absorb(edit self, other: Shelf) {
  claim every folder in old @folders + other.folders { has_parcel(self, folder) }
  claim every text: Text {
    @unread.has(text) == (old @unread.has(text) or other.unread.has(text))
  }

  for at, folder in other.folders {
    invariant every it in old @folders + other.folders[..at] { has_parcel(self, it) }

    @put(folder)
  }

  @unread.append(other.unread.filter(text => not @unread.has(text)))
}

spec fn has_parcel(shelf: Shelf, folder: Folder) -> Bool {
  any it in shelf.folders { it.name == folder.name and it.parcel == folder.parcel }
}
