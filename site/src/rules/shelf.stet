// All of the digger's parcels, as they're saved in the browser or in a file.
import json { Json }
import ./example { example_parcel }
import ./parcel { Parcel }

pub data Folder { key id: Text, name: Text, parcel: Parcel, is_example: Bool = false }
pub data Shelf { folders: List<Folder> }

pub Folder is Json
pub Shelf is Json

pub fn example_folder(id: Str) -> Folder {
  Folder { id, name: "Example from Ratnapura", parcel: example_parcel(), is_example: true }
}

pub fn first_shelf() -> Shelf { Shelf { folders: [example_folder("example")] } }

pub fn Shelf.find(self, id: Str) -> edit Folder? {
  @folders[try @folders.find_where(folder => folder.id == id)]
}

// Nobody enters this many stones, so only a damaged file counts higher.
const max_number = 1_000_000_000

// Reads the text of a file that "Save a copy" wrote.
pub fn read_copy(text: Str) -> Folder? {
  folder = try json.try_decode<Folder>(text)
  counters = [folder.parcel.next_rough, folder.parcel.next_polished]
  if counters.all(next => 1 <= next <= max_number) { folder } else { none }
}
