// All of the digger's parcels, as they're saved in the browser or in a file.
import json { Json }
import ./example { example_parcel }
import ./parcel { Parcel }

pub data Folder { key id: Text, name: Text, parcel: Parcel, is_example: Bool = false }
pub data Shelf { folders: List<Folder> }

pub Folder is Json
pub Shelf is Json

pub fn example_folder(id: Str) -> Folder {
  Folder { id, name: "Example from Ratnapura", parcel: example_parcel(), is_example: true }
}

pub fn first_shelf() -> Shelf { Shelf { folders: [example_folder("example")] } }

pub fn Shelf.find(self, id: Str) -> edit Folder? {
  @folders[try @folders.find_where(folder => folder.id == id)]
}

// Reads the text of a file that "Save a copy" wrote.
pub fn read_copy(text: Str) -> Folder? { json.try_decode<Folder>(text) }
