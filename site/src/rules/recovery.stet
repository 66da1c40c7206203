// Reads the browser's saved text a parcel at a time, so that damage to one doesn't cost the others.
import json { Json }
import ./shelf { Folder, Shelf, first_shelf }

// A shelf whose folders haven't been read yet.
data Entries { folders: List<json.RawJson>, unread: List<Text> = [] }
Entries is Json

// The example stands in if damage has left no parcel.
pub fn read_shelf(text: Str) -> Shelf {
  shelf = recovered(text)
  if shelf.folders.is_empty() and not is_all_read<Shelf>(text) {
    return Shelf { ..first_shelf(), unread: shelf.unread }
  }

  shelf
}

// Every parcel in the text that can be read, and the text of all that can't.
pub fn recovered(text: Str) -> Shelf {
  entries = json.try_decode<Entries>(text)
  parts = entries?.folders.map(it => Text(it.text())) else [text]

  var shelf = Shelf { folders: [] }
  for folder in parts.flat_map(part => folders_in(part)) { shelf.put(folder) }
  shelf.unread = if entries is some(it) and is_all_read<Entries>(text) {
    it.unread + parts.filter(part => not is_all_read<Folder>(part))
  } else {
    [text]
  }

  shelf
}

// A field with a damaged name is skipped, so a parcel may open without all of its text being read.
pub fn is_all_read<T: Json + Owned>(text: Str) -> Bool {
  _ = json.decode_strict<T>(text) catch _ { return false }
  true
}

// A folder is saved with these as its first and last fields. Neither can be part of a name or a
// note, where quotes are escaped.
const first_field = `{"id":`
const last_field = `"is_example":`

// One lost quote makes a whole text invalid as JSON, so sound folders are then found by their ends.
fn folders_in(text: Str) -> List<Folder> {
  if json.try_decode<Folder>(text) is some(folder) { return [folder] }

  text.split_text(first_field).filter_map(stretch => {
    (fields, rest) = stretch.cut_text(last_field)
    (last_value, _) = (try rest).cut('}')
    json.try_decode<Folder>("{first_field}{fields}{last_field}{last_value}}")
  })
}
