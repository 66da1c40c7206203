import ./samples { drawn_parcel, gem, parcel_of }
import ./stone { Stone }

fn folder(name: Str, seed: Int) -> Folder { Folder { id: name, name, parcel: drawn_parcel(seed) } }

test "a sound shelf reads back as it was saved, whatever is written in it" (
  seed: Int,
  words: Text,
) {
  text = each(words, `{"id":"x","name":"x","parcel":{},"is_example":false}`)
  noted = Folder { id: "b", name: text, parcel: parcel_of([Stone { ..gem(500), note: text }], []) }
  shelf = Shelf { folders: [folder("a", seed), noted], unread: each([], [text]) }
  expect read_shelf(json.encode(shelf)) == shelf

  // Without its last byte, the parcels have to be found by their ends.
  cut_short = json.encode(shelf).trim_suffix("}")
  expect read_shelf(cut_short) == Shelf { ..shelf, unread: [cut_short] }
}

// Every parcel that the damage missed opens. One that it hit is kept as text, unless that's still
// a whole parcel, and so is the text that was unread before.
fn expect_nothing_lost(saved: Shelf, at: Int, size: Int, junk: Str) {
  sound = json.encode(saved)
  (from, to) = (at % sound.size, min(at % sound.size + size, sound.size))
  text = sound[..from] + junk + sound[to..]
  shelf = read_shelf(text)
  for it in saved.folders {
    start = sound.bytes.find_bytes(json.encode(it)) else panic("it wasn't saved")
    end = start + json.encode(it).size
    if to <= start or end <= from {
      expect shelf.folders.any(other => other.name == it.name and other.parcel == it.parcel)
    } else if start < from and to < end {
      hit = sound[start..from] + junk + sound[to..end]
      expect is_all_read<Folder>(hit) or shelf.unread.any(kept => kept.contains(hit.trim()))
    }
  }

  if to <= (sound.bytes.find_bytes(`"Earlier"`) else 0) {
    expect shelf.unread.any(kept => kept.contains("Earlier"))
  }

  expect is_all_read<Shelf>(text)
    or shelf.unread.any(kept => kept == text or not saved.unread.has(kept))
  expect read_shelf(json.encode(shelf)) == shelf
}

fn three_parcels(seed: Int) -> Shelf {
  Shelf { folders: List.filled_by(3, at => folder("{at}", seed +% at)), unread: ["Earlier"] }
}

test "damage to any one byte loses nothing else" {
  set_time_limit(120s)
  shelf = three_parcels(1)
  for at in 0..json.encode(shelf).size {
    for junk in ["", "x", "9", "\"", "}"] { expect_nothing_lost(shelf, at, 1, junk) }
  }
}

test "nor does a longer stretch of damage, or a text that's cut short" (
  seed: Int,
  at: u16,
  size: u8,
  junk: Text,
) {
  expect_nothing_lost(three_parcels(seed), at, each(Int(size), 100_000), junk)
}

test "a parcel with a field that isn't known still opens, and its text is kept" {
  text = `{ "id": "a", "name": "March", "parcel": { "polishex": [] } }`
  shelf = read_shelf(`{ "folders": [` + text + "] }")
  expect shelf.folders.map(it => it.name) == ["March"] and shelf.unread == [text]
}

test "two parcels that have come to share an id can each be opened" {
  (first, second) = (folder("a", 1), Folder { ..folder("b", 2), id: "a" })
  shelf = read_shelf(json.encode(Shelf { folders: [first, second] }))
  expect shelf.folders.map(it => shelf.find(it.id)?.name) == [some("a"), some("b")]
}

test "the example stands in after damage, and not after the digger has deleted every parcel" {
  expect read_shelf(`{"folders":[7]}`) == Shelf { ..first_shelf(), unread: ["7"] }
  expect read_shelf(`{"folders":[],"unread":["7"]}`) == Shelf { folders: [], unread: ["7"] }
}
