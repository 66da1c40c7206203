import ./recovery { read_shelf }
import ./samples { drawn_with_lot, gem, with_some_handed_back }

fn copy_with(next_rough: Int, next_polished: Int) -> Folder? {
  counters = "\"next_rough\":{next_rough},\"next_polished\":{next_polished}"
  read_copy(`{"id":"x","name":"Copy","parcel":{` + counters + "}}")
}

expect copy_with(1, 1) is not none and copy_with(5000, 9000) is not none
expect read_copy(`{"id":"x","name":"Copy","parcel":{"next_lot":9223372036854775807}}`) is none

test "a copy that opens can take more stones, and numbers them from 1 up" (
  rough: Int,
  polished: Int,
) {
  var parcel = copy (copy_with(each(1, rough), each(1, polished)) else return).parcel
  for _ in 0..3 {
    expect parcel.add_rough(gem(500)) >= 1 and parcel.add_polished(gem(200), :oval) >= 1
  }
}

fn drawn_folder(seed: Int) -> Folder {
  Folder { id: "x", name: "March", parcel: with_some_handed_back(drawn_with_lot(seed), seed) }
}

test "a sound copy reads back as it was, and one with any field misspelled or added never does" {
  set_time_limit(120s)
  for seed in 0..60 {
    folder = drawn_folder(seed)
    text = json.encode(folder)
    expect read_copy(text) == folder and read_copy(json.pretty(text)) == folder
    for at in 0..text.size {
      if text[at..].starts_with(`":`) and read_copy("{text[..at]}x{text[at..]}") is some(opened) {
        expect opened.flaw == :partly_read
      }

      if text[at] == '{' {
        added = text[..=at] + `"price":5,` + text[at + 1..]
        expect read_copy(added) == Folder { ..folder, flaw: :partly_read }
      }
    }
  }
}

test "a copy opens just if it has a name, and its piece, stone and lot are numbered from 1 up" {
  name = each("March", " a ", "", "  ", "\t\n", "\u{a0}\u{3000}")
  (piece, stone, lot) = (each(-1, 0, 1), each(-1, 0, 1), each(-1, 0, 1))
  sapphire = gem(100)
  text = json.fill(
    `{"id":"x","name":?,"parcel":{"next_rough":3,"next_polished":2,"next_lot":2,"rough":[[?,?],[2,?]],"polished":[[?,{"cut":"oval","stone":?}]],"lots":[[?,{"pieces":[?,2],"sharing":[[?,2]]}]]}}`,
    name,
    piece,
    sapphire,
    sapphire,
    stone,
    sapphire,
    lot,
    piece,
    stone,
  )
  expect (read_copy(text) is not none) == (name.contains("a") and (piece, stone, lot) == (1, 1, 1))

  // One that's already saved in the browser still opens there.
  expect read_shelf(`{"folders":[` + text + "]}").folders.map(it => it.name) == [name]
}
