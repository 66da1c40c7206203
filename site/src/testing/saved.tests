// For page tests: puts parcels in the browser for the page to find, and reads back what it saved.
import json
import test_tabs { BrowserTab, open_tab }
import ../rules/parcel { Parcel }
import ../rules/shelf { Folder, Shelf }

pub fn shelf_text(parcel: Parcel) -> Text {
  json.encode(Shelf { folders: [Folder { id: "a", name: "Trial", parcel }] })
}

pub fn open_saved(text: Str) -> BrowserTab {
  tab = open_tab("/")
  tab.store(:unsent, "parcels", text)
  tab.reload()
  tab
}

pub fn open_parcel(parcel: Parcel) -> BrowserTab { open_saved(shelf_text(parcel)) }

// Saves as another tab would. A tab that's frozen in the background doesn't hear of that.
pub fn save_elsewhere(tab: BrowserTab, newest: Parcel, is_heard: Bool = true) {
  tab.store(:unsent, "parcels", shelf_text(newest), is_heard: is_heard)
}

pub fn saved_parcel(tab: BrowserTab) -> Parcel? {
  shelf = try json.try_decode<Shelf>(try tab.stored(:unsent, "parcels"))
  (try shelf.folders.first()).parcel
}
