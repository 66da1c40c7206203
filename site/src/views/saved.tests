// Puts a parcel in the browser for the page to find, and reads back what the page has saved.
import json
import test_tabs { BrowserTab, open_tab }
import ../rules/parcel { Parcel }
import ../rules/shelf { Folder, Shelf }

pub fn shelf_text(parcel: Parcel) -> Text {
  json.encode(Shelf { folders: [Folder { id: "a", name: "Trial", parcel }] })
}

pub fn open_parcel(parcel: Parcel) -> BrowserTab {
  tab = open_tab("/")
  tab.store(:unsent, "parcels", shelf_text(parcel))
  tab.reload()
  tab
}

pub fn saved_parcel(tab: BrowserTab) -> Parcel? {
  shelf = try json.try_decode<Shelf>(try tab.stored(:unsent, "parcels"))
  (try shelf.folders.first()).parcel
}
