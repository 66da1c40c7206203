// The page never shows an unsaved change without a warning.
import json
import test_tabs { BrowserTab, css, open_tab, wait }
import ../rules/samples { sapphires }
import ../rules/shelf { Folder, Shelf }

with test_tabs

const warning = ".unsaved"

// March is the newer parcel, so it's the one that opens.
fn open_march() -> BrowserTab {
  folders = ["Old", "March"].map(name => Folder { id: name, name, parcel: sapphires([900], []) })
  tab = open_tab("/")
  tab.store(:unsent, "parcels", json.encode(Shelf { folders }))
  tab.reload()
  tab
}

fn choose(tab: BrowserTab, item: Str) {
  tab.click(css(".parcel-name"))
  tab.click(item)
}

fn enter(tab: BrowserTab, weight: Str) {
  tab.type("Weight in carats", weight)
  tab.press_in("Weight in carats", "enter")
}

fn add_piece(tab: BrowserTab, weight: Str) {
  tab.click("Add rough")
  enter(tab, weight)
  tab.click("Done")
}

fn copied_weights(tab: BrowserTab, button: Str) -> List<Int>? {
  tab.click(button)
  folder = try json.try_decode<Folder>((try tab.downloads().last()).text())
  folder.parcel.rough.values().map(piece => Int(piece.weight))
}

test "the warning stays while storage is full, and the next change after that saves everything" {
  set_time_limit(120s)
  tab = open_march()
  tab.set_storage_full(true)
  tab.click("Add rough")
  expect not tab.is_visible(css(warning))
  for weight in ["1", "2"] {
    enter(tab, weight)
    expect tab.has_text(css("dialog {warning}"), "Your changes aren't saved.")
  }

  tab.click("Done")
  wait(1m)
  expect tab.has_text(css(warning), "Save a copy to keep them") and not tab.is_visible("Dismiss")
  expect copied_weights(tab, "Save a copy") == [900, 100, 200]

  tab.set_storage_full(false)
  add_piece(tab, "3")
  expect not tab.is_visible(css(warning))
  tab.reload()
  expect tab.texts(css(".total"))[0] == "4 rough pieces, 15.00 ct"
}

test "once another tab has saved, the warning says to save a copy and reload" {
  set_time_limit(120s)
  (first, second) = (open_march(), open_tab("/"))
  choose(second, "Old")
  first.set_storage_full(true)
  add_piece(first, "1")
  first.set_storage_full(false)
  choose(second, "Delete…")
  second.click("Delete")
  for weight in ["2", "3"] {
    expect first.has_text(css(warning), "Save a copy and reload")
    add_piece(first, weight)
  }

  expect first.has_text(css(warning), "Save a copy and reload")
  expect not second.is_visible(css(warning))
  expect copied_weights(first, "Save a copy") == [900, 100, 200, 300]

  first.reload()
  first.click(css(".parcel-name"))
  expect first.texts(css("[role=menuitemradio]")) == ["March"]
  expect not first.is_visible(css(warning))
}
