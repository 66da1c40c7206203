// Damage to what's saved costs the digger only the parcel that it's in, and he keeps that one's
// text.
import json
import test_tabs { BrowserTab, css, open_tab, role }
import ./rules/samples { gem, parcel_of }

with test_tabs

// A 3.00 ct piece that's confirmed to have given 1.20 and 1.80 ct.
fn folder_text(name: Str) -> Text {
  var parcel = parcel_of([gem(300)], [gem(120), gem(180)])
  for number in 1..=2 {
    parcel.confirm(number, 1) catch _ { panic("the pair is impossible") }
  }

  json.encode(Folder { id: name.lower_ascii(), name, parcel })
}

fn overweight(text: Str) -> Text { text.replace(`"weight":180`, `"weight":181`) }

fn shelf_of(folders: [Text]) -> Text { `{"folders":[` + folders.join(",") + "]}" }

fn open_with(saved: Str) -> BrowserTab {
  tab = open_tab("/")
  tab.store(:unsent, "parcels", saved)
  tab.reload()
  tab
}

fn listed_parcels(tab: BrowserTab) -> List<Text> {
  tab.click(css(".parcel-name"))
  names = tab.texts(css("[role=menuitemradio]"))
  tab.press("escape")
  names
}

// What the notice's file holds, or none if there's no notice.
fn unread_file(tab: BrowserTab) -> Text? {
  if not tab.is_visible(role(:alert)) { return none }
  expect tab.has_text(role(:alert), "couldn't be read")
  tab.click("Save the unread text")
  (try tab.downloads().last()).text()
}

fn discard_unread_text(tab: BrowserTab, answer: Str) {
  tab.click("Discard it…")
  tab.click(answer)
}

test "a sound parcel opens beside a damaged one, whose text stays until it's discarded" {
  set_time_limit(120s)
  april = overweight(folder_text("April"))
  tab = open_with(shelf_of([folder_text("March"), april]))
  expect listed_parcels(tab) == ["March"] and unread_file(tab) == april

  tab.click("Stones")
  tab.click("Add rough")
  tab.type("Weight in carats", "4")
  tab.click("Done")
  discard_unread_text(tab, "Cancel")
  tab.reload()
  expect tab.texts(css("ul.rough .verdict")) == ["100.0% yield", "No stone matched"]
  expect unread_file(tab) == april

  discard_unread_text(tab, "Discard")
  tab.reload()
  expect listed_parcels(tab) == ["March"] and unread_file(tab) is none
  expect tab.texts(css("ul.rough .verdict")) == ["100.0% yield", "No stone matched"]
}

test "if none of the text can be read, the example opens and the text outlasts a change" {
  tab = open_with("\{")
  expect listed_parcels(tab) == ["Example from Ratnapura"] and tab.is_visible(role(:alert))
  tab.click("Confirm P1 is from R4")
  tab.reload()
  expect tab.is_visible("2 of 8 polished stones confirmed") and unread_file(tab) == "\{"
}
