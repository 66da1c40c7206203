// Damage to what's saved costs the digger only the parcel that it's in, and he keeps that one's
// text.
import json
import test_tabs { BrowserTab, css, open_tab, role }
import ../rules/samples { gem, parcel_of }
import ../rules/shelf { Folder }
import ../testing/saved { open_parcel, open_saved, shelf_text }
import ../testing/steps { add_stones, choose, delete_parcel, open_copy, start_parcel }

with test_tabs

// A 3.00 ct piece that's confirmed to have given 1.20 and 1.80 ct.
fn folder_text(name: Str) -> Text {
  var parcel = parcel_of([gem(300)], [gem(120), gem(180)])
  for number in 1..=2 {
    parcel.confirm(number, 1) catch _ { panic("the pair is impossible") }
  }

  json.encode(Folder { id: name.lower_ascii(), name, parcel })
}

fn overweight(text: Str) -> Text { text.replace(`"weight":180`, `"weight":181`) }

fn shelf_of(folders: [Text]) -> Text { `{"folders":[` + folders.join(",") + "]}" }

fn listed_parcels(tab: BrowserTab) -> List<Text> {
  tab.click(css(".parcel-name"))
  names = tab.texts(css("[role=menuitemradio]"))
  tab.press("escape")
  names
}

// What the notice's file holds, or none if there's no notice.
fn unread_file(tab: BrowserTab) -> Text? {
  if not tab.is_visible(role(:alert)) { return none }
  expect tab.has_text(role(:alert), "couldn't be read")
  tab.click("Save the unread text")
  (try tab.downloads().last()).text()
}

fn discard_unread_text(tab: BrowserTab, answer: Str) {
  tab.click("Discard it…")
  tab.click(answer)
}

test "a sound parcel opens beside a damaged one, whose text stays until it's discarded" {
  set_time_limit(120s)
  april = overweight(folder_text("April"))
  tab = open_saved(shelf_of([folder_text("March"), april]))
  expect listed_parcels(tab) == ["March"] and unread_file(tab) == april

  add_stones(tab, "rough", ["4"])
  discard_unread_text(tab, "Cancel")
  tab.reload()
  expect tab.texts(css("ul.rough .verdict")) == ["100.0% yield", "No stone matched"]
  expect unread_file(tab) == april

  discard_unread_text(tab, "Discard")
  tab.reload()
  expect listed_parcels(tab) == ["March"] and unread_file(tab) is none
  expect tab.texts(css("ul.rough .verdict")) == ["100.0% yield", "No stone matched"]
}

test "if none of the text can be read, the example opens and the text outlasts a change" {
  tab = open_saved("\{")
  expect listed_parcels(tab) == ["Example from Ratnapura"] and tab.is_visible(role(:alert))
  tab.click("Confirm P1 is from R4")
  tab.reload()
  expect tab.is_visible("2 of 8 polished stones confirmed") and unread_file(tab) == "\{"
}

// The ways that the page saves. Taken in this order, they leave the parcels as they were.
type Save = pairing | undo | rename | start_and_delete | open_copy

fn make_save(tab: BrowserTab, save: Save) {
  match save {
    :pairing => tab.click("Unpair P1")
    :undo => tab.click("Undo")
    :rename => {
      choose(tab, "Rename…")
      tab.click("Rename")
    }
    :start_and_delete => start_parcel(tab, "June")
    :open_copy => open_copy(tab, folder_text("June"))
  }

  if save is :start_and_delete | :open_copy { delete_parcel(tab) }
}

test "no save loses a sound parcel or a damaged one's text, whatever the damage" {
  set_time_limit(120s)
  (march, sound, may) = (folder_text("March"), folder_text("April"), folder_text("May"))
  april = each(
    overweight(sound),
    sound.replace("corundum", "corundun"),
    sound.replace(`"name":"April"`, `"name":"April`),
    sound.first_bytes(200),
    "null",
  )

  // The damage comes while the page is open, and the first save is made before it's heard of.
  tab = open_saved(shelf_of([march, may]))
  tab.store(:unsent, "parcels", shelf_of([march, april, may]), is_heard: false)
  for save in Save.all {
    make_save(tab, save)
    expect listed_parcels(tab) == ["March", "May"]
    expect (unread_file(tab) else "").contains(april)
  }

  tab.reload()
  expect (unread_file(tab) else "").contains(april)
  for (name, text) in [("March", march), ("May", may)] {
    choose(tab, name)
    tab.click("Save a copy")
    expect tab.downloads().last()?.text() == text
  }
}

test "a yes doesn't discard text that was damaged after the question was put" {
  tab = open_saved(shelf_of([folder_text("March"), "1"]))
  tab.click("Discard it…")
  tab.store(
    :unsent,
    "parcels",
    shelf_of([folder_text("March"), "1", "2"]),
    is_heard: each(true, false),
  )
  tab.click("Discard")
  expect unread_file(tab) == "2"
}

test "two tabs both keep the unread text as they save, and both lose the notice once it's discarded" {
  (first, second) = (open_saved(shelf_of([folder_text("March"), "1", "2"])), open_tab("/"))
  first.click("Unpair P1")
  second.click("Confirm P1 is from R1")
  expect unread_file(first) == "1\n\n2" and unread_file(second) == "1\n\n2"
  discard_unread_text(second, "Discard")
  expect unread_file(first) is none
}

test "a save that fails for lack of room leaves the damaged text where it was" {
  saved = shelf_of([folder_text("March"), "1"])
  tab = open_saved(saved)
  tab.set_storage_full(true)
  tab.click("Unpair P1")
  expect tab.stored(:unsent, "parcels") == saved
}

// As an earlier version of the page left things, after one click on the example.
fn hide(tab: BrowserTab, text: Str) {
  tab.click("Confirm P1 is from R4")
  tab.store(:unsent, "parcels.unread", text)
}

test "parcels that an earlier version put out of sight come back, and only once" {
  set_time_limit(120s)
  (tab, april) = (open_tab("/"), overweight(folder_text("April")))
  hide(tab, shelf_of([folder_text("March"), april]))
  tab.reload()
  expect listed_parcels(tab) == ["Example from Ratnapura", "March"] and unread_file(tab) == april
  expect tab.is_visible("2 of 8 polished stones confirmed")

  choose(tab, "March")
  delete_parcel(tab)
  discard_unread_text(tab, "Discard")
  tab.reload()
  expect listed_parcels(tab) == ["Example from Ratnapura"] and unread_file(tab) is none
}

test "they aren't lost if there's no room to bring them back, or if their ids are in use" {
  set_time_limit(120s)
  tab = open_tab("/")
  hidden = shelf_of([folder_text("Example"), "1"])
  hide(tab, hidden)
  tab.set_storage_full(true)
  tab.reload()
  expect tab.stored(:unsent, "parcels.unread") == hidden

  tab.set_storage_full(false)
  tab.reload()
  expect listed_parcels(tab) == ["Example from Ratnapura", "Example"] and unread_file(tab) == "1"
  choose(tab, "Example")
  expect tab.is_visible("2 of 2 polished stones confirmed")
}

test "a new tab opens the newest parcel that was in sight, and not one that it brings back" {
  hide(open_tab("/"), shelf_of([folder_text("March")]))
  tab = open_tab("/")
  expect listed_parcels(tab) == ["Example from Ratnapura", "March"]
  expect tab.texts(css(".parcel-name")) == ["Example from Ratnapura"]
}

test "saved text that can't be read is reported" {
  tab = open_saved("\{")
  expect tab.has_text(role(:alert), "couldn't be read")
}

test "a saved parcel whose stones together outweigh their piece isn't shown" {
  var newest = parcel_of([gem(300)], [gem(120), gem(180)])
  newest.confirm(1, 1)
  newest.confirm(2, 1)
  tab = open_parcel(newest)
  expect tab.is_visible("2 of 2 polished stones confirmed")
  tab.store(:unsent, "parcels", shelf_text(newest).replace(`"weight":180`, `"weight":181`))
  tab.reload()
  expect tab.has_text(role(:alert), "couldn't be read")
  expect not tab.is_visible("2 of 2 polished stones confirmed")
}
