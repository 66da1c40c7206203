// For page tests: the things that the digger does in more than one click.
import test_tabs { BrowserTab, css }

// Clicks an item of the parcel's menu, or another parcel's name there.
pub fn choose(tab: BrowserTab, item: Str) {
  tab.click(css(".parcel-name"))
  tab.click(item)
}

pub fn start_parcel(tab: BrowserTab, name: Str) {
  choose(tab, "New parcel…")
  tab.type("Name", name)
  tab.click("Start")
}

pub fn rename_parcel(tab: BrowserTab, name: Str) {
  choose(tab, "Rename…")
  tab.type("Name", name)
  tab.click("Rename")
}

pub fn delete_parcel(tab: BrowserTab) {
  choose(tab, "Delete…")
  tab.click("Delete")
}

pub fn open_copy(tab: BrowserTab, text: Str) {
  tab.add_file("parcel.json", "application/json", text.bytes)
  tab.type(css("input[type=file]"), "parcel.json")
}

// Goes to Stones, and adds one of each weight to the "rough" or the "polished" list.
pub fn add_stones(tab: BrowserTab, side: Str, weights: [Str], color: Str? = none) {
  tab.click("Stones")
  tab.click("Add {side}")
  if color is some(it) { tab.type("Color", it) }
  for weight in weights {
    tab.type("Weight in carats", weight)
    tab.press_in("Weight in carats", "enter")
  }

  tab.click("Done")
}

// Goes to Stones, and changes one field of a piece or a stone. A refusal leaves the form open.
pub fn correct_stone(tab: BrowserTab, tag: Str, field: Str, typed: Str) {
  tab.click("Stones")
  tab.click("Correct {tag}")
  tab.type(field, typed)
  tab.click("Save")
}

// Goes to Pairing, and picks a piece, a stone or a lot on the tray.
pub fn pick(tab: BrowserTab, tag: Str) {
  tab.click("Pairing")
  tab.click(css("[data-tag={tag}]"))
}

// Ticks or unticks these in the lot's form.
pub fn tick(tab: BrowserTab, tags: [Str]) {
  for tag in tags { tab.click(css("[data-tick={tag}]")) }
}
