import test_tabs { BrowserTab, css, open_tab }

with test_tabs

pub fn open_text(tab: BrowserTab, text: Str) {
  tab.add_file("parcel.json", "application/json", text.bytes)
  tab.type(css("input[type=file]"), "parcel.json")
}

test "a saved copy opens beside the original, with its pairs" {
  tab = open_tab("/")
  tab.click("Confirm 4 likely pairs")
  tab.click("Save a copy")
  tab.click("Undo")
  open_text(tab, tab.downloads()[0].text())
  expect tab.texts(css(".parcel-name")) == ["Example from Ratnapura (copy)"]
  expect tab.is_visible("5 of 8 polished stones confirmed")
  tab.click(css(".parcel-name"))
  tab.click("Example from Ratnapura")
  expect tab.is_visible("1 of 8 polished stones confirmed")
}

test "a file in which a stone outweighs its piece is refused" {
  tab = open_tab("/")
  tab.click("Save a copy")
  open_text(tab, tab.downloads()[0].text().replace(`"weight":420`, `"weight":57`))
  expect tab.is_visible("That file isn't a parcel that this page can read.")
  expect tab.texts(css(".parcel-name")) == ["Example from Ratnapura"]
}

test "a file that has no number left for another stone is refused" {
  tab = open_tab("/")
  open_text(tab, `{"id":"x","name":"Damaged","parcel":{"next_rough":9223372036854775807}}`)
  expect tab.is_visible("That file isn't a parcel that this page can read.")
}
