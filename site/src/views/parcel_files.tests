import json
import test_tabs { css, open_tab, wait }
import ../rules/samples { hand_back, sapphires }
import ../testing/shown { badge_of, report }
import ../testing/steps { choose, delete_parcel, open_copy, rename_parcel }

with test_tabs

test "a saved copy opens beside the original, with its pairs" {
  tab = open_tab("/")
  tab.click("Confirm 4 likely pairs")
  tab.click("Save a copy")
  tab.click("Undo")
  open_copy(tab, tab.downloads()[0].text())
  expect tab.texts(css(".parcel-name")) == ["Example from Ratnapura (copy)"]
  expect tab.is_visible("5 of 8 polished stones confirmed")
  tab.click(css(".parcel-name"))
  tab.click("Example from Ratnapura")
  expect tab.is_visible("1 of 8 polished stones confirmed")
}

test "a file in which a stone outweighs its piece is refused" {
  tab = open_tab("/")
  tab.click("Save a copy")
  open_copy(tab, tab.downloads()[0].text().replace(`"weight":420`, `"weight":57`))
  expect tab.is_visible("That file isn't a parcel that this page can read.")
  expect tab.texts(css(".parcel-name")) == ["Example from Ratnapura"]
}

test "a file that has no number left for another stone is refused" {
  tab = open_tab("/")
  open_copy(tab, `{"id":"x","name":"Damaged","parcel":{"next_rough":9223372036854775807}}`)
  expect tab.is_visible("That file isn't a parcel that this page can read.")
}

// R1 is 10.00 ct with 4.00 handed back, and 1.80 is confirmed from it.
fn march() -> Text {
  var parcel = sapphires([1000], [180])
  parcel.confirm(1, 1) catch _ { panic("the pair is possible") }
  hand_back(edit parcel, 1, 400) catch _ { panic("there's room") }
  json.encode(Folder { id: "a", name: "March", parcel })
}

const warning = ".flaw"

test "a sound copy opens with no warning, however it's laid out" {
  set_time_limit(120s)
  tab = open_tab("/")
  reordered = `{"parcel":{"next_polished":2,"next_rough":2,"polished":[[1,{"origin":1,"cut":"oval","stone":{"weight":180,"color":"blue","kind":"corundum"}}]],"rough":[[1,{"handed_back":400,"weight":1000,"color":"blue","kind":"corundum"}]]},"name":"March","id":"a"}`
  open_copy(tab, each(march(), json.pretty(march()), reordered))
  expect tab.is_visible("Opened “March”.") and not tab.is_visible(css(warning))
  expect tab.texts(css("ul.rough .verdict")) == ["30.0% yield"]
}

test "a copy with a misspelled field opens with a warning, which stays until it's dismissed" {
  set_time_limit(120s)
  tab = open_tab("/")
  tab.resize(360, 560)
  tab.scroll_by(css("html"), 0.0, 5000.0)
  open_copy(tab, march().replace("handed_back", "handed_bakc"))
  expect not tab.is_visible("Opened “March”.")
  wait(1m)
  expect tab.has_text(css(warning), "part of it couldn't be read")
  expect 0.0 <= tab.bounding_box(css(warning)).y < 400.0
  expect tab.texts(css("ul.rough .verdict")) == ["18.0% yield"]

  tab.reload()
  tab.click("Dismiss the warning about “March”")
  expect not tab.is_visible(css(warning))
  tab.reload()
  expect not tab.is_visible(css(warning)) and tab.texts(css(".parcel-name")) == ["March"]
}

test "a copy with a blank name, or a piece numbered below 1, is refused" {
  set_time_limit(120s)
  tab = open_tab("/")
  renumbered = each("0", "-1", "1")
  text = if renumbered == "1" {
    march().replace("March", "   ")
  } else {
    march()
      .replace(`"rough":[[1`, `"rough":[[` + renumbered)
      .replace(`"origin":1`, `"origin":` + renumbered)
  }

  open_copy(tab, text)
  expect tab.is_visible("That file isn't a parcel that this page can read.")
  tab.click(css(".parcel-name"))
  expect tab.texts(css("[role=menuitemradio]")) == ["Example from Ratnapura"]
}

test "a copy with a lot, rough handed back and its own usual yields is saved again as it was read" {
  set_time_limit(120s)
  after_id = `,"name":"March","parcel":{"rough":[[1,{"kind":"corundum","color":"blue","weight":1000,"note":"Silk","handed_back":400}],[3,{"kind":"corundum","color":"blue","weight":500,"note":""}]],"polished":[[1,{"stone":{"kind":"corundum","color":"blue","weight":330,"note":""},"cut":"cabochon","not_from":[3]}]],"next_rough":4,"next_polished":2,"norms":{"faceted":{"low":25,"high":50},"cabochon":{"low":30,"high":60}},"lots":[[2,{"pieces":[1,3],"sharing":[[1,1]]}]],"next_lot":3},"is_example":false}`
  tab = open_tab("/")
  open_copy(tab, `{"id":"a"` + after_id)
  expect tab.is_visible("Opened “March”.") and not tab.is_visible(css(warning))
  expect badge_of(tab, "L2") == "55.0% yield"
  expect report(tab, with_remarks: true)
    == ["55.0% yield", "In the usual range", "55.0%", "No stone matched"]
  expect tab.has_text(css(".questions p"), "a polished stone to R3 ")

  tab.click("Save a copy")
  saved = tab.downloads()[0].text()
  expect saved == `{"id":"` + json.decode<Folder>(saved).id + `"` + after_id
}

test "the warning follows its parcel's name, isn't put in a new copy, and goes with the parcel" {
  set_time_limit(120s)
  tab = open_tab("/")
  open_copy(tab, march().replace("handed_back", "handed_bakc"))
  rename_parcel(tab, "April")
  about_april = "“April” was opened from a copy"
  expect tab.has_text(css(warning), about_april)

  tab.click("Save a copy")
  open_copy(tab, tab.downloads()[0].text())
  expect tab.texts(css(".parcel-name")) == ["April (copy)"]
  expect tab.count(css(warning)) == 1 and tab.has_text(css(warning), about_april)

  choose(tab, "April")
  delete_parcel(tab)
  expect not tab.is_visible(css(warning))
}
