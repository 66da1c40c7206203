import test_tabs { css, open_tab, role }
import ../testing/shown { badge_of }

with test_tabs

test "a sawn piece is confirmed a half at a time, and its yield follows" {
  tab = open_tab("/")
  expect tab.texts(css(".figure")) == ["37.1% yield with P7"]
  expect tab.texts(css(".reasons li")) == ["Same color", "Fits inside", "Sawn in two, with P7"]
  expect tab.attribute(css(".mark"), "style")?.contains("37.1%") == true
  expect tab.attribute(css(".usual"), "style") == "left: 25%; width: 25%;"
  tab.click("Confirm P1 is from R4")
  expect tab.texts(css(".figure")) == ["19.9% yield from P1"]
  expect tab.has_text(css(".note"), "its yield could rise")
  expect badge_of(tab, "R4") == "19.9% so far"

  tab.click(css("[data-tag=R4]"))
  expect tab.texts(css(".suitor"))
    == ["P1 · 1.85 ct red spinel From R4", "P7 · 1.60 ct red spinel Likely R4"]
  tab.click("P7 · 1.60 ct red spinel Likely R4")
  tab.click("Confirm P7 is from R4")
  expect badge_of(tab, "R4") == "37.1% yield"
  expect tab.is_visible("3 of 8 polished stones confirmed")
}

test "tied pieces are both uncertain, and settling one stone settles its twin" {
  tab = open_tab("/")
  tab.click("Next stone")
  expect tab.texts(css(".pairing h3"))
    == ["R2 · 5.10 ct blue sapphire", "R3 · 4.85 ct blue sapphire", "R1 · 12.40 ct geuda"]
  expect tab.texts(css(".pairing .verdict")) == ["Uncertain", "Uncertain", "Less likely"]
  expect tab.texts(css(".reasons li")).last() == "It more likely gave P3, without this stone"
  expect tab.count(css(".pairing .primary")) == 0
  tab.click("Confirm P2 is from R3")
  expect badge_of(tab, "P5") == "Likely R2"
  tab.click("Unpair P2")
  expect (badge_of(tab, "P2"), badge_of(tab, "P5")) == ("Uncertain", "Uncertain")
}

test "a piece can be turned down, and reconsidered" {
  tab = open_tab("/")
  tab.click(css("[data-tag=P2]"))
  tab.click("Not this one: P2 from R2")
  expect (badge_of(tab, "P2"), badge_of(tab, "P5")) == ("Likely R3", "Likely R2")
  tab.click("Why not the other 5 pieces?")
  tab.click("Reconsider R2")
  expect badge_of(tab, "P2") == "Uncertain"
}

test "each piece that isn't ranked has its reason" {
  tab = open_tab("/")
  tab.click(css("[data-tag=P3]"))
  tab.click("Why not the other 4 pieces?")
  expect tab.texts(css(".others small")) == [
    "It's a different kind of gem.",
    "It's a different kind of gem.",
    "It weighed less than this stone.",
    "It's a different kind of gem.",
  ]
}

test "confirming the likely pairs leaves the uncertain ones, and is one step to undo" {
  tab = open_tab("/")
  tab.click("Confirm 4 likely pairs")
  expect tab.texts(css("ul.polished .verdict")) == [
    "From R4", "Uncertain", "From R1", "From R6", "Uncertain", "From R5", "From R4",
    "No origin found",
  ]
  tab.click("Undo")
  expect tab.is_visible("1 of 8 polished stones confirmed") and tab.is_disabled("Undo")
  tab.click("Redo")
  expect tab.is_visible("5 of 8 polished stones confirmed")
}

test "on a phone, a stone opens in a sheet" {
  tab = open_tab("/")
  tab.resize(390, 800)
  tab.click(css("[data-tag=P6]"))
  expect tab.is_visible(role(:dialog))
  tab.click("Confirm P6 is from R5")
  tab.click("Back to the tray")
  expect badge_of(tab, "R5") == "50.4% yield"
}

test "a piece of a very different color isn't suggested, but can be confirmed" {
  tab = open_tab("/")
  tab.click(css("[data-tag=P2]"))
  tab.click("Why not the other 4 pieces?")
  expect tab.is_visible("Its color is very different.")
  tab.click("Confirm anyway: R6")
  expect badge_of(tab, "R6") == "59.5% yield"

  tab.click(css("[data-tag=P5]"))
  tab.click("Why not the other 4 pieces?")
  expect tab.is_visible("Only 1.70 ct of it is left after its confirmed stones.")
  expect not tab.is_visible("Confirm anyway: R6")
}
