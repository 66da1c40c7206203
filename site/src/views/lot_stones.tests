// A stone's panel, inside a lot and beside one.
import test_tabs { BrowserTab, css, wait }
import ../rules/lot { Members }
import ../rules/samples { as_lot, sapphires }
import ../testing/saved { open_parcel, saved_parcel }
import ../testing/shown { badge_of, badges, report }
import ../testing/steps { add_stones }

with test_tabs

const stones = "ul.polished"

// L1 is the report's only row, and has to have the same badge back on the tray.
fn expect_lot_reported(tab: BrowserTab, expected: List<Text>) {
  expect report(tab) == expected and badge_of(tab, "L1") == expected[0]
}

test "a low lot waits for a stray, until that's added or turned down" {
  set_time_limit(120s)
  tab = open_parcel(sapphires([500, 500, 500], [60, 60, 60]))
  expect tab.texts(css(".offer strong")) == ["R1, R2 and R3, with P1, P2 and P3."]
  tab.click("Accept the lot of R1, R2 and R3")
  expect_lot_reported(tab, ["12.0% yield", "12.0%", "Smaller than usual"])

  add_stones(tab, "polished", ["2.00"], color: "Yellow")
  tab.click("Pairing")
  expect_lot_reported(tab, ["12.0% so far", "12.0% so far", "No origin found"])
  expect tab.has_text(css(".advice"), "No piece outside a lot looks likely")
  tab.click("Add to L1")
  expect_lot_reported(tab, ["25.3% yield", "25.3%", "A change of color"])

  tab.click("Undo")
  tab.click("Not this one: P4 from L1")
  expect saved_parcel(tab)?.polished[4].not_from == [1, 2, 3] and not tab.is_visible("Add to L1")
  expect_lot_reported(tab, ["12.0% yield", "12.0%", "No origin found", "Smaller than usual"])

  tab.click("Reconsider L1")
  expect_lot_reported(tab, ["12.0% so far", "12.0% so far", "No origin found"])
}

test "a lot that's short of a stone is so far, until one is added" {
  tab = open_parcel(as_lot(sapphires([500, 500, 500], [150, 150])))
  expect_lot_reported(tab, ["20.0% so far", "20.0% so far", "Fewer stones than pieces"])
  add_stones(tab, "polished", ["1.50"], color: "Blue")
  tab.click("Pairing")
  tab.click("Add to L1")
  expect_lot_reported(tab, ["30.0% yield", "30.0%"])
}

test "a stone that's likely from another piece can be added, but only to a lot with room for it" {
  var parcel = sapphires([500, 500, 200, 200, 800], [180, 70, 300])
  parcel.make_lot(Members { pieces: [1, 2], stones: [1] })
  parcel.make_lot(Members { pieces: [3, 4], stones: [2] })
  tab = open_parcel(parcel)
  expect badges(tab, within: stones) == ["From L1", "From L2", "Likely R5"]
  expect tab.is_visible("Add to L1") and not tab.is_visible("Add to L2")
  tab.click("Why not the other 4 pieces?")
  expect tab.texts(css(".others small"))[1..3]
    == ["It's in L1, and this stone isn't.", "It weighed less than this stone."]
  expect tab.count(css(".others button")) == 0
}

test "inside a lot, a pair is confirmed only if the rest would fit, and nothing follows from it" {
  tab = open_parcel(as_lot(sapphires([600, 400], [300, 300, 200, 200])))
  tab.click("Confirm P1 is from R2")
  expect tab.has_text(css(".toast"), "Nothing was changed. The lot's stones wouldn't all fit.")
  tab.click("Confirm P1 is from R1")
  expect badges(tab, within: stones) == ["From R1", "From L1", "From L1", "From L1"]

  // Only R1 has room for P2, and its panel gives no sign of that.
  tab.click(css("[data-tag=P2]"))
  expect tab.texts(css(".others button")) == ["Confirm", "Not this one", "Confirm", "Not this one"]
  expect tab.count(css(".pairing, aside .primary")) == 0
  tab.click("Not this one: P2 from R1")
  expect saved_parcel(tab)?.polished[2].not_from == []
  tab.click("Not this one: P2 from R2")
  expect badges(tab, within: stones)[1] == "From L1"

  tab.click(css("[data-tag=P1]"))
  tab.click("Unpair P1")
  expect badges(tab, within: stones) == List.filled(4, "From L1")
  tab.click("Undo")
  wait(11s)  // The toasts cover the button until they go.
  tab.click("Break up L1")
  expect tab.is_visible("1 of 4 polished stones confirmed")
    and badges(tab, within: stones)[0] == "From R1"
  expect saved_parcel(tab)?.polished[2].not_from == [2]
}
