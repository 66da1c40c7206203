// What corrections, removals, copies and other tabs do to a lot.
import test_tabs { BrowserTab, css, role }
import ../rules/lot { Members }
import ../rules/samples { as_lot, sapphires }
import ./lot_form { tick }
import ./parcel_files { open_text }
import ./saved { open_parcel, saved_parcel }

with test_tabs

fn correct_weight(tab: BrowserTab, tag: Str, weight: Str) {
  tab.click("Stones")
  tab.click("Correct {tag}")
  tab.type("Weight in carats", weight)
  tab.click("Save")
}

test "a lot that just fits is asked about, and can't be made impossible by a correction or a file" {
  set_time_limit(120s)
  parcel = as_lot(sapphires([500, 100], [300, 200]))
  tab = open_parcel(parcel)
  tab.click("Yields")
  expect tab.texts(css(".yield .verdict, .questions h3")) == ["83.3% yield", "Larger than usual"]

  correct_weight(tab, "R1", "4.99")
  expect tab.has_text(role(:alert), "since R1 is in a lot. The lot's stones wouldn't all fit.")
  expect saved_parcel(tab) == parcel and not tab.is_visible("Unpair R1 and save")
  tab.click("Cancel")

  tab.click("Save a copy")
  open_text(tab, tab.downloads()[0].text().replace(`"weight":500`, `"weight":499`))
  expect tab.is_visible("That file isn't a parcel that this page can read.")
  expect tab.texts(css(".parcel-name")) == ["Trial"]
}

test "unpairing lets a correction through only if the lot still has a way" {
  set_time_limit(120s)
  var parcel = as_lot(sapphires([300, 500], [250, 200]))
  parcel.confirm(1, 1)
  tab = open_parcel(parcel)
  correct_weight(tab, "P1", "5.01")
  tab.click("Unpair P1 and save")
  expect tab.has_text(role(:alert), "ruled out or turned down for P1")
    and saved_parcel(tab) == parcel

  tab.type("Weight in carats", "5")
  tab.click("Save")
  tab.click("Unpair P1 and save")
  tab.click("Pairing")
  expect tab.texts(css(".lot .verdict")) == ["87.5% yield", "In L1", "In L1", "From L1", "From L1"]
}

test "removing one of its pieces breaks a lot up, and the next one has a new number" {
  set_time_limit(120s)
  var parcel = sapphires([500, 500, 500], [180, 180, 180])
  parcel.make_lot(Members { pieces: [1, 2], stones: [1, 2] })
  tab = open_parcel(parcel)
  tab.click("Stones")
  tab.click("Remove R1")
  expect tab.is_visible("Removed R1, so L1 was broken up. Undo brings both back.")
  tab.click("Pairing")
  expect tab.is_visible("0 of 3 polished stones confirmed")
  tab.click("Make a lot…")
  tick(tab, ["R2", "R3", "P1"])
  tab.click("Make L2")
  expect tab.texts(css("[data-tag=P1] .verdict")) == ["From L2"]
}

test "so does removing its last stone, but not an earlier one" {
  parcel = as_lot(sapphires([500, 500], [180, 180]))
  tab = open_parcel(parcel)
  tab.click("Stones")
  tab.click("Remove P1")
  expect tab.is_visible("Removed P1. Undo brings it back.") and saved_parcel(tab)?.lots.size == 1
  tab.click("Remove P2")
  expect tab.is_visible("Removed P2, so L1 was broken up. Undo brings both back.")
  for _ in 0..2 { tab.click("Undo") }
  expect saved_parcel(tab) == parcel
}
