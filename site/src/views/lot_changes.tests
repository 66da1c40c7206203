// What corrections, removals, copies and other tabs do to a lot.
import test_tabs { css, open_tab, role }
import ../rules/lot { Members }
import ../rules/samples { as_lot, sapphires }
import ../testing/saved { open_parcel, save_elsewhere, saved_parcel }
import ../testing/steps { correct_stone, open_copy, tick }

with test_tabs

test "a lot that just fits is asked about, and can't be made impossible by a correction or a file" {
  set_time_limit(120s)
  parcel = as_lot(sapphires([500, 100], [300, 200]))
  tab = open_parcel(parcel)
  tab.click("Yields")
  expect tab.texts(css(".yield .verdict, .questions h3"))
    == ["100.0% yield", "No stone matched", "Larger than usual"]

  correct_stone(tab, "R1", "Weight in carats", "4.99")
  expect tab.has_text(role(:alert), "since R1 is in a lot. The lot's stones wouldn't all fit.")
  expect saved_parcel(tab) == parcel and not tab.is_visible("Unpair R1 and save")
  tab.click("Cancel")

  tab.click("Save a copy")
  open_copy(tab, tab.downloads()[0].text().replace(`"weight":500`, `"weight":499`))
  expect tab.is_visible("That file isn't a parcel that this page can read.")
  expect tab.texts(css(".parcel-name")) == ["Trial"]
}

test "unpairing lets a correction through only if the lot still has a way" {
  set_time_limit(120s)
  var parcel = as_lot(sapphires([300, 500], [250, 200]))
  parcel.confirm(1, 1)
  tab = open_parcel(parcel)
  correct_stone(tab, "P1", "Weight in carats", "5.01")
  tab.click("Unpair P1 and save")
  expect tab.has_text(role(:alert), "ruled out or turned down for P1")
    and saved_parcel(tab) == parcel

  tab.type("Weight in carats", "5")
  tab.click("Save")
  tab.click("Unpair P1 and save")
  tab.click("Pairing")
  expect tab.texts(css(".lot .verdict")) == ["87.5% yield", "In L1", "In L1", "From L1", "From L1"]
}

test "removing one of its pieces breaks a lot up, and the next one has a new number" {
  set_time_limit(120s)
  var parcel = sapphires([500, 500, 500], [180, 180, 180])
  parcel.make_lot(Members { pieces: [1, 2], stones: [1, 2] })
  tab = open_parcel(parcel)
  tab.click("Stones")
  tab.click("Remove R1")
  expect tab.is_visible("Removed R1, so L1 was broken up. Undo brings both back.")
  tab.click("Pairing")
  expect tab.is_visible("0 of 3 polished stones confirmed")
  tab.click("Make a lot…")
  tick(tab, ["R2", "R3", "P1"])
  tab.click("Make L2")
  expect tab.texts(css("[data-tag=P1] .verdict")) == ["From L2"]
}

test "so does removing its last stone, but not an earlier one" {
  parcel = as_lot(sapphires([500, 500], [180, 180]))
  tab = open_parcel(parcel)
  tab.click("Stones")
  tab.click("Remove P1")
  expect tab.is_visible("Removed P1. Undo brings it back.") and saved_parcel(tab)?.lots.size == 1
  tab.click("Remove P2")
  expect tab.is_visible("Removed P2, so L1 was broken up. Undo brings both back.")
  for _ in 0..2 { tab.click("Undo") }
  expect saved_parcel(tab) == parcel
}

test "two tabs see each other's lots" {
  (first, second) = (open_tab("/"), open_tab("/"))
  first.click("Accept the lot of R2 and R3")
  expect second.is_visible("3 of 8 polished stones confirmed") and second.count(css(".offer")) == 0
  second.click(css("[data-tag=L1]"))
  second.click("Break up L1")
  expect first.count(css(".lot, .lot-card")) == 0 and first.is_disabled("Undo")
}

test "a tab that's out of date can't put anything in two lots, or pair across a lot's edge" {
  set_time_limit(120s)
  var newest = sapphires([500, 500, 500], [180, 180, 180])
  tab = open_parcel(newest)
  newest.make_lot(Members { pieces: [1, 2], stones: [2, 3] })
  save_elsewhere(tab, newest, is_heard: false)
  (button, reason) = each(
    ("Accept the lot of R1, R2 and R3", "already in L1"),
    ("Confirm P1 is from R1", "no longer possible"),
  )
  tab.click(button)
  expect tab.has_text(css(".toast"), reason) and saved_parcel(tab) == newest
}

test "nor does it bring back a lot that was broken up, or keep quiet about it" {
  set_time_limit(120s)
  var newest = sapphires([500, 500], [180, 180, 180])
  newest.make_lot(Members { pieces: [1, 2], stones: [1, 2] })
  tab = open_parcel(newest)
  steps: List<Str> = each(
    ["Add to L1"],
    ["Not this one: P3 from L1"],
    [css("[data-tag=L1]"), "Break up L1"],
    [css("[data-tag=L1]"), "Change L1…", "Save"],
  )
  newest.break_up(1)
  save_elsewhere(tab, newest, is_heard: false)
  for step in steps { tab.click(step) }
  expect tab.screen().contains("That lot has already been broken up.")
  expect saved_parcel(tab) == newest
}

test "changing a lot saves the ticks that were changed, and keeps another tab's" {
  var newest = sapphires([500, 500, 500, 500], [180, 180, 180, 180])
  newest.make_lot(Members { pieces: [1, 2, 3], stones: [1, 2] })
  tab = open_parcel(newest)
  tab.click(css("[data-tag=L1]"))
  tab.click("Change L1…")
  tick(tab, ["R4", "P1"])
  newest.change_lot(1, Members { pieces: [1, 2], stones: [1, 2, 3] })
  save_elsewhere(tab, newest, is_heard: each(true, false))
  tab.click("Save")
  expect saved_parcel(tab)?.lots[1].members() == Members { pieces: [1, 2, 4], stones: [2, 3] }
}

test "a ticked stone that another tab removes doesn't hold up the form" {
  var newest = sapphires([500, 500], [180, 180])
  tab = open_parcel(newest)
  tab.click("Adjust the lot of R1 and R2")
  newest.remove_polished(2)
  save_elsewhere(tab, newest)
  tab.click("Make L1")
  expect tab.texts(css(".members")) == ["R1 and R2 gave P1."]
}

test "an open panel or row outlasts another tab's taking its lot apart" {
  set_time_limit(120s)
  var newest = as_lot(sapphires([500, 500], [180, 180]))
  tab = open_parcel(newest)
  tab.click(each(css("[data-tag=L1]"), css("[data-tag=P1]"), css("[data-tag=R1]"), "Yields"))
  newest.remove_rough(1)
  newest.remove_polished(1)
  save_elsewhere(tab, newest)
  expect tab.is_visible("Likely P2") and not tab.screen().contains("L1")
}
