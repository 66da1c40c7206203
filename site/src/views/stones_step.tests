import test_tabs { BrowserTab, css, open_tab, role }
import ../testing/steps { pick }

with test_tabs

fn open_lists() -> BrowserTab {
  tab = open_tab("/")
  tab.click("Stones")
  tab
}

test "both lists show their stones and their totals" {
  tab = open_lists()
  expect tab.texts(css(".total")) == ["7 rough pieces, 45.75 ct", "8 polished stones, 16.87 ct"]
  expect tab.texts(css("[data-side=rough] .weight"))
    == ["12.40 ct", "5.10 ct", "4.85 ct", "9.30 ct", "6.75 ct", "4.20 ct", "3.15 ct"]
  expect tab.texts(css("[data-side=polished] .size"))[0] == "8.2 × 6.4 × 4.5 mm"
}

test "stones are added one after another, and Done keeps the last" {
  tab = open_lists()
  tab.click("Add rough")
  tab.type("Weight in carats", "3,5")
  tab.type("Color", "Red")
  tab.click("Add R8")
  expect tab.is_visible("Added R8, 3.50 ct ruby.") and tab.is_focused("Weight in carats")
  tab.type("Weight in carats", "1.05")
  tab.click("Done")
  expect tab.count(css("form")) == 0
  expect tab.texts(css("[data-side=rough] .name"))[7..] == ["ruby", "ruby"]
  expect tab.texts(css(".total"))[0] == "9 rough pieces, 50.30 ct"
}

test "a mistake is explained, and nothing is added until it's mended" {
  tab = open_lists()
  tab.click("Add polished")
  tab.type("Weight in carats", "1.255")
  tab.click("Add P9")
  expect tab.has_text(role(:alert), "at most two decimal places")
  tab.type("Weight in carats", "12.5")
  expect tab.count(role(:alert)) == 0
  tab.type("Length", "7")
  tab.click("Done")
  expect tab.has_text(role(:alert), "all three measurements")
  tab.type("Width", "5")
  tab.type("Depth", "4")
  expect tab.has_text(css(".alert"), "12.50 ct seems heavy for this size")
  tab.click("Discard")
  expect tab.texts(css(".total"))[1] == "8 polished stones, 16.87 ct"
}

test "a correction that contradicts a confirmed pair needs the pair undone" {
  tab = open_lists()
  tab.click("Correct R6")
  expect tab.value("Weight in carats") == "4.20" and tab.value("Note") == "Crack near one end"
  tab.type("Weight in carats", "0.57")
  tab.click("Save")
  expect tab.has_text(role(:alert), "would be impossible")
  expect tab.texts(css("[data-side=rough] .weight"))[5] == "4.20 ct"
  tab.click("Unpair R6 and save")
  expect tab.texts(css("[data-side=rough] .weight"))[5] == "0.57 ct"
  tab.click("Pairing")
  expect tab.is_visible("0 of 8 polished stones confirmed")
}

test "a stone that has grown no longer fits its piece" {
  tab = open_lists()
  tab.click("Correct P6")
  tab.type("Length", "12.2")
  tab.click("Save")
  pick(tab, "P6")
  expect tab.is_visible("This stone wouldn't fit inside 11.6 × 9.5 × 7 mm.")
}

test "removing a piece frees its stone, and Undo restores the pair" {
  tab = open_lists()
  tab.click("Remove R6")
  tab.click("Pairing")
  expect tab.is_visible("0 of 8 polished stones confirmed")
  tab.click("Undo")
  expect tab.texts(css("[data-tag=P4] .verdict")) == ["From R6"]
}
