import test_tabs { BrowserTab, css, open_tab }
import ../rules/samples { sapphires }
import ../testing/saved { open_parcel }
import ../testing/shown { summary }
import ../testing/steps { open_copy, tick }

with test_tabs

test "the example offers one lot, which settles two questions and is one step to undo" {
  tab = open_tab("/")
  expect tab.texts(css(".offer strong")) == ["R2 and R3, with P2 and P5."]
  tab.click("Accept the lot of R2 and R3")
  expect tab.texts(css(".lot .verdict")) == ["37.4% yield", "In L1", "In L1", "From L1", "From L1"]
  expect tab.is_visible("3 of 8 polished stones confirmed") and tab.count(css(".offer")) == 0

  tab.click("Yields")
  expect summary(tab, "Polished back")[1] == "3 of 8 confirmed"
  expect summary(tab, "Yield") == ["30.4%", "4.30 ct from 14.15 ct"]
  expect tab.texts(css(".questions h3"))
    == ["No stone matched", "No origin found", "Smaller than usual"]
  tab.click("Copy the questions")
  expect (tab.copied() else "").starts_with("Example from Ratnapura\n")

  tab.click("Undo")
  expect tab.is_visible("1 of 8 confirmed") and tab.is_disabled("Undo")
  expect tab.count(css(".questions h3", text: "More than one answer")) == 2
}

test "an offer can be adjusted before it's made" {
  tab = open_tab("/")
  tab.click("Adjust the lot of R2 and R3")
  tick(tab, ["R1", "P3"])
  tab.click("Make L1")
  expect tab.texts(css(".members")) == ["R1, R2 and R3 gave P2, P3 and P5."]
}

fn expect_settled(tab: BrowserTab, name: Str) {
  expect tab.texts(css(".parcel-name, [data-tag=L1] .verdict")) == [name, "35.2% yield"]
  tab.click("Yields")
  expect tab.is_visible("Every stone is accounted for, and there's nothing to ask.")
}

test "forty pieces are offered as one lot, which is the same after a reload and in a copy" {
  set_time_limit(120s)
  tab = open_parcel(sapphires(List.filled(40, 500), List.filled(44, 160)))
  expect tab.texts(css(".offer strong")) == ["R1 to R40, with P1 to P44."]
  tab.click("Accept the lot of R1 to R40")
  expect_settled(tab, "Trial")
  tab.reload()
  expect_settled(tab, "Trial")
  tab.click("Save a copy")
  open_copy(tab, tab.downloads()[0].text())
  expect_settled(tab, "Trial (copy)")
}
