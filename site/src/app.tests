import test_tabs { BrowserTab, css, open_tab, wait }
import ./testing/shown { badges, report }
import ./testing/steps { add_stones, choose, delete_parcel, rename_parcel, start_parcel }

with test_tabs

test "the example in README.md runs as it's shown" {
  set_time_limit(120s)
  tab = open_tab("/")
  tab.click("Start my own parcel")
  tab.type("Name", "March")
  tab.click("Start")
  for (side, tag, weight, kind, color) in [
    ("rough", "R1", "10.00", "Sapphire or ruby", "Blue"),
    ("rough", "R2", "4.00", "Spinel", "Red"),
    ("rough", "R3", "3.00", "Tourmaline", "Green"),
    ("polished", "P1", "0.60", "Spinel", "Red"),
    ("polished", "P2", "3.80", "Sapphire or ruby", "Blue"),
  ] {
    if tag is "R1" | "P1" { tab.click("Add {side}") }
    tab.type("Weight in carats", weight)
    tab.type("Kind", kind)
    tab.type("Color", color)
    tab.click("Add {tag}")
    if tag is "R3" | "P2" { tab.click("Done") }
  }

  tab.click("Pair them up")
  expect badges(tab, within: "ul.polished") == ["Likely R2", "Likely R1"]
  tab.click("Confirm 2 likely pairs")
  tab.click("See yields and questions")
  expect report(tab) == [
    "38.0% yield", "15.0% yield", "No stone matched", "31.4%", "No stone matched",
    "Smaller than usual",
  ]
  expect tab.texts(css(".questions p")) == [
    "I haven't matched a polished stone to R3 (3.00 ct green tourmaline). Is it still being worked on, was it set aside, or did it break up in cutting?",
    "R2 (4.00 ct red spinel) came back as P1, at 15.0% of its weight. Cracks, inclusions or cutting for the best color often cost this much. What did you find inside it?",
  ]
}

test "a parcel goes from rough to yields, and outlasts a reload" {
  tab = open_tab("/")
  tab.click("Start my own parcel")
  expect tab.is_disabled("Start")
  tab.type("Name", " To Nimal ")
  tab.click("Start")
  add_stones(tab, "rough", ["10", "3"])
  tab.click("Pairing")
  expect tab.has_text(css(".empty"), "Pairing needs both lists")

  tab.reload()
  add_stones(tab, "polished", ["1.1", "3.8"])
  tab.click("Pair them up")
  expect tab.texts(css("ul.polished .verdict")) == ["Likely R2", "Likely R1"]
  tab.click("Confirm 2 likely pairs")

  tab.reload()
  tab.click("See yields and questions")
  expect tab.texts(css(".parcel-name")) == ["To Nimal"]
  expect tab.texts(css(".yield .verdict")) == ["38.0% yield", "36.7% yield"]
  expect tab.is_visible("Every stone is accounted for, and there's nothing to ask.")
}

test "an empty parcel has no yield and no questions" {
  tab = open_tab("/")
  start_parcel(tab, "Empty")
  tab.click("Yields")
  expect tab.is_visible("Confirm a pair to see it")
  expect tab.is_visible("There's nothing to ask until the polished stones are entered.")
}

test "Undo never reaches into another parcel" {
  tab = open_tab("/")
  tab.click("Confirm 4 likely pairs")
  start_parcel(tab, "Second")
  expect tab.is_disabled("Undo")
  add_stones(tab, "rough", ["4"])
  tab.click("Parcel: Second")
  tab.click("Example from Ratnapura")
  expect tab.is_disabled("Undo") and tab.is_visible("5 of 8 polished stones confirmed")
}

test "a parcel is renamed, and is deleted only after a yes" {
  tab = open_tab("/")
  rename_parcel(tab, "Old")
  for answer in ["Cancel", "Delete"] {
    tab.click("Parcel: Old")
    tab.click("Delete…")
    tab.click(answer)
  }

  tab.reload()
  expect tab.has_text(css(".empty"), "There are no parcels here")
  tab.click("Show the example")
  expect tab.is_visible("1 of 8 polished stones confirmed")
}

test "renaming or deleting a parcel leaves the others alone" {
  tab = open_tab("/")
  start_parcel(tab, "Second")
  tab.click("Parcel: Second")
  tab.click("Rename…")
  tab.type("Name", "Spare")
  tab.click("Rename")
  tab.click("Parcel: Spare")
  tab.click("Delete…")
  tab.click("Delete")
  tab.reload()
  expect tab.texts(css(".parcel-name")) == ["Example from Ratnapura"]
  expect tab.is_visible("1 of 8 polished stones confirmed")
}

test "two tabs work on one parcel without undoing each other" {
  (first, second) = (open_tab("/"), open_tab("/"))
  first.click("Confirm P1 is from R4")
  second.click(css("[data-tag=P3]"))
  second.click("Confirm P3 is from R1")
  expect first.is_visible("3 of 8 polished stones confirmed") and first.is_disabled("Undo")
  second.click("Undo")
  expect first.texts(css("ul.polished .verdict"))[..3] == ["From R4", "Uncertain", "Likely R1"]

  start_parcel(second, "Another")
  expect first.texts(css(".parcel-name")) == ["Example from Ratnapura"]
}

test "after a deletion, a parcel that's started elsewhere doesn't take away a half-typed stone" {
  (first, second) = (open_tab("/"), open_tab("/"))
  start_parcel(first, "Mistake")
  delete_parcel(first)
  first.click("Stones")
  first.click("Add rough")
  first.type("Weight in carats", "3.5")
  start_parcel(second, "Another")
  expect first.texts(css(".parcel-name")) == ["Example from Ratnapura"]
  expect first.value("Weight in carats") == "3.5"
}

type Arrival = opened | started | chosen | deleted_here | deleted_elsewhere | none_left

test "however a tab came to its parcel, it stays there when another tab starts one" {
  set_time_limit(120s)
  (tab, other) = (open_tab("/"), open_tab("/"))
  arrival = Arrival.all[each(0..Arrival.all.size)]
  if arrival is not :opened | :none_left { start_parcel(tab, "Mine") }
  match arrival {
    :opened | :started => {}
    :chosen => {
      tab.click("Parcel: Mine")
      tab.click("Example from Ratnapura")
    }
    :deleted_here => delete_parcel(tab)
    :deleted_elsewhere => {
      choose(other, "Mine")
      delete_parcel(other)
    }
    :none_left => {
      delete_parcel(tab)
      other.click("Show the example")
    }
  }

  start_parcel(other, "Another")
  expect tab.texts(css(".parcel-name"))
    == [if arrival == :started { "Mine" } else { "Example from Ratnapura" }]
}

test "correcting a stone that another tab has removed doesn't bring it back" {
  (first, second) = (open_tab("/"), open_tab("/"))
  first.click("Stones")
  first.click("Correct R7")
  second.click("Stones")
  second.click("Remove R7")
  first.click("Save")
  expect first.is_visible("R7 is no longer on the list.")
  expect first.texts(css(".total"))[0] == "6 rough pieces, 42.60 ct"
}

test "adding a note doesn't take back the weight that another tab has corrected" {
  (first, second) = (open_tab("/"), open_tab("/"))
  for tab in [first, second] {
    tab.click("Stones")
    tab.click("Correct R7")
  }

  second.type("Weight in carats", "3.51")
  second.click("Save")
  first.type("Note", "Silk")
  first.click("Save")
  expect second.texts(css("[data-side=rough] .weight"))[6] == "3.51 ct"
  expect second.is_visible("Silk")
}

// A step may scroll the page behind an open menu, which follows its button a frame later. So
// there's a moment between steps, as there is for a person.
fn use_at_random(tab: BrowserTab) {
  var has_scrolled = false
  for _ in 0..120 {
    tab.run_random_steps(1)
    wait(100ms)
    if tab.bounding_box(css(".masthead")).y < -100.0 { has_scrolled = true }
  }

  expect has_scrolled
}

test "random use never breaks the page" {
  set_time_limit(120s)
  use_at_random(open_tab("/"))
}

test "nor does it with a lot in the parcel" {
  set_time_limit(120s)
  tab = open_tab("/")
  tab.click("Accept the lot of R2 and R3")
  use_at_random(tab)
}

test "nor with storage full" {
  set_time_limit(120s)
  tab = open_tab("/")
  tab.set_storage_full(true)
  tab.click("Accept the lot of R2 and R3")
  use_at_random(tab)
}

test "every step fits a phone" {
  set_time_limit(120s)
  tab = open_tab("/")
  if each(false, true) { tab.click("Accept the lot of R2 and R3") }
  tab.resize(360, 740)
  for step in ["Stones", "Pairing", "Yields"] {
    tab.click(step)
    expect not tab.overflows_horizontally(css("html"))
  }
}
