// The page never shows an unsaved change without a warning.
import json
import random
import test_tabs { BrowserTab, css, open_tab, wait }
import ../rules/samples { sapphires }
import ../rules/shelf { Folder, Shelf, example_folder }
import ../testing/saved { open_saved }
import ../testing/steps { add_stones, choose, delete_parcel, open_copy }

with test_tabs

const warning = ".unsaved"

// March is the newer parcel, so it's the one that opens.
fn old_and_march() -> Text {
  folders = ["Old", "March"].map(name => Folder { id: name, name, parcel: sapphires([900], []) })
  json.encode(Shelf { folders })
}

fn weights(folder: Folder) -> List<Int> { folder.parcel.rough.values().map(it => Int(it.weight)) }

fn copied_weights(tab: BrowserTab, button: Str) -> List<Int>? {
  tab.click(button)
  weights(try json.try_decode<Folder>((try tab.downloads().last()).text()))
}

test "the warning stays while storage is full, and the next change after that saves everything" {
  set_time_limit(120s)
  tab = open_saved(old_and_march())
  tab.set_storage_full(true)
  tab.click("Add rough")
  expect not tab.is_visible(css(warning))
  for weight in ["1", "2"] {
    tab.type("Weight in carats", weight)
    tab.press_in("Weight in carats", "enter")
    expect tab.has_text(css(warning), "Your changes aren't saved.")
  }

  tab.click("Done")
  wait(1m)
  expect tab.has_text(css(warning), "Save a copy to keep them") and not tab.is_visible("Dismiss")
  expect copied_weights(tab, "Save a copy") == [900, 100, 200]

  tab.set_storage_full(false)
  add_stones(tab, "rough", ["3"])
  expect not tab.is_visible(css(warning))
  tab.reload()
  expect tab.texts(css(".total"))[0] == "4 rough pieces, 15.00 ct"
}

test "once another tab has saved, the warning says to save a copy and reload" {
  set_time_limit(120s)
  (first, second) = (open_saved(old_and_march()), open_tab("/"))
  choose(second, "Old")
  first.set_storage_full(true)
  add_stones(first, "rough", ["1"])
  first.set_storage_full(false)
  delete_parcel(second)
  for weight in ["2", "3"] {
    expect first.has_text(css(warning), "Save a copy and reload")
    add_stones(first, "rough", [weight])
  }

  expect first.has_text(css(warning), "Save a copy and reload")
  expect not second.is_visible(css(warning))
  expect copied_weights(first, "Save a copy") == [900, 100, 200, 300]

  first.reload()
  first.click(css(".parcel-name"))
  expect first.texts(css("[role=menuitemradio]")) == ["March"]
  expect not first.is_visible(css(warning))
}

fn stored_weights(tab: BrowserTab) -> List<Int> {
  shelf = json.try_decode<Shelf>(tab.stored(:unsent, "parcels") else "")
  shelf?.folders.flat_map(folder => weights(folder)) else []
}

// The pieces that a tab has added and not saved, and whether the other tab has saved since.
data Backlog { weights: List<Int> = [], is_overtaken: Bool = false }

test "in any session of two tabs, each piece is saved or in a copy that the warning offers" {
  set_time_limit(240s)
  var rng = random.new(each(1..=4)), is_full = false, saved: List<Int> = [900, 900]
  var backlogs = [Backlog {}, Backlog {}]
  tabs = [open_saved(old_and_march()), open_tab("/")]
  for step in 1..=12 {
    at = rng.below(2)
    if rng.below(3) == 0 { is_full = not is_full }
    for tab in tabs { tab.set_storage_full(is_full) }
    if rng.below(3) == 0 { choose(tabs[at], ["Old", "March"][rng.below(2)]) }
    if rng.below(6) == 0 {
      tabs[at].reload()
      backlogs[at] = Backlog {}
    }

    add_stones(tabs[at], "rough", ["{10 + step}"])
    backlogs[at].weights.push((10 + step) * 100)
    if not is_full and not backlogs[at].is_overtaken {
      saved.append(replace(edit backlogs[at].weights, []))
      backlogs[1 - at].is_overtaken = not backlogs[1 - at].weights.is_empty()
    }

    expect stored_weights(tabs[0]).sorted() == saved.sorted()
    for index, tab in tabs {
      expect tab.is_visible(css(warning)) == not backlogs[index].weights.is_empty()
      expect (tab.count(css(warning), showing: "reload") > 0) == backlogs[index].is_overtaken
    }
  }

  for index, tab in tabs {
    buttons = tab.texts(css("{warning} button"))
    copied = buttons.flat_map(button => copied_weights(tab, button) else [])
    expect backlogs[index].weights.all(weight => copied.has(weight))
  }
}

test "each kind of change brings the warning if it isn't saved" {
  set_time_limit(240s)
  tab = open_saved(old_and_march())
  add_stones(tab, "rough", ["1"])
  tab.set_storage_full(true)
  expect not tab.is_visible(css(warning))
  (steps, offered): (List<Str>, List<Text>) = each(
    (["Remove R1"], ["March"]),
    (["Undo"], ["March"]),
    (["Parcel: March", "Rename…", "Name", "Rename"], ["June"]),
    (["Parcel: March", "New parcel…", "Name", "Start"], ["June"]),
    (["Open a copy"], ["June"]),
    (["Parcel: March", "Delete…", "Delete"], []),
  )
  for step in steps {
    match step {
      "Name" => tab.type(step, "June")
      "Open a copy" => open_copy(tab, `{"id":"x","name":"June","parcel":{}}`)
      else => tab.click(step)
    }
  }

  expect tab.is_visible(css(warning))
  expect tab.texts(css("{warning} button")) == offered.map(name => "Save a copy of “{name}”")
}

// All of the warning is in the window, and none of it is over the thing that's in use.
fn expect_in_sight(tab: BrowserTab, height: Int, in_use: Str) {
  wait(1s)
  box = tab.bounding_box(css(warning))
  expect box.y >= 0.0 and box.y + box.height <= F64(height)
  for other in tab.bounding_boxes(css(in_use)) {
    expect not box.overlaps(other) and other.y + other.height <= F64(height) + 1.0
  }

  // This click fails if something is over the warning, and it mustn't close a form.
  forms = tab.count(css("dialog"))
  expect copied_weights(tab, css("{warning} button")) is not none
  expect tab.count(css("dialog")) == forms
}

test "the warning stays in sight over every form, and however far the page is scrolled" {
  set_time_limit(240s)
  (width, height) = each((1280, 600), (360, 560))
  tab = open_tab("/")
  tab.resize(width, height)
  tab.set_storage_full(true)
  tab.click("Accept the lot of R2 and R3")
  tab.click("See yields and questions")
  expect_in_sight(tab, height, "[role=tablist]")

  forms: List<List<Str>> = [
    ["Change these"],
    ["Stones", "Add polished"],
    ["Pairing", "Make a lot…"],
    [css(".parcel-name"), "Rename…"],
    [css(".parcel-name"), "Delete…"],
    [css("[data-tag=P8]")],
    [css("[data-tag=L1]"), "Change L1…"],
  ]
  for steps in forms {
    for step in steps { tab.click(step) }
    expect_in_sight(tab, height, "dialog, body:not(:has(dialog)) aside h2")
    tab.press("escape")
  }

  expect_in_sight(tab, height, "dialog, body:not(:has(dialog)) aside h2")
}

test "a change that changes nothing doesn't end the warning" {
  set_time_limit(120s)
  tab = open_saved(old_and_march())
  tab.set_storage_full(true)
  add_stones(tab, "rough", ["1"])
  is_overtaken = each(false, true)
  if is_overtaken {
    tab.set_storage_full(false)
    tab.store(:unsent, "parcels", json.encode(Shelf { folders: [] }), is_heard: false)
  }

  choose(tab, "Rename…")
  tab.click("Rename")
  expect tab.has_text(css(warning), "reload") == is_overtaken
  expect copied_weights(tab, "Save a copy of “March”") == [900, 100]
}

test "the warning offers each parcel that's unsaved, and an Undo that's saved keeps them both" {
  set_time_limit(120s)
  march = Folder { id: "a", name: "March", parcel: sapphires([900], []) }
  tab = open_saved(json.encode(Shelf { folders: [example_folder("b"), march] }))
  tab.set_storage_full(true)
  add_stones(tab, "rough", ["1.00"])
  choose(tab, "Example from Ratnapura")
  tab.click("Confirm 4 likely pairs")
  expect tab.texts(css("{warning} button"))
    == ["Save a copy of “Example from Ratnapura”", "Save a copy of “March”"]

  tab.set_storage_full(false)
  tab.click("Undo")
  expect not tab.is_visible(css(warning))
  tab.reload()
  choose(tab, "Example from Ratnapura")
  expect tab.is_visible("1 of 8 polished stones confirmed")
  choose(tab, "March")
  expect tab.texts(css(".total"))[0] == "2 rough pieces, 10.00 ct"
}
