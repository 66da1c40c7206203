// Each control has to save just the change that it names, even in a tab that's out of date.
import json
import test_tabs { css }
import ./rules/samples { gem, parcel_of, sized }
import ./rules/shelf { Folder, Shelf }
import ./rules/stone { Dimensions }
import ./rules/yields { Band }
import ./testing/saved { open_parcel, save_elsewhere, saved_parcel }
import ./testing/steps { pick }

with test_tabs

// R1 to R3 could each have given P1 to P3, and P4 is too red for any of them to be suggested.
fn look_alikes() -> Parcel {
  parcel_of([gem(500), gem(510), gem(520)], [gem(190), gem(200), gem(210), gem(100, color: :red)])
}

test "the pairing buttons save the stone and the piece that they name" {
  set_time_limit(120s)
  var expected = look_alikes()
  tab = open_parcel(expected)
  pick(tab, "P2")
  for piece in [3, 1] {
    tab.click("Not this one: P2 from R{piece}")
    expected.turn_down(2, piece)
    expect saved_parcel(tab) == expected
  }

  tab.click("Why not the other 2 pieces?")
  tab.click("Reconsider R3")
  expected.reconsider(2, 3)
  expect saved_parcel(tab) == expected

  tab.click("Confirm P2 is from R3")
  expected.confirm(2, 3)
  expect saved_parcel(tab) == expected

  pick(tab, "P4")
  tab.click("Not this one: P4 from R2")
  expected.turn_down(4, 2)
  expect saved_parcel(tab) == expected

  tab.click("Confirm anyway: R3")
  expected.confirm(4, 3)
  expect saved_parcel(tab) == expected

  tab.click("Unpair P4")
  expected.unpair(4)
  expect saved_parcel(tab) == expected

  pick(tab, "P3")
  tab.click("Confirm P3 is from R1")
  expected.confirm(3, 1)
  expect saved_parcel(tab) == expected
}

test "the lists' forms save what was typed, and keep the digger's other decisions" {
  set_time_limit(120s)
  var expected = look_alikes()
  expected.turn_down(2, 1)
  expected.confirm(2, 3)
  expected.confirm(3, 3)
  expected.confirm(1, 2)
  tab = open_parcel(expected)
  tab.click("Stones")

  tab.click("Correct P2")
  tab.type("Weight in carats", "3.10")
  tab.type("Cut", "Cabochon")
  tab.click("Save")
  expected.correct_polished(2, gem(310), :cabochon)
  expect saved_parcel(tab) == expected

  // With P3, this is a hundredth more than R3. Only P2 is unpaired.
  tab.click("Correct P2")
  tab.type("Weight in carats", "3.11")
  tab.click("Save")
  expect saved_parcel(tab) == expected
  tab.click("Unpair P2 and save")
  expected.unpair(2)
  expected.correct_polished(2, gem(311), :cabochon)
  expect saved_parcel(tab) == expected

  tab.click("Correct R3")
  tab.type("Color", "Purple")
  tab.click("Save")
  expected.correct_rough(3, gem(520, color: :purple))
  expect saved_parcel(tab) == expected

  tab.click("Remove P2")
  expected.remove_polished(2)
  expect saved_parcel(tab) == expected

  tab.click("Add polished")
  for (field, text) in [
    ("Weight in carats", "1.5"), ("Kind", "Not sure"), ("Cut", "Pear"), ("Length", "5"),
    ("Width", "7.25"), ("Depth", "4"), ("Note", "Chipped"),
  ] {
    tab.type(field, text)
  }

  tab.click("Done")
  expected.add_polished(
    Stone { ..sized(150, 725, 500, 400), kind: :unknown, note: "Chipped" },
    :pear,
  )
  expect saved_parcel(tab) == expected
}

test "each usual range is saved for its own style of cut" {
  var expected = look_alikes()
  tab = open_parcel(expected)
  tab.click("Yields")
  tab.click("Change these")
  tab.type("Faceted up to, %", "45")
  tab.type("Cabochon from, %", "40")
  tab.click("Save")
  expected.norms = Norms {
    faceted: Band { low: 25, high: 45 },
    cabochon: Band { low: 40, high: 65 },
  }

  expect saved_parcel(tab) == expected
}

// A parcel of one stone, in which each field of the form has an old value or a new one.
fn with_figures(side: Side, is_new: fn(Str) -> Bool) -> Parcel {
  stone = Stone {
    weight: if is_new("Weight in carats") { 300 } else { 200 },
    kind: if is_new("Kind") { :topaz } else { :corundum },
    color: if is_new("Color") { :pink } else { :blue },
    size: Dimensions(if is_new("Length") { 900 } else { 800 }, 600, 400),
    note: if is_new("Note") { "Silk" } else { "" },
  }

  var made = Parcel()
  match side {
    :rough => made.add_rough(stone)
    :polished => made.add_polished(stone, if is_new("Cut") { :pear } else { :oval })
  }

  made
}

test "a correction saves the field that was changed, and keeps another tab's changes to the rest" {
  set_time_limit(120s)
  side = each(Side.rough, Side.polished)
  tab = open_parcel(Parcel())
  for (field, text) in [
    ("Weight in carats", "3"), ("Kind", "Topaz"), ("Color", "Pink"), ("Length", "9"),
    ("Note", "Silk"), ("Cut", "Pear"),
  ] {
    if (side, field) == (:rough, "Cut") { continue }
    save_elsewhere(tab, with_figures(side, _ => false))
    tab.click("Correct {side.tag(1)}")
    tab.type(field, text)
    save_elsewhere(tab, with_figures(side, other => other != field), is_heard: false)
    tab.click("Save")
    expect saved_parcel(tab) == with_figures(side, _ => true)
  }
}

test "changing one usual range keeps another tab's change to the other" {
  var newest = look_alikes()
  tab = open_parcel(newest)
  tab.click("Yields")
  tab.click("Change these")
  (faceted, cabochon) = (Band { low: 20, high: 50 }, Band { low: 20, high: 65 })
  style = each("Faceted", "Cabochon")
  tab.type("{style} from, %", "20")
  newest.norms = if style == "Faceted" { Norms { cabochon } } else { Norms { faceted } }
  save_elsewhere(tab, newest, is_heard: false)
  tab.click("Save")
  expect saved_parcel(tab)?.norms == Norms { faceted, cabochon }
}

const too_late = "That pair is no longer possible, so nothing was changed."

test "a tab that's out of date can't overload a piece, or give a stone a second origin" {
  var newest = parcel_of([gem(500), gem(510)], [gem(200), gem(301)])
  tab = open_parcel(newest)
  (number, piece) = each((2, 1), (1, 2))
  newest.confirm(number, piece)
  save_elsewhere(tab, newest, is_heard: false)
  tab.click("Confirm P1 is from R1")
  expect tab.is_visible(too_late)
  expect saved_parcel(tab) == newest
}

test "if one of the likely pairs is no longer possible, none of them is confirmed" {
  var newest = parcel_of([gem(1000), gem(300)], [gem(110), gem(380)])
  tab = open_parcel(newest)
  newest.remove_polished(2)
  save_elsewhere(tab, newest, is_heard: false)
  tab.click("Confirm 2 likely pairs")
  expect tab.is_visible(too_late)
  expect saved_parcel(tab) == newest
}

test "Undo and Redo in a tab that's out of date don't erase another tab's work" {
  var newest = look_alikes()
  tab = open_parcel(newest)
  tab.click("Confirm P1 is from R2")
  button = each("Undo", "Redo")
  if button == "Redo" { tab.click("Undo") } else { newest.confirm(1, 2) }
  newest.add_rough(gem(900))
  save_elsewhere(tab, newest, is_heard: false)
  tab.click(button)
  expect saved_parcel(tab) == newest
  expect tab.is_visible("Another tab has changed this parcel, so it was left as it is.")
  expect tab.count(css("[data-tag=R4]")) == 1
  expect tab.is_disabled("Undo") and tab.is_disabled("Redo")
}

test "a new stone is announced by the number that it was saved under" {
  var newest = look_alikes()
  tab = open_parcel(newest)
  tab.click("Stones")
  tab.click("Add rough")
  tab.type("Weight in carats", "3")
  newest.add_rough(gem(900))
  save_elsewhere(tab, newest, is_heard: false)
  tab.click("Add R4")
  expect saved_parcel(tab)?.rough.get(5) == gem(300)
  expect tab.texts(css(".notice")) == ["Added R5, 3.00 ct blue sapphire."]
}

test "no control reports a change, or keeps quiet, when its parcel has been deleted" {
  set_time_limit(120s)
  tab = open_parcel(look_alikes())
  steps: List<Str> = each(
    ["Confirm P1 is from R1"],
    ["Stones", "Remove P1"],
    ["Stones", "Correct R1", "Save"],
    ["Stones", "Add polished", "Add P5"],
    ["Yields", "Change these", "Save"],
  )
  for step in steps[..steps.size - 1] { tab.click(step) }
  if tab.count(css("#weight")) > 0 { tab.type("Weight in carats", "3") }

  others =
    json.encode(Shelf { folders: [Folder { id: "b", name: "Other", parcel: look_alikes() }] })
  tab.store(:unsent, "parcels", others, is_heard: false)
  tab.click(steps[steps.size - 1])
  expect tab.stored(:unsent, "parcels") == others
  expect tab.is_visible("Another tab has deleted that parcel, so nothing was changed.")
  expect not tab.screen().contains("Removed") and not tab.screen().contains("Added")
}

test "a stone that another tab has removed isn't said to be one that Undo brings back" {
  var newest = look_alikes()
  tab = open_parcel(newest)
  tab.click("Stones")
  tab.click("Remove R2")
  expect tab.is_visible("Removed R2. Undo brings it back.")

  newest.remove_rough(2)
  newest.remove_rough(1)
  newest.remove_polished(1)
  save_elsewhere(tab, newest, is_heard: false)
  tag = each("R1", "P1")
  tab.click("Remove {tag}")
  expect tab.is_visible("{tag} is no longer on the list.")
  expect not tab.screen().contains("Removed {tag}")
}
