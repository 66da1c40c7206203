import test_tabs { css }
import ../rules/lot { Members }
import ../rules/samples { as_lot, gem, sapphires }
import ../testing/saved { open_parcel }
import ../testing/shown { badge_of, report }
import ../testing/steps { pick }

with test_tabs

test "the tray keeps a lot together, with a line only for a confirmed pair" {
  var parcel = sapphires([500, 500, 500], [180, 180, 170])
  parcel.make_lot(Members { pieces: [1, 3], stones: [2, 3] })
  parcel.confirm(3, 1)
  tab = open_parcel(parcel)
  expect tab.texts(css(".lot .tile b")) == ["R1", "R3", "P2", "P3"]
  expect tab.texts(css(".lot .verdict")) == ["35.0% yield", "In L1", "In L1", "From L1", "From R1"]
  expect tab.count(css(".lot path")) == 1
  expect tab.attribute(css("[data-link=R1-P3]"), "d") == "M0 0.5 C0.5 0.5 0.5 1.5 1 1.5"
  expect tab.attribute(css("[data-link=R2-P1]"), "d") == "M0 0.5 C0.5 0.5 0.5 0.5 1 0.5"
  expect tab.is_visible("2 of 3 polished stones confirmed")
}

test "a lot's yield shows for it and all that's in it, and a piece has none of its own" {
  var parcel = as_lot(sapphires([500, 500], [60, 280]))
  parcel.confirm(1, 1)
  tab = open_parcel(parcel)
  for tag in ["L1", "R1", "R2", "P1", "P2"] {
    tab.click(css("[data-tag={tag}]"))
    expect tab.texts(css(".figure")) == ["34.0% yield, 3.40 ct of 10.00 ct"]
    expect tab.texts(css(".gauge small")) == ["In the usual range of 25–50%"]
    expect tab.texts(css(".members")) == ["R1 and R2 gave P1 and P2."]
  }
}

test "a low lot's card says that it proves nothing, and one that waits names its stray" {
  var parcel = as_lot(sapphires([500, 500, 500], [60, 60, 60]))
  tab = open_parcel(parcel)
  expect tab.has_text(css(".lot-card"), "Below the usual range")
  expect tab.has_text(css(".lot-card"), "A low one isn't proof that anyone did wrong")

  parcel.add_polished(gem(200, color: :yellow), :oval)
  waiting = open_parcel(parcel)
  waiting.click(css("[data-tag=L1]"))
  expect waiting.texts(css(".lot-card .verdict, .gauge small, .note, .strays")) == [
    "12.0% so far",
    "The usual range is 25–50%",
    "Another stone may belong in this lot, so its yield could rise.",
    "Waiting for P4 to be confirmed or turned down.",
  ]
}

test "breaking up a lot keeps its pairs, and is one step to undo" {
  var parcel = as_lot(sapphires([600, 400], [300, 300, 200, 200]))
  parcel.confirm(1, 1)
  tab = open_parcel(parcel)
  tab.click("Break up L1")
  expect tab.is_visible("1 of 4 polished stones confirmed") and tab.count(css(".lot")) == 0
  tab.click("Undo")
  expect tab.is_visible("4 of 4 polished stones confirmed") and tab.count(css(".lot")) == 1
}

test "a high yield that may still rise is called high for a piece, and not for a lot" {
  set_time_limit(120s)
  var sawn = sapphires([1000], [520, 30])
  sawn.confirm(1, 1)
  (parcel, tag, remark, note) = each(
    (sawn, "R1", "Above the usual range of 25–50%", "be from this piece too"),
    (
      as_lot(sapphires([500, 500, 500], [390, 390])),
      "L1",
      "The usual range is 25–50%",
      "belong in this lot",
    ),
  )
  tab = open_parcel(parcel)
  pick(tab, tag)
  expect badge_of(tab, tag) == "52.0% so far"
  expect tab.texts(css(".gauge small, .note"))
    == [remark, "Another stone may {note}, so its yield could rise."]

  shown = report(tab, with_remarks: true)
  expect shown[..2] == ["52.0% so far", "It could still rise"]
  expect not shown.has("Larger than usual")
}
