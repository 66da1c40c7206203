// Rough that's handed back uncut, from the form to the questions.
import test_tabs { css }
import ../rules/lot { Members }
import ../rules/parcel { Parcel }
import ../rules/samples { hand_back, sapphires }
import ./saved { open_parcel }

with test_tabs

// R1 partly came back and R2 wholly. So did R3 and R4, which are in a lot with R5.
fn some_of_each() -> Parcel {
  var parcel = sapphires([1000, 315, 500, 600, 700], [180, 150, 200])
  parcel.confirm(1, 1) catch _ { panic("the pair is possible") }
  parcel.make_lot(Members { pieces: [3, 4, 5], stones: [2, 3] }) catch _ { panic("so is the lot") }
  for (piece, weight) in [(1, 400), (2, 315), (3, 100), (4, 600)] {
    hand_back(edit parcel, piece, weight) catch _ { panic("there's room") }
  }

  parcel
}

test "Stones gives the weights that were sent, with what was handed back" {
  tab = open_parcel(some_of_each())
  tab.click("Stones")
  expect tab.texts(css(".total"))[0] == "5 rough pieces, 31.15 ct"
  expect tab.texts(css("[data-side=rough] :is(.weight, .handed-back)")) == [
    "14.15 ct handed back", "10.00 ct", "4.00 ct handed back", "3.15 ct", "3.15 ct handed back",
    "5.00 ct", "1.00 ct handed back", "6.00 ct", "6.00 ct handed back", "7.00 ct",
  ]
  expect tab.count(css("[data-side=polished] .handed-back")) == 0
  expect not tab.overflows_horizontally(css(".handed-back", text: "4.00 ct handed back"))
}

test "the tray gives the weights that were sent, and the panels add what was handed back" {
  set_time_limit(120s)
  tab = open_parcel(some_of_each())
  expect tab.attribute(css("[data-tag=R1]"), "aria-label")
    == "R1, 10.00 ct blue sapphire, 30.0% yield"
  expect tab.has_text(css("[data-tag=R2]"), "R2 3.15 ct")
  shown: List<(Text, List<Text>)> = [
    (
      "R1",
      ["R1 · 10.00 ct blue sapphire", "4.00 ct handed back", "30.0% yield, 1.80 ct of 6.00 ct"],
    ),
    ("P1", ["P1 · 1.80 ct blue sapphire", "4.00 ct handed back", "30.0% yield from P1"]),
    ("R2", ["R2 · 3.15 ct blue sapphire", "3.15 ct handed back"]),
    ("L1", ["Lot L1", "7.00 ct handed back", "31.8% yield, 3.50 ct of 11.00 ct"]),
  ]
  for (tag, texts) in shown {
    tab.click(css("[data-tag={tag}]"))
    expect tab.texts(css("aside :is(h2, .handed-back, .figure)")) == texts
  }
}

test "Yields gives both in each row and under Rough out, on the screen and on paper" {
  set_time_limit(120s)
  tab = open_parcel(some_of_each())
  tab.click("Yields")
  tab.set_printing(each(false, true))
  expect tab.texts(css(".stats dd")) == [
    "31.15 ct",
    "5 pieces",
    "14.15 ct handed back uncut",
    "5.30 ct",
    "3 of 3 confirmed",
    "31.2%",
    "5.30 ct from 17.00 ct",
  ]
  expect tab.texts(css(".handed-back, .yield .verdict")) == [
    "4.00 ct handed back",
    "30.0% yield",
    "3.15 ct handed back",
    "Handed back",
    "7.00 ct handed back",
    "31.8% yield",
  ]
  expect tab.screen().contains("R1 10.00 ct")
    and tab.has_text(css(".lot-pieces"), "L1 18.00 ct in all")
  expect tab.is_visible(
    "R3 (5.00 ct, with 1.00 ct handed back), R4 (6.00 ct, with 6.00 ct handed back) and R5 (7.00 ct)"
  )
  expect tab.is_visible("Uncut rough") and not tab.is_visible("Nothing confirmed")
}

test "every step still fits a phone" {
  set_time_limit(120s)
  tab = open_parcel(some_of_each())
  tab.resize(360, 740)
  for step in ["Stones", "Pairing", "Yields"] {
    tab.click(step)
    expect not tab.overflows_horizontally(css("html"))
  }
}
