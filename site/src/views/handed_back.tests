// Rough that's handed back uncut, from the form to the questions.
import test_tabs { BrowserTab, css, open_tab, role }
import ../rules/lot { Members }
import ../rules/parcel { Parcel }
import ../rules/samples { as_lot, hand_back, sapphires }
import ../testing/saved { open_parcel, saved_parcel }
import ../testing/shown { badges, report, summary }
import ../testing/steps { correct_stone, open_copy }

with test_tabs

// R1 partly came back and R2 wholly. So did R3 and R4, which are in a lot with R5.
fn some_of_each() -> Parcel {
  var parcel = sapphires([1000, 315, 500, 600, 700], [180, 150, 200])
  parcel.confirm(1, 1) catch _ { panic("the pair is possible") }
  parcel.make_lot(Members { pieces: [3, 4, 5], stones: [2, 3] }) catch _ { panic("so is the lot") }
  for (piece, weight) in [(1, 400), (2, 315), (3, 100), (4, 600)] {
    hand_back(edit parcel, piece, weight) catch _ { panic("there's room") }
  }

  parcel
}

test "Stones gives the weights that were sent, with what was handed back" {
  tab = open_parcel(some_of_each())
  tab.click("Stones")
  expect tab.texts(css(".total"))[0] == "5 rough pieces, 31.15 ct"
  expect tab.texts(css("[data-side=rough] :is(.weight, .handed-back)")) == [
    "14.15 ct handed back", "10.00 ct", "4.00 ct handed back", "3.15 ct", "3.15 ct handed back",
    "5.00 ct", "1.00 ct handed back", "6.00 ct", "6.00 ct handed back", "7.00 ct",
  ]
  expect tab.count(css("[data-side=polished] .handed-back")) == 0
  expect not tab.overflows_horizontally(css(".handed-back", text: "4.00 ct handed back"))
}

test "the tray gives the weights that were sent, and the panels add what was handed back" {
  set_time_limit(120s)
  tab = open_parcel(some_of_each())
  expect tab.attribute(css("[data-tag=R1]"), "aria-label")
    == "R1, 10.00 ct blue sapphire, 30.0% yield"
  expect tab.has_text(css("[data-tag=R2]"), "R2 3.15 ct")
  shown: List<(Text, List<Text>)> = [
    (
      "R1",
      ["R1 · 10.00 ct blue sapphire", "4.00 ct handed back", "30.0% yield, 1.80 ct of 6.00 ct"],
    ),
    ("P1", ["P1 · 1.80 ct blue sapphire", "4.00 ct handed back", "30.0% yield from P1"]),
    ("R2", ["R2 · 3.15 ct blue sapphire", "3.15 ct handed back"]),
    ("L1", ["Lot L1", "7.00 ct handed back", "31.8% yield, 3.50 ct of 11.00 ct"]),
  ]
  for (tag, texts) in shown {
    tab.click(css("[data-tag={tag}]"))
    expect tab.texts(css("aside :is(h2, .handed-back, .figure)")) == texts
  }
}

test "Yields gives both in each row and under Rough out, on the screen and on paper" {
  set_time_limit(120s)
  tab = open_parcel(some_of_each())
  tab.click("Yields")
  tab.set_printing(each(false, true))
  expect tab.texts(css(".stats dd")) == [
    "31.15 ct",
    "5 pieces",
    "14.15 ct handed back uncut",
    "5.30 ct",
    "3 of 3 confirmed",
    "31.2%",
    "5.30 ct from 17.00 ct",
  ]
  expect tab.texts(css(".handed-back, .yield .verdict")) == [
    "4.00 ct handed back",
    "30.0% yield",
    "3.15 ct handed back",
    "Handed back",
    "7.00 ct handed back",
    "31.8% yield",
  ]
  expect tab.screen().contains("R1 10.00 ct")
    and tab.has_text(css(".lot-pieces"), "L1 18.00 ct in all")
  expect tab.is_visible(
    "R3 (5.00 ct, with 1.00 ct handed back), R4 (6.00 ct, with 6.00 ct handed back) and R5 (7.00 ct)"
  )
  expect tab.is_visible("Uncut rough") and not tab.is_visible("Nothing confirmed")
}

test "every step still fits a phone" {
  set_time_limit(120s)
  tab = open_parcel(some_of_each())
  tab.resize(360, 740)
  for step in ["Stones", "Pairing", "Yields"] {
    tab.click(step)
    expect not tab.overflows_horizontally(css("html"))
  }
}

test "on a phone, a lot's row keeps each weight on one line with its unit" {
  set_time_limit(120s)
  var parcel = some_of_each()
  parcel.confirm(2, 3)
  tab = open_parcel(parcel)
  tab.click("Yields")
  row = "tr:has(.lot-pieces)"
  weights = tab.texts(css("{row} .carats"))
  expect weights.size == tab.texts(css(row))[0].split_text(" ct").count(_ => true) - 1
  for width in 320..=420 by 10 {
    tab.resize(width, 740)
    expect tab.bounding_boxes(css("{row} .carats")).all(box => box.height < 25.0)
    expect not tab.overflows_horizontally(css("html"))
  }
}

const field = "Handed back uncut, in carats"

fn low_pair() -> Parcel {
  var parcel = sapphires([1000], [180])
  parcel.confirm(1, 1) catch _ { panic("the pair is possible") }
  parcel
}

const low_report: List<Text> = ["18.0% yield", "18.0%", "Smaller than usual"]

test "only the form that corrects a rough piece has the field" {
  set_time_limit(120s)
  tab = open_parcel(low_pair())
  tab.click("Stones")
  button = each("Correct R1", "Correct P1", "Add rough", "Add polished")
  tab.click(button)
  expect tab.is_visible(field) == (button == "Correct R1")
}

test "a low yield becomes ordinary and keeps its pair, and one Undo takes that back" {
  set_time_limit(120s)
  tab = open_parcel(low_pair())
  expect report(tab) == low_report
  correct_stone(tab, "R1", field, "4.00")
  expect badges(tab) == ["30.0% yield", "From R1"]
  expect report(tab) == ["30.0% yield", "30.0%"]
  expect summary(tab, "Rough out") == ["10.00 ct", "1 piece", "4.00 ct handed back uncut"]
  tab.click("Undo")
  expect report(tab) == low_report
}

test "a yield that's still low is asked about with both weights, until the field is cleared" {
  set_time_limit(120s)
  tab = open_parcel(low_pair())
  correct_stone(tab, "R1", field, "2.00")
  expect report(tab) == ["22.5% yield", "22.5%", "Smaller than usual"]
  expect tab.has_text(
    css(".questions p"),
    "R1 (10.00 ct blue sapphire, with 2.00 ct handed back) came back as P1, at 22.5% of the remaining weight. Cracks",
  )
  correct_stone(tab, "R1", field, each("", "0"))
  expect report(tab) == low_report and saved_parcel(tab) == low_pair()
  expect tab.has_text(
    css(".questions p"),
    "R1 (10.00 ct blue sapphire) came back as P1, at 18.0% of its weight. Cracks",
  )
  expect summary(tab, "Rough out") == ["10.00 ct", "1 piece"]
}

test "the example's R7 isn't asked about if it came back whole, and is if only part did" {
  set_time_limit(120s)
  tab = open_tab("/")
  others: List<Text> = [
    "No origin found",
    "More than one answer",
    "More than one answer",
    "Smaller than usual",
  ]
  correct_stone(tab, "R7", field, "3.15")
  expect report(tab)[6..] == ["Handed back", "13.8%"] + others
  expect summary(tab, "Rough out") == ["45.75 ct", "7 pieces", "3.15 ct handed back uncut"]
  correct_stone(tab, "R7", field, "1.00")
  expect report(tab)[6..] == ["No stone matched", "13.8%", "No stone matched"] + others
  expect tab.texts(css(".questions p"))[0]
    .contains("R7 (3.15 ct green tourmaline, with 1.00 ct handed back).")
}

test "too much, or what isn't a weight, is refused with a reason" {
  set_time_limit(120s)
  tab = open_tab("/")
  for typed in ["3.16", "-1", "1.005", "some"] {
    correct_stone(tab, "R7", field, typed)
    reason = if typed == "3.16" {
      "can't be more than the piece's own weight"
    } else {
      "at most two decimal places"
    }

    expect tab.has_text(role(:alert), reason) and tab.is_focused(field)
    tab.click("Cancel")
    expect tab.is_disabled("Undo") and tab.count(css(".handed-back")) == 0
  }
}

test "it can settle a tie" {
  set_time_limit(120s)
  tab = open_parcel(sapphires([1000, 1000], [350, 140]))
  expect badges(tab)[2..] == ["Uncertain", "Uncertain"]
  correct_stone(tab, "R2", field, "6.00")
  expect badges(tab)[2..] == ["Likely R1", "Likely R2"] and tab.count(css(".offer")) == 0
  tab.click("Confirm 2 likely pairs")
  expect report(tab) == ["35.0% yield", "35.0% yield", "35.0%"]
}

test "a lot is no longer short of a stone once a piece has come back whole" {
  set_time_limit(120s)
  tab = open_parcel(as_lot(sapphires([500, 500, 500], [180, 180])))
  expect report(tab) == ["24.0% so far", "24.0% so far", "Fewer stones than pieces"]
  correct_stone(tab, "R3", field, "5.00")
  expect badges(tab)[..4] == ["36.0% yield", "In L1", "In L1", "Handed back"]
  expect tab.texts(css(".lot .rough b")) == ["R1", "R2", "R3"]
  expect report(tab) == ["36.0% yield", "36.0%"]
  correct_stone(tab, "R3", field, "3.00")
  expect badges(tab)[..4] == ["30.0% so far", "In L1", "In L1", "In L1"]
  expect report(tab) == ["30.0% so far", "30.0% so far", "Fewer stones than pieces"]
}

fn first_row(tab: BrowserTab) -> List<Text> {
  tab.click("Stones")
  tab.texts(css("table :is(.weight, .handed-back)"))
}

test "it outlasts a reload, a second tab, a copy and other corrections" {
  set_time_limit(120s)
  tab = open_parcel(sapphires([1000], []))
  correct_stone(tab, "R1", field, "4.00")
  tab.reload()
  both: List<Text> = ["10.00 ct", "4.00 ct handed back"]
  expect first_row(tab) == both and first_row(open_tab("/")) == both
  tab.click("Save a copy")
  open_copy(tab, tab.downloads()[0].text())
  expect tab.texts(css(".parcel-name")) == ["Trial (copy)"] and first_row(tab) == both
  correct_stone(tab, "R1", "Color", "Pink")
  expect first_row(tab) == both and tab.is_visible("pink sapphire")

  correct_stone(tab, "R1", "Weight in carats", "3.99")
  expect tab.has_text(role(:alert), "can't be more than the piece's own weight")
  tab.click("Cancel")
  expect first_row(tab) == both
  correct_stone(tab, "R1", "Weight in carats", "9.00")
  expect first_row(tab) == ["9.00 ct", "4.00 ct handed back"]
}

test "it's refused if a confirmed stone would outweigh what's left, until that's unpaired" {
  set_time_limit(120s)
  tab = open_parcel(low_pair())
  correct_stone(tab, "R1", field, "8.21")
  expect tab.has_text(role(:alert), "would be impossible") and saved_parcel(tab) == low_pair()
  tab.click("Unpair R1 and save")
  expect badges(tab) == ["No stone matched", "No origin found"]
}

test "it's refused if a lot's stones would no longer fit" {
  set_time_limit(120s)
  parcel = as_lot(sapphires([500, 500], [300, 300]))
  tab = open_parcel(parcel)
  correct_stone(tab, "R1", field, "2.01")
  expect tab.has_text(role(:alert), "since R1 is in a lot") and saved_parcel(tab) == parcel
}

test "two open forms keep each other's figures, unless together they'd hand back too much" {
  set_time_limit(120s)
  (first, second) = (open_parcel(sapphires([1000], [])), open_tab("/"))
  weight = each("4.00", "3.99")
  for (tab, label, typed) in [(first, field, "4.00"), (second, "Weight in carats", weight)] {
    tab.click("Stones")
    tab.click("Correct R1")
    tab.type(label, typed)
  }

  (early, late) = if each(true, false) { (first, second) } else { (second, first) }
  early.click("Save")
  before = saved_parcel(early)
  late.click("Save")
  if weight == "4.00" {
    expect first_row(early) == ["4.00 ct", "4.00 ct handed back"]
  } else {
    expect late.has_text(role(:alert), "another tab has changed R1")
      and saved_parcel(late) == before
  }
}
