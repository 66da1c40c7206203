import test_tabs { css, open_tab }
import ../rules/samples { gem, parcel_of }
import ../rules/stone { Kind }
import ../testing/saved { open_parcel }

with test_tabs

test "the example's stones each show where they stand" {
  tab = open_tab("/")
  expect tab.texts(css("ul.polished .verdict")) == [
    "Likely R4", "Uncertain", "Likely R1", "From R6", "Uncertain", "Likely R5", "Likely R4",
    "No origin found",
  ]
  expect tab.texts(css("ul.rough .verdict")) == [
    "Likely P3", "Uncertain", "Uncertain", "Likely P1 + P7", "Likely P6", "13.8% yield",
    "No stone matched",
  ]
}

test "a line runs from each piece's row to its stone's, and a tie gets one for each answer" {
  tab = open_tab("/")
  expect tab.count(css(".threads path")) == 9
  expect tab.attribute(css("path[data-tone=confirmed]"), "d") == "M0 5.5 C0.5 5.5 0.5 3.5 1 3.5"
  expect tab.attribute(css("[data-link=R4-P7]"), "data-tone") == "likely"
  expect tab.attribute(css("[data-link=R2-P5]"), "data-tone") == "uncertain"
  expect tab.attribute(css("[data-link=R3-P5]"), "data-tone") == "uncertain"
  tab.click(css("[data-tag=R4]"))
  expect tab.count(css("path.lit")) == 2
}

test "on a phone, the tiles that the picked stone's lines lead to are marked" {
  tab = open_tab("/")
  tab.resize(390, 800)
  expect tab.texts(css(".tile.lit[data-tone=likely] b")) == ["R4"]
  tab.click(css("[data-tag=P2]"))
  tab.click("Back to the tray")
  expect tab.texts(css(".tile.lit b")) == ["R2", "R3"] and tab.count(css("path.lit")) == 2
  tab.click(css("[data-tag=R4]"))
  tab.click("Back to the tray")
  expect tab.texts(css(".tile.lit b")) == ["P1", "P7"]
}

test "a line finds its rows after earlier stones have been removed" {
  var parcel =
    parcel_of([gem(900), gem(500), gem(500, kind: :topaz)], [gem(10), gem(200, kind: :topaz)])
  parcel.remove_rough(1)
  parcel.remove_polished(1)
  expect open_parcel(parcel).attribute(css("[data-link=R3-P2]"), "d")
    == "M0 1.5 C0.5 1.5 0.5 0.5 1 0.5"
}

test "up to thirty lines are all drawn, and beyond that a confirmed or likely one still is" {
  var parcel = parcel_of(List.filled(6, gem(500)), List.filled(5, gem(200)))
  expect open_parcel(parcel).count(css("path[data-tone=uncertain]")) == 30

  for kind in [Kind.topaz, :zircon] {
    parcel.add_rough(gem(500, kind: kind))
    parcel.add_polished(gem(200, kind: kind), :oval)
  }

  parcel.confirm(6, 7)
  tab = open_parcel(parcel)
  expect tab.count(css("path[data-tone=uncertain]")) == 6
  expect tab.attribute(css("[data-link=R7-P6]"), "data-tone") == "confirmed"
  expect tab.attribute(css("[data-link=R8-P7]"), "data-tone") == "likely"
}

test "among many look-alikes, only the picked stone's lines are drawn" {
  crowd = parcel_of(List.filled(20, gem(500)), List.filled(20, gem(200)))
  tab = open_parcel(crowd)
  expect tab.texts(css("ul.polished .verdict")) == List.filled(20, "Uncertain")
  expect tab.count(css(".threads path")) == 20
  expect tab.has_text(css(".advice"), "Too many similar stones")
}

test "among too many to weigh, a piece that may have been sawn isn't called less likely" {
  // The stones are alike, and sixteen of the seventeen are halves of R1 to R8.
  tab = open_parcel(parcel_of(List.filled(8, gem(1000)) + [gem(500)], List.filled(17, gem(200))))
  expect tab.texts(css(".pairing .verdict")) == List.filled(9, "Uncertain")
  expect tab.count(css("path[data-link$=-P1]")) == 9
  expect tab.texts(css(".pairing h3"))[0] == "R9 · 5.00 ct blue sapphire"
}
