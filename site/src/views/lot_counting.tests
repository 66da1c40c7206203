// A lot counts only the pieces that have a confirmed stone, or could have given an unpaired one.
import test_tabs { BrowserTab, css }
import ../rules/samples { as_lot, gem, hand_back, parcel_of, sapphires }
import ../testing/saved { open_parcel, save_elsewhere }
import ../testing/shown { badges, report, summary }
import ../testing/steps { pick }

with test_tabs

fn card(tab: BrowserTab) -> List<Text> {
  pick(tab, "L1")
  tab.texts(css(".lot-card :is(.members, .uncounted, .figure)"))
}

const lot_and_pieces = ":is(.lot-name, .lot .rough)"
const unmatched = "No stone matched"

test "a tourmaline among sapphires is asked about, unless it came back whole" {
  set_time_limit(120s)
  rough = [gem(500), gem(900), gem(315, color: :green, kind: :tourmaline)]
  var parcel = as_lot(parcel_of(rough, [gem(180), gem(170), gem(160)]))
  tab = open_parcel(parcel)
  (gave, figure) = ("R1 and R2 gave P1, P2 and P3.", "36.4% yield, 5.10 ct of 14.00 ct")
  expect badges(tab, within: lot_and_pieces) == ["36.4% yield", "In L1", "In L1", unmatched]
  expect card(tab) == [gave, "R3 isn't counted, since no stone is matched to it.", figure]
  expect report(tab) == ["36.4% yield", "36.4%", unmatched]
  expect tab.has_text(css(".questions p"), "a polished stone to R3 (3.15 ct green tourmaline). Is")
  expect tab.texts(css(".uncounted")) == ["R3 isn't counted, since no stone is matched to it."]
  expect summary(tab, "Rough out")[0] == "17.15 ct" and tab.is_visible("5.10 ct from 14.00 ct")

  hand_back(edit parcel, 3, 315)
  save_elsewhere(tab, parcel)
  expect badges(tab, within: lot_and_pieces) == ["36.4% yield", "In L1", "In L1", "Handed back"]
  expect card(tab) == [gave, "R3 isn't counted, since it came back uncut.", figure]
  expect report(tab) == ["36.4% yield", "36.4%"]
  expect tab.is_visible("Every stone is accounted for, and there's nothing to ask.")
}

test "a piece counts only while a stone is unpaired, and it isn't turned down for that stone" {
  set_time_limit(120s)
  var parcel = sapphires([1000, 1000], [200, 200])
  for number in 1..=2 { parcel.confirm(number, 1) }
  tab = open_parcel(as_lot(parcel))
  expect badges(tab, within: lot_and_pieces) == ["40.0% yield", "In L1", unmatched]
  expect report(tab) == ["40.0% yield", "40.0%", unmatched]

  pick(tab, "P2")
  tab.click("Unpair P2")
  expect badges(tab, within: lot_and_pieces) == ["20.0% yield", "In L1", "In L1"]
  expect report(tab) == ["20.0% yield", "20.0%", "Smaller than usual"]

  pick(tab, "P2")
  tab.click("Not this one: P2 from R2")
  expect badges(tab, within: lot_and_pieces) == ["40.0% yield", "In L1", unmatched]
  expect report(tab) == ["40.0% yield", "40.0%", unmatched]
}

test "a piece that's too light for every stone is named as not counted in the lot's question" {
  set_time_limit(120s)
  tab = open_parcel(as_lot(sapphires([500, 100], [300, 200])))
  expect report(tab) == ["100.0% yield", "100.0%", unmatched, "Larger than usual"]
  expect tab.texts(css(".questions p"))[1].starts_with(
    "L1 (R1, 5.00 ct in all) came back as P1 and P2, at 100.0% of its weight, not counting R2, which I haven't matched a stone to. "
  )
}

test "a lot's card and its question give each reason that a piece isn't counted" {
  set_time_limit(120s)
  rough = [gem(500), gem(500), gem(315, color: :green, kind: :tourmaline), gem(400)]
  var parcel = parcel_of(rough, [gem(180)])
  hand_back(edit parcel, 3, 100)
  hand_back(edit parcel, 4, 400)
  tab = open_parcel(as_lot(parcel))
  expect card(tab) == [
    "R1 and R2 gave P1.",
    "R3 isn't counted, since no stone is matched to it.",
    "R4 isn't counted, since it came back uncut.",
    "18.0% yield, 1.80 ct of 10.00 ct",
  ]
  expect tab.texts(css(".lot-card :is(.verdict, .handed-back)"))
    == ["18.0% so far", "5.00 ct handed back"]

  expect report(tab) == ["18.0% so far", "18.0% so far", unmatched, "Fewer stones than pieces"]
  asked = tab.texts(css(".questions p"))
  expect asked[0].starts_with("I haven't matched a polished stone to R3 ")
  expect asked[1].starts_with(
    "L1 (R1 and R2, 10.00 ct in all) came back as P1, which is 1 stone so far from 2 pieces, not counting R3, which I haven't matched a stone to, or R4, which I got back uncut. "
  )
}
