import test_tabs { BrowserTab, css, open_tab, role }
import ../rules/accusing { is_accusing }
import ../rules/lot { Members }
import ../rules/samples { as_lot, gem, hand_back, parcel_of, sapphires }
import ../rules/stone { Kind }
import ../testing/saved { open_parcel }
import ../testing/shown { report, summary }

with test_tabs

fn open_report() -> BrowserTab {
  tab = open_tab("/")
  tab.click("Confirm 4 likely pairs")
  tab.click("Yields")
  tab
}

test "each stone and each piece has its yield, and the total counts only confirmed pairs" {
  tab = open_report()
  expect tab.texts(css(".stats dd"))
    == ["45.75 ct", "7 pieces", "16.87 ct", "5 of 8 confirmed", "36.9%", "12.05 ct from 32.65 ct"]
  expect tab.texts(css(".back small"))
    == ["37.3% of R1", "19.9% of R4", "17.2% of R4", "50.4% of R5", "13.8% of R6"]
  expect tab.texts(css(".yield .verdict")) == [
    "37.3% yield", "Uncertain", "Uncertain", "37.1% yield", "50.4% yield", "13.8% yield",
    "No stone matched",
  ]
  (usual, below) = ("In the usual range", "Below the usual range")
  expect tab.texts(css(".yield small")) == [usual, usual, usual, below]
}

test "the questions cover what's left over, and can be copied" {
  tab = open_report()
  expect tab.texts(css(".questions h3")) == [
    "No stone matched", "No origin found", "More than one answer", "More than one answer",
    "Smaller than usual", "A change of color",
  ]
  low = "R6 (4.20 ct pink sapphire) came back as P4, at 13.8% of its weight. Cracks, inclusions or cutting for the best color often cost this much. What did you find inside it?"
  expect tab.texts(css(".questions p"))[4] == low
  tab.click("Copy the questions")
  expect (tab.copied() else "").starts_with("Example from Ratnapura\n\n1. I haven't matched ")
  expect (tab.copied() else "").contains("\n\n5. {low}\n\n6. R1")
}

test "a low yield comes with the reminder that it proves nothing, and no screen accuses anyone" {
  tab = open_report()
  expect tab.has_text(css(".about"), "A low one isn't proof that anyone did wrong")
  expect not is_accusing(tab.screen().lower_ascii())
  tab.click("Pairing")
  for tag in ["P4", "R6"] {
    tab.click(css("b", text: tag))
    expect tab.has_text(css("aside"), "Below the usual range")
    expect tab.has_text(css("aside"), "A low one isn't proof that anyone did wrong")
    expect not is_accusing(tab.screen().lower_ascii())
  }
}

test "changing the usual range changes what's asked, and a backward range is refused" {
  tab = open_report()
  tab.click("Change these")
  tab.type("Faceted from, %", "50")
  tab.click("Save")
  expect tab.has_text(role(:alert), "lower one first")
  tab.type("Faceted from, %", "10")
  tab.click("Save")
  expect tab.has_text(css(".norms"), "10–50% for faceted stones and 35–65% for cabochons")
  expect not tab.texts(css(".questions h3")).has("Smaller than usual")
}

test "half of a sawn piece isn't reported as its yield, or the parcel as accounted for" {
  var parcel = parcel_of([gem(1000)], [gem(150), gem(180)])
  parcel.confirm(1, 1)
  tab = open_parcel(parcel)
  tab.click("Yields")
  expect tab.texts(css(".yield .verdict")) == ["15.0% so far"]
  expect tab.texts(css(".report .empty"))
    == ["There's nothing to ask so far. Confirm the rest of the pairs to be sure."]
}

test "half of a sawn piece isn't the parcel's final yield, or called low, on the report" {
  var parcel = parcel_of([gem(1000)], [gem(150), gem(180)])
  parcel.confirm(1, 1)
  tab = open_parcel(parcel)
  tab.click("Yields")
  expect summary(tab, "Yield") + tab.texts(css(".yield small"))
    == ["15.0% so far", "1.50 ct from 10.00 ct", "It could still rise"]
}

test "a printed report keeps the reminder along with the low yield" {
  tab = open_report()
  tab.set_printing(true)
  expect not tab.is_visible("Copy the questions")
  expect tab.is_visible("Below the usual range") and tab.is_visible("Smaller than usual")
  expect tab.has_text(css(".about"), "A low one isn't proof that anyone did wrong")
}

test "a lot has one row in place of its pieces', on the screen and on paper" {
  var parcel = sapphires([1000, 500, 900, 500], [400, 60, 70, 300])
  for (number, piece) in [(1, 1), (2, 4), (4, 3)] { parcel.confirm(number, piece) }
  parcel.make_lot(Members { pieces: [2, 4], stones: [2, 3] })
  tab = open_parcel(parcel)
  tab.click("Yields")
  tab.set_printing(each(false, true))
  expect tab.texts(css(".yield .verdict")) == ["40.0% yield", "13.0% yield", "33.3% yield"]
  expect tab.texts(css(".lot-pieces b, .lot-pieces small, .lot-stones small"))
    == ["L1", "R2 (5.00 ct) and R4 (5.00 ct)", "P2 (0.60 ct) and P3 (0.70 ct)"]
  expect tab.has_text(css(".lot-pieces"), "L1 10.00 ct in all")
  expect tab.has_text(css(".lot-stones"), "1.30 ct in all")
  expect tab.texts(css(".back small")) == ["40.0% of R1", "12.0% of R4", "33.3% of R3"]
  expect summary(tab, "Polished back")[1] == "4 of 4 confirmed"
  expect summary(tab, "Yield") == ["28.6%", "8.30 ct from 29.00 ct"]
  expect tab.texts(css(".questions p")) == [
    "L1 (R2 and R4, 10.00 ct in all) came back as P2 and P3, at 13.0% of its weight. Cracks, inclusions or cutting for the best color often cost this much. What did you find inside them?",
  ]
  expect tab.has_text(css(".about"), "A low one isn't proof that anyone did wrong")
}

test "a lot's row names the stray that it waits for" {
  var parcel = sapphires([500, 500], [60, 60, 200])
  parcel.make_lot(Members { pieces: [1, 2], stones: [1, 2] })
  tab = open_parcel(parcel)
  tab.click("Yields")
  expect tab.texts(css(".yield .verdict, .yield small"))
    == ["12.0% so far", "It could still rise", "Waiting for P3 to be confirmed or turned down"]
}

test "what was handed back is left out of a stone's, a piece's, a lot's and the parcel's yield" {
  var parcel = sapphires([1000, 500, 500], [180, 100, 200])
  parcel.confirm(1, 1)
  parcel.confirm(2, 2)
  parcel.make_lot(Members { pieces: [2, 3], stones: [2, 3] })
  for (piece, weight) in [(1, 400), (2, 100), (3, 150)] { hand_back(edit parcel, piece, weight) }
  tab = open_parcel(parcel)
  for (tag, figure) in [
    ("R1", "30.0% yield, 1.80 ct of 6.00 ct"),
    ("L1", "40.0% yield, 3.00 ct of 7.50 ct"),
  ] {
    tab.click(css("[data-tag={tag}]"))
    expect tab.texts(css(".figure")) == [figure]
  }

  tab.click("Yields")
  expect tab.texts(css(".back small")) == ["30.0% of R1", "25.0% of R2"]
  expect tab.texts(css(".yield .verdict")) == ["30.0% yield", "40.0% yield"]
  expect tab.is_visible("35.6%") and tab.is_visible("4.80 ct from 13.50 ct")
}

test "sorting by yield puts a lot among the pieces, and a piece with no yield last either way" {
  set_time_limit(120s)
  rough = [gem(1000), gem(500), gem(500), gem(315, color: :green, kind: :tourmaline), gem(600)]
  var parcel = parcel_of(rough, [gem(400), gem(150), gem(150), gem(210)])
  parcel.confirm(1, 1)
  parcel.make_lot(Members { pieces: [2, 3], stones: [2, 3] })
  parcel.confirm(4, 5)
  tab = open_parcel(parcel)
  expect report(tab)[..4] == ["40.0% yield", "30.0% yield", "No stone matched", "35.0% yield"]
  tab.click(role(:button, "Yield"))
  expect report(tab)[..4] == ["30.0% yield", "35.0% yield", "40.0% yield", "No stone matched"]
  tab.click(role(:button, "Yield"))
  expect report(tab)[..4] == ["40.0% yield", "35.0% yield", "30.0% yield", "No stone matched"]
}

test "in a lot, a stone's color is compared only with the pieces that could have given it" {
  set_time_limit(120s)
  kind = each(Kind.chrysoberyl, Kind.unknown)
  stones = [gem(180, color: :yellow), gem(180, color: :yellow, kind: :chrysoberyl)]
  tab = open_parcel(as_lot(parcel_of([gem(500), gem(500, color: :yellow, kind: kind)], stones)))
  if kind == :unknown {
    expect report(tab) == ["36.0% yield", "36.0%"]
    return
  }

  expect report(tab) == ["36.0% yield", "36.0%", "A change of color"]
  expect tab.texts(css(".questions p"))[0].starts_with(
    "L1 (R1 and R2, 10.00 ct in all) came back as P1 and P2. P1 (1.80 ct yellow sapphire) differs in color from every piece that could have given it. Cutting"
  )
}
