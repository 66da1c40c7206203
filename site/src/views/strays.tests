// A low yield waits for a stone that has no origin on the list, and that could be from its piece.
import test_tabs { BrowserTab, css }
import ../rules/lot { Members }
import ../rules/parcel { Parcel }
import ../rules/samples { gem, parcel_of, sapphires }
import ../rules/stone { Kind, Stone }
import ../testing/saved { open_parcel, save_elsewhere }
import ../testing/shown { report }
import ../testing/steps { pick }

with test_tabs

fn decide(tab: BrowserTab, number: Int, button: Str) {
  pick(tab, "P{number}")
  tab.click(button)
}

// What R1's row on Yields says that it waits for, which its panel has to say too.
fn strays_named(tab: BrowserTab) -> List<Text> {
  tab.click("Yields")
  in_row = tab.texts(css(".yield .strays"))
  pick(tab, "R1")
  expect tab.texts(css("aside .strays")) == in_row.map(text => "{text}.")
  in_row
}

// P1 is confirmed from R1, at 15.0%.
fn low_with(other: Stone) -> Parcel {
  var parcel = parcel_of([gem(1000)], [gem(150), other])
  parcel.confirm(1, 1)
  parcel
}

const rising = "It could still rise"
const below = "Below the usual range"
const waiting: List<Text> = ["15.0% so far", rising, "15.0% so far", "No origin found"]
const asked: List<Text> = ["15.0% yield", below, "15.0%", "No origin found", "Smaller than usual"]

test "a low yield waits for a third stone" {
  var parcel = parcel_of([gem(2000)], [gem(220), gem(200), gem(210)])
  parcel.confirm(1, 1)
  parcel.confirm(2, 1)
  tab = open_parcel(parcel)
  expect report(tab, with_remarks: true)
    == ["21.0% so far", rising, "21.0% so far", "No origin found"]
  expect tab.has_text(css(".questions p"), "I can't find the rough piece for P3 ")
  expect strays_named(tab) == ["Waiting for P3 to be confirmed or turned down"]

  decide(tab, 3, "Confirm anyway: R1")
  expect report(tab, with_remarks: true) == ["31.5% yield", "In the usual range", "31.5%"]
  expect strays_named(tab).is_empty()
}

test "a low yield waits for a half of a very different color, unless that's turned down" {
  tab = open_parcel(low_with(gem(180, color: :yellow)))
  expect report(tab, with_remarks: true) == waiting

  decide(tab, 2, "Not this one: P2 from R1")
  expect report(tab, with_remarks: true) == asked and strays_named(tab).is_empty()

  decide(tab, 2, "Reconsider R1")
  expect report(tab, with_remarks: true) == waiting
}

test "a low yield waits only for a stray that could be confirmed from its piece" {
  set_time_limit(120s)
  (stray, expected) = each(
    (gem(850, color: :yellow), waiting),
    (gem(851, color: :yellow), asked),
    (gem(180, color: :yellow, kind: :spinel), asked),
  )
  expect report(open_parcel(low_with(stray)), with_remarks: true) == expected
}

test "a yield that isn't low doesn't wait" {
  var parcel = low_with(gem(180, color: :yellow))
  parcel.correct_polished(1, gem(250), :oval)
  expect report(open_parcel(parcel), with_remarks: true)
    == ["25.0% yield", "In the usual range", "25.0%", "No origin found"]
}

test "a tied stone is a stray only if its tie includes a piece that isn't listed" {
  set_time_limit(120s)
  var parcel = low_with(gem(180, color: :yellow))
  parcel.add_rough(gem(500, color: :yellow))
  tab = open_parcel(parcel)
  expect tab.texts(css("[data-tag=P2] .verdict")) == ["Likely R2"]
  expect report(tab, with_remarks: true)
    == ["15.0% yield", below, "Likely P2", "15.0%", "Smaller than usual"]

  tie = "More than one answer"
  parcel.add_polished(gem(180, color: :yellow), :oval)
  save_elsewhere(tab, parcel)
  expect report(tab, with_remarks: true)
    == ["15.0% so far", rising, "Uncertain", "15.0% so far", tie, tie]
  expect strays_named(tab) == ["Waiting for P2 and P3 to be confirmed or turned down"]

  parcel.add_rough(gem(500, color: :yellow))
  save_elsewhere(tab, parcel)
  expect report(tab, with_remarks: true)
    == ["15.0% yield", below, "Uncertain", "Uncertain", "15.0%", tie, tie, "Smaller than usual"]
}

test "neither the piece's panel nor its confirmed stone's calls a waiting yield low" {
  tab = open_parcel(low_with(gem(180, color: :yellow)))
  for tag in ["R1", "P1"] {
    tab.click(css("[data-tag={tag}]"))
    expect tab.texts(css(".gauge small")) == ["The usual range is 25–50%"]
  }
}

// These are too many to weigh together.
fn add_crowd(edit parcel: Parcel, kind: Kind) {
  for _ in 0..16 {
    parcel.add_rough(gem(500, kind: kind))
    parcel.add_polished(gem(180, kind: kind), :oval)
  }
}

const crowd_rows: List<Text> = List.filled(16, "Uncertain")
const about_crowd: List<Text> = ["Not yet accounted for", "Many stones alike"]

test "a low yield waits for a third stone that's among too many to weigh" {
  set_time_limit(120s)
  var parcel = sapphires([2000], [220, 200, 210])
  for number in 1..=2 { parcel.confirm(number, 1) }
  add_crowd(edit parcel, :corundum)
  tab = open_parcel(parcel)
  expect report(tab, with_remarks: true)
    == ["21.0% so far", rising] + crowd_rows + ["21.0% so far"] + about_crowd
  expect strays_named(tab)[0].starts_with("Waiting for P3, P4, ")

  tab.click(css("[data-tag=P3]"))
  tab.click("Why not the other piece?")
  tab.click("Confirm anyway: R1")
  expect report(tab, with_remarks: true)
    == ["31.5% yield", "In the usual range"] + crowd_rows + ["31.5%"] + about_crowd
}

test "so does a low lot, unless they're of another mineral" {
  set_time_limit(120s)
  var parcel = sapphires([1000, 1000], [100, 100])
  parcel.make_lot(Members { pieces: [1, 2], stones: [1, 2] })
  (kind, expected): (Kind, List<Text>) = each(
    (:corundum, ["10.0% so far", rising] + crowd_rows + ["10.0% so far"] + about_crowd),
    (
      :spinel,
      ["10.0% yield", below] + crowd_rows + ["10.0%"] + about_crowd + ["Smaller than usual"],
    ),
  )
  add_crowd(edit parcel, kind)
  expect report(open_parcel(parcel), with_remarks: true) == expected
}

test "two low lots and a low piece each wait for one stray, until it's settled for that one" {
  set_time_limit(120s)
  var parcel = sapphires([500, 500, 500, 500, 1000], [60, 60, 50, 50, 150])
  parcel.make_lot(Members { pieces: [1, 2], stones: [1, 2] })
  parcel.make_lot(Members { pieces: [3, 4], stones: [3, 4] })
  parcel.confirm(5, 5)
  parcel.add_polished(gem(200, color: :yellow), :oval)
  tab = open_parcel(parcel)
  (no_origin, smaller) = ("No origin found", "Smaller than usual")
  for_p6 = "Waiting for P6 to be confirmed or turned down"
  expect report(tab) == ["12.0% so far", "10.0% so far", "15.0% so far", "12.3% so far", no_origin]
  expect tab.texts(css(".yield .strays")) == [for_p6, for_p6, for_p6]

  decide(tab, 6, "Not this one: P6 from L1")
  expect report(tab)
    == ["12.0% yield", "10.0% so far", "15.0% so far", "12.3% so far", no_origin, smaller]
  expect tab.texts(css(".yield .strays")) == [for_p6, for_p6]
  expect tab.texts(css(".questions p"))[1].starts_with("L1 ")

  decide(tab, 6, "Add to L2")
  expect report(tab)
    == ["12.0% yield", "30.0% yield", "15.0% yield", "19.0%", smaller, smaller, "A change of color"]
  asked_about = tab.texts(css(".questions p"))
  expect asked_about[0].starts_with("R5 ") and asked_about[1].starts_with("L1 ")
  expect asked_about[2].contains("P6 (2.00 ct yellow sapphire) differs in color")
}
