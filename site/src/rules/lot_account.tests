import ./account { fate }
import ./example { example_parcel }
import ./lot { LotRefusal, Members }
import ./measures { Weight }
import ./ranking { rank }
import ./remarks { gauge_remark, waiting_note, yield_remark }
import ./samples { as_lot, gem, hand_back, sapphires }
import ./status { piece_status, yield_status }
import ./totals { parcel_yield }
import ./yields { Band }

// L1's badge, its remarks in the report and in its panel, and the parcel's yield.
fn shown(parcel: Parcel) -> List<Text> {
  ranking = rank(parcel)
  it = lot_yield(parcel, ranking, 1)
  [yield_status(it).text, yield_remark(it), gauge_remark(it), parcel_yield(parcel, ranking) else ""]
}

fn strays_named(parcel: Parcel) -> Text? { waiting_note(lot_yield(parcel, rank(parcel), 1)) }

fn so_far(figure: Str) -> List<Text> {
  ["{figure} so far", "It could still rise", "The usual range is 25–50%", "{figure} so far"]
}

const low: List<Text> = [
  "12.0% yield",
  "Below the usual range",
  "Below the usual range of 25–50%",
  "12.0%",
]

test "a lot has the same yield with or without pairs inside it" {
  var parcel = example_parcel()
  parcel.make_lot(Members { pieces: [2, 3], stones: [2, 5] })
  if each(false, true) { parcel.confirm(2, 2) }
  expect shown(parcel)
    == ["37.4% yield", "In the usual range", "In the usual range of 25–50%", "30.4%"]
}

test "a lot with fewer stones than pieces is neither low nor high" {
  expect shown(as_lot(sapphires([500, 500, 500], [150, 150]))) == so_far("20.0%")
  expect shown(as_lot(sapphires([500, 500, 500], [450, 450]))) == so_far("60.0%")
  expect shown(as_lot(sapphires([500, 100], [300, 200])))[..2]
    == ["100.0% yield", "Above the usual range"]
}

test "a lot of both styles has the benefit of both ranges" {
  var parcel = as_lot(sapphires([500, 500], [300, 300]))
  parcel.correct_polished(2, gem(300), :cabochon)
  expect shown(parcel)[2] == "In the usual range of 25–65%"
}

test "a low lot waits for a stray until all of its pieces are turned down" {
  var parcel = as_lot(sapphires([500, 500, 500], [60, 60, 60]))
  expect shown(parcel) == low
  parcel.add_polished(gem(200, color: :yellow), :oval)
  for piece in 1..=3 {
    expect shown(parcel) == so_far("12.0%")
    expect strays_named(parcel) == "Waiting for P4 to be confirmed or turned down"
    parcel.turn_down(4, piece)
  }

  expect shown(parcel) == low and strays_named(parcel) is none
}

test "it doesn't wait for a stone that couldn't be added, or that's likely from another piece" {
  var parcel = as_lot(sapphires([500, 500, 500], [60, 60, 60]))
  parcel.add_polished(gem(501), :oval)
  parcel.add_polished(gem(200, kind: :spinel), :oval)
  parcel.add_rough(gem(500, color: :yellow))
  parcel.add_polished(gem(200, color: :yellow), :oval)
  expect shown(parcel) == low
}

test "a stray that only fits once the lot's other stones have moved is waited for" {
  var parcel = as_lot(sapphires([500, 100], [60, 40]))
  parcel.add_polished(gem(500), :oval)
  expect strays_named(parcel) is not none
  parcel.confirm(1, 1)
  expect strays_named(parcel) is none
}

test "a lot that isn't low doesn't wait" {
  var parcel = as_lot(sapphires([500, 500], [125, 125]))
  parcel.add_polished(gem(200), :oval)
  expect shown(parcel)[0] == "25.0% yield"
}

test "a low lot waits for a stray if the page can't tell whether it could be added" {
  var parcel = as_lot(sapphires(List.filled(12, 500), List.filled(12, 300)))
  parcel.norms.faceted = Band { low: 70, high: 80 }
  parcel.add_polished(gem(300), :oval)
  expect parcel.add_to_lot(1, 13) fails LotRefusal.undecided
  expect shown(parcel)[0] == "60.0% so far"
}

test "a piece outside doesn't wait for a stone that's in a lot" {
  var parcel = sapphires([500, 500, 1000], [180, 180, 150])
  parcel.confirm(3, 3)
  parcel.make_lot(Members { pieces: [1, 2], stones: [1, 2] })
  expect piece_status(fate(parcel, rank(parcel), 3)).text == "15.0% yield"
}

test "a piece that came back whole makes no difference to its lot, even one of two pieces" {
  stones = each([60, 60], [150, 150], [450, 450], [150, 0]).filter_map(it => Weight.of(it))
  var parcel = as_lot(sapphires([500, 500, 900], stones))
  hand_back(edit parcel, 3, 900)
  expect shown(parcel) == shown(as_lot(sapphires([500, 500], stones)))

  var pair = as_lot(sapphires([500, 900], [60]))
  hand_back(edit pair, 2, 900)
  pair.add_polished(gem(441), :oval)
  expect shown(pair) == low
}
