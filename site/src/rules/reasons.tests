import ./ranking { rank }
import ./samples { gem, hand_back, parcel_of, sized }
import ./standing { standing }
import ./stone { Color, Kind }

// The reasons on the card for P1's best lead.
fn reasons(parcel: Parcel) -> List<Text> {
  reasons_for(parcel, 1, rank(parcel).findings[1].leads[0])
}

test "a card says how the color and the size compare" {
  expect reasons(parcel_of([gem(500, color: :milky)], [gem(200)]))
    == ["Milky rough can turn blue with heat", "Sizes weren't compared"]
  expect reasons(parcel_of([gem(500, color: :purple)], [sized(200, 800, 600, 400)]))
    == ["The rough was purple, a nearby color", "Sizes weren't compared"]
  rough = sized(500, 800, 700, 600)
  expect reasons(parcel_of([rough], [sized(200, 800, 600, 400)])) == ["Same color", "Fits inside"]
  expect reasons(parcel_of([rough], [sized(200, 801, 600, 400)]))
    == ["Same color", "Fits only if a measurement is a little off"]
}

test "of all kinds and colors, a card speaks of heat only for milky sapphire that changed color" {
  set_time_limit(120s)
  stones = Kind.all.flat_map(kind => Color.all.map(color => gem(200, color: color, kind: kind)))
  for piece in stones {
    for stone in stones {
      parcel = parcel_of([Stone { ..piece, weight: 500 }], [stone])
      if rank(parcel).findings[1].leads.is_empty() { continue }
      is_geuda = piece.color == :milky and [piece.kind, stone.kind].has(:corundum)
      speaks_of_heat = reasons(parcel).any(reason => reason.contains("heat"))
      expect (piece, stone, speaks_of_heat) == (piece, stone, is_geuda and stone.color != :milky)
    }
  }
}

test "other halves that are equally plausible are all named, and the yield counts just the first" {
  parcel = parcel_of([gem(1000)], [gem(200), gem(180), gem(40)])
  expect reasons(parcel)[2..] == ["Sawn in two, with P2 or P3"]
  expect counted_with(parcel, rank(parcel).findings[1].leads[0]) == [2]
}

test "a piece that's as plausibly whole as sawn isn't called sawn" {
  // Whichever stone is left over is as likely to be from R1 as from R2.
  parcel = parcel_of([gem(1000), gem(1000)], [gem(250), gem(250), gem(250)])
  expect reasons(parcel)[2..] == ["Cut whole, or sawn in two with P2 or P3"]
}

test "a confirmed other half is named, and so is a tight fit beside it" {
  half = sized(200, 700, 600, 400)
  var parcel = parcel_of([sized(1000, 1000, 700, 500)], [half, half])
  parcel.confirm(2, 1)
  expect reasons(parcel)[2..] == ["Sawn in two, with P2", "A tight fit beside P2"]
  expect counted_with(parcel, rank(parcel).findings[1].leads[0]) == [2]
}

test "a piece that's tied for a stone is never said to be another's without it" {
  var parcel = parcel_of([gem(1000), gem(1000)], [gem(150), gem(300), gem(300)])
  parcel.turn_down(2, 2)
  parcel.turn_down(3, 1)
  ranking = rank(parcel)
  expect ranking.findings[1].verdict == :uncertain([1, 2]) and ranking.likely_stones(1) == [2]
  expect rival_reason(ranking, 1, 1) is none
}

test "a piece that's too light because of what was handed back says so" {
  var parcel = parcel_of([gem(1000)], [gem(300), gem(301), gem(601)])
  parcel.confirm(1, 1)
  hand_back(edit parcel, 1, 400)
  expect [2, 3].map(it => reason_against(parcel.rough[1], standing(parcel, it, 1)) else "") == [
    "Only 3.00 ct of it is left after its confirmed stones and what was handed back.",
    "Only 6.00 ct of it is left after what was handed back.",
  ]

  parcel.unpair(1)
  hand_back(edit parcel, 1, 1000)
  expect reason_against(parcel.rough[1], standing(parcel, 1, 1)) == "It was handed back uncut."
}
