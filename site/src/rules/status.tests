import ./account { fate }
import ./links { Link, links }
import ./lot { Members }
import ./ranking { rank }
import ./samples { as_lot, gem, hand_back, parcel_of, sapphires }

fn advice_for(parcel: Parcel, number: Int) -> Text { stone_advice(rank(parcel).findings[number]) }

test "the advice for a tie names every origin that's tied, and favors none" {
  expect advice_for(parcel_of([gem(520), gem(500), gem(5000), gem(510)], [gem(200)]), 1)
    == "It could equally be from R1, R2 or R4. The numbers can't decide, so go by what you remember, or ask the cutter."
  expect advice_for(parcel_of([gem(300)], [gem(151), gem(150)]), 2)
    .starts_with("It could equally be from R1 or a piece that isn't listed. ")
}

test "the advice for any other stone leaves the decision to the digger" {
  parcel =
    parcel_of([gem(5000, kind: :spinel), gem(500)], [gem(200), gem(490), gem(100, kind: :topaz)])
  expect [1, 2, 3].map(number => advice_for(parcel, number)) == [
    "Looking at the whole parcel, R2 fits best. Confirm it if that agrees with what you remember.",
    "It could be from a piece below, but the parcel makes more sense if it isn't. Check both lists for a slip, or ask the cutter.",
    "No rough piece on your list looks like its origin. Check both lists for a slip, or ask the cutter.",
  ]
  expect advice_for(parcel_of([gem(500)], List.filled(17, gem(200))), 1)
    == "Too many similar stones are waiting for the page to weigh them all together, so these are ranked by this stone's own fit, and a sawn pair may be missed. Confirm the ones you know, and the rest will be compared as a whole."
}

test "a piece with no confirmed stone is described without blame" {
  rough = [gem(500), gem(500, kind: :topaz), gem(510, kind: :topaz), gem(500, kind: :spinel)]
  parcel = parcel_of(rough, [gem(200), gem(200, kind: :topaz)])
  expect [1, 2, 4].map(piece => piece_advice(fate(parcel, rank(parcel), piece)) else "") == [
    "A stone seems to have come back from this piece. Open one to confirm it.",
    "The numbers can't tell whether a stone came back from this piece.",
    "No polished stone looks likely to be from this piece. It may still be with the cutter.",
  ]
}

fn note_for(parcel: Parcel, piece: Int) -> Text? {
  yield_note(fate(parcel, rank(parcel), piece).own_yield() else panic("it has no yield"))
}

test "a yield has a note if it may rise or is low, and not otherwise" {
  var parcel = parcel_of([gem(1000)], [gem(150), gem(180)])
  parcel.confirm(1, 1)
  expect note_for(parcel, 1) == "Another stone may be from this piece too, so its yield could rise."
  parcel.turn_down(2, 1)
  expect note_for(parcel, 1) == about_yields
  parcel.confirm(2, 1)
  expect note_for(parcel, 1) is none
}

test "the parcel's yield is final once no confirmed piece may give more" {
  var parcel =
    parcel_of([gem(1000), gem(500, kind: :topaz)], [gem(150), gem(180), gem(200, kind: :topaz)])
  expect parcel_yield(parcel, rank(parcel)) is none
  parcel.confirm(1, 1)
  expect parcel_yield(parcel, rank(parcel)) == "15.0% so far"
  parcel.confirm(2, 1)
  expect parcel_yield(parcel, rank(parcel)) == "33.0%"
}

fn badges(parcel: Parcel) -> List<Text> {
  ranking = rank(parcel)
  parcel.rough.keys().map(piece => piece_status(fate(parcel, ranking, piece)).text)
    + parcel.polished.keys().map(number => stone_status(parcel, ranking, number).text)
}

test "a lot's pieces and stones are settled, which settles the rest" {
  var parcel = sapphires([500, 500, 500], [180, 180, 180])
  parcel.make_lot(Members { pieces: [1, 2], stones: [1, 2] })
  expect badges(parcel) == ["In L1", "In L1", "Likely P3", "From L1", "From L1", "Likely R3"]
}

test "a stone in a lot isn't paired with the only piece that has room for it" {
  var parcel = as_lot(sapphires([600, 400], [300, 300, 200, 200]))
  parcel.confirm(1, 1)
  expect badges(parcel) == ["In L1", "In L1", "From R1", "From L1", "From L1", "From L1"]
  expect links(parcel, rank(parcel)) == [Link { piece: 1, stone: 1, strength: :confirmed }]
}

test "a piece that came back whole says so, in a lot or out of one" {
  var parcel = sapphires([500, 500, 500, 500], [180])
  parcel.make_lot(Members { pieces: [1, 2], stones: [1] })
  for (piece, weight) in [(1, 500), (2, 100), (3, 500), (4, 499)] {
    hand_back(edit parcel, piece, weight)
  }

  expect badges(parcel) == ["Handed back", "In L1", "Handed back", "No stone matched", "From L1"]
  expect piece_advice(fate(parcel, rank(parcel), 3))
    == "All of this piece came back uncut, so it has no yield and isn't asked about."
}

expect advice_beside_lot
  == "No piece outside a lot looks likely to be its origin. Add it to a lot if it's from one of those pieces, or ask the cutter."
