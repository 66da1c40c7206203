import ./account { fate }
import ./parcel { Parcel }
import ./ranking { rank }
import ./samples { gem, parcel_of }

fn advice_for(parcel: Parcel, number: Int) -> Text { stone_advice(rank(parcel).findings[number]) }

test "the advice for a tie names every origin that's tied, and favors none" {
  expect advice_for(parcel_of([gem(520), gem(500), gem(5000), gem(510)], [gem(200)]), 1)
    == "It could equally be from R1, R2 or R4. The numbers can't decide, so go by what you remember, or ask the cutter."
  expect advice_for(parcel_of([gem(300)], [gem(151), gem(150)]), 2)
    .starts_with("It could equally be from R1 or a piece that isn't listed. ")
}

test "the advice for any other stone leaves the decision to the digger" {
  parcel =
    parcel_of([gem(5000, kind: :spinel), gem(500)], [gem(200), gem(490), gem(100, kind: :topaz)])
  expect [1, 2, 3].map(number => advice_for(parcel, number)) == [
    "Looking at the whole parcel, R2 fits best. Confirm it if that agrees with what you remember.",
    "It could be from a piece below, but the parcel makes more sense if it isn't. Check both lists for a slip, or ask the cutter.",
    "No rough piece on your list looks like its origin. Check both lists for a slip, or ask the cutter.",
  ]
  expect advice_for(parcel_of([gem(500)], List.filled(17, gem(200))), 1)
    == "Too many similar stones are waiting for the page to weigh them all together, so these are ranked by this stone's own fit, and a sawn pair may be missed. Confirm the ones you know, and the rest will be compared as a whole."
}

test "a piece with no confirmed stone is described without blame" {
  rough = [gem(500), gem(500, kind: :topaz), gem(510, kind: :topaz), gem(500, kind: :spinel)]
  parcel = parcel_of(rough, [gem(200), gem(200, kind: :topaz)])
  expect [1, 2, 4].map(piece => piece_advice(fate(parcel, rank(parcel), piece)) else "") == [
    "A stone seems to have come back from this piece. Open one to confirm it.",
    "The numbers can't tell whether a stone came back from this piece.",
    "No polished stone looks likely to be from this piece. It may still be with the cutter.",
  ]
}

expect advice_beside_lot
  == "No piece outside a lot looks likely to be its origin. Add it to a lot if it's from one of those pieces, or ask the cutter."
