import ./account { fate }
import ./advice { piece_advice }
import ./links { Link, links }
import ./lot { Members }
import ./ranking { rank }
import ./samples { as_lot, hand_back, sapphires }

fn badges(parcel: Parcel) -> List<Text> {
  ranking = rank(parcel)
  parcel.rough.keys().map(piece => piece_status(fate(parcel, ranking, piece)).text)
    + parcel.polished.keys().map(number => stone_status(parcel, ranking, number).text)
}

test "a lot's pieces and stones are settled, which settles the rest" {
  var parcel = sapphires([500, 500, 500], [180, 180, 180])
  parcel.make_lot(Members { pieces: [1, 2], stones: [1, 2] })
  expect badges(parcel) == ["In L1", "In L1", "Likely P3", "From L1", "From L1", "Likely R3"]
}

test "a stone in a lot isn't paired with the only piece that has room for it" {
  var parcel = as_lot(sapphires([600, 400], [300, 300, 200, 200]))
  parcel.confirm(1, 1)
  expect badges(parcel) == ["In L1", "In L1", "From R1", "From L1", "From L1", "From L1"]
  expect links(parcel, rank(parcel)) == [Link { piece: 1, stone: 1, strength: :confirmed }]
}

test "a piece that came back whole says so, in a lot or out of one" {
  var parcel = sapphires([500, 500, 500, 500], [180])
  parcel.make_lot(Members { pieces: [1, 2], stones: [1] })
  for (piece, weight) in [(1, 500), (2, 100), (3, 500), (4, 499)] {
    hand_back(edit parcel, piece, weight)
  }

  expect badges(parcel) == ["Handed back", "In L1", "Handed back", "No stone matched", "From L1"]
  expect piece_advice(fate(parcel, rank(parcel), 3))
    == "All of this piece came back uncut, so it has no yield and isn't asked about."
}
