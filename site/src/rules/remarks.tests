import ./account { fate }
import ./parcel { Parcel }
import ./ranking { rank }
import ./samples { gem, parcel_of }

fn note_for(parcel: Parcel, piece: Int) -> Text? {
  yield_note(fate(parcel, rank(parcel), piece).own_yield() else panic("it has no yield"))
}

test "a yield has a note if it may rise or is low, and not otherwise" {
  var parcel = parcel_of([gem(1000)], [gem(150), gem(180)])
  parcel.confirm(1, 1)
  expect note_for(parcel, 1) == "Another stone may be from this piece too, so its yield could rise."
  parcel.turn_down(2, 1)
  expect note_for(parcel, 1) == about_yields
  parcel.confirm(2, 1)
  expect note_for(parcel, 1) is none
}
