import ./lot { Members }
import ./samples { gem, parcel_of }

test "a stone is offered if it weighs just what's left of a piece, and not a hundredth more" {
  var parcel = parcel_of([gem(300)], [gem(120), gem(180), gem(181)])
  parcel.confirm(1, 1)
  expect standing(parcel, 2, 1) == :open
  expect standing(parcel, 3, 1) == :no_room(180)
}

test "a piece that isn't suggested says why" {
  polished = [gem(100), gem(100, color: :red), gem(100), gem(100), gem(100, kind: :topaz)]
  var parcel = parcel_of([gem(900)], polished)
  parcel.turn_down(1, 1)
  expect standing(parcel, 1, 1) == :turned_down
  expect standing(parcel, 2, 1) == :far_color
  expect standing(parcel, 5, 1) == :impossible(:other_kind)
  parcel.confirm(1, 1)
  expect standing(parcel, 3, 1) == :open
  parcel.confirm(3, 1)
  expect standing(parcel, 4, 1) == :third_stone
}

test "a lot's pieces are closed to other stones, and aren't suggested for its own" {
  var parcel = parcel_of([gem(500), gem(100), gem(500)], [gem(200), gem(200)])
  parcel.make_lot(Members { pieces: [1, 2], stones: [1] })
  expect standing(parcel, 2, 1) == :across_lot(1) and standing(parcel, 2, 3) == :open
  expect standing(parcel, 1, 1) == :same_lot and standing(parcel, 1, 2) == :impossible(:too_heavy)
}
