import ./example { example_parcel }
import ./lot { Members }
import ./ranking { rank }
import ./samples { gem, parcel_of }

test "a sawn piece counts once in the totals, and an unpaired one isn't part of the yield" {
  var parcel = parcel_of([gem(1000), gem(700)], [gem(150), gem(180), gem(40)])
  parcel.confirm(1, 1)
  parcel.confirm(2, 1)
  expect totals(parcel)
    == Totals { out: 1700, polished: 370, paired_out: 1000, paired_polished: 330, paired_count: 2 }
}

test "the smallest confirmed stone counts in the totals" {
  var parcel = parcel_of([gem(3)], [gem(1)])
  parcel.confirm(1, 1)
  expect totals(parcel)
    == Totals { out: 3, polished: 1, paired_out: 3, paired_polished: 1, paired_count: 1 }
}

test "the parcel's yield is final once no confirmed piece may give more" {
  var parcel =
    parcel_of([gem(1000), gem(500, kind: :topaz)], [gem(150), gem(180), gem(200, kind: :topaz)])
  expect parcel_yield(parcel, rank(parcel)) is none
  parcel.confirm(1, 1)
  expect parcel_yield(parcel, rank(parcel)) == "15.0% so far"
  parcel.confirm(2, 1)
  expect parcel_yield(parcel, rank(parcel)) == "33.0%"
}

test "a lot counts once in the totals, with or without pairs inside it" {
  var parcel = example_parcel()
  parcel.make_lot(Members { pieces: [2, 3], stones: [2, 5] })
  if each(false, true) { parcel.confirm(2, 2) }
  expect totals(parcel)
    == Totals { out: 4575, polished: 1687, paired_out: 1415, paired_polished: 430, paired_count: 3 }
}
