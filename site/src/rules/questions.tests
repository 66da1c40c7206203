import ./account { Totals, totals }
import ./ranking { rank }
import ./samples { gem, parcel_of }
import ./stone { Stone }
import ./wording { is_accusing }

fn asked(parcel: Parcel) -> List<(Topic, Text)> {
  questions(parcel, rank(parcel)).map(question => (question.topic, question.fact))
}

test "there's nothing to ask before stones come back, or when all is ordinary" {
  expect asked(parcel_of([gem(500)], [])).is_empty()
  var parcel = parcel_of([gem(500)], [gem(200)])
  expect asked(parcel).is_empty()
  parcel.confirm(1, 1)
  expect asked(parcel).is_empty()
}

test "a piece and a stone that match nothing are each asked about" {
  expect asked(parcel_of([gem(500)], [gem(200, kind: :topaz)])) == [
    (:unmatched, "I haven't matched a polished stone to R1 (5.00 ct blue sapphire)."),
    (:no_origin, "I can't find the rough piece for P1 (2.00 ct blue topaz)."),
  ]
}

test "when either of two pieces could be the one without a stone, neither is singled out" {
  expect asked(parcel_of([gem(500), gem(510)], [gem(200)])) == [
    (:maybe_unmatched, "I can't yet tell whether a stone came back from R1 or R2."),
    (:which_piece, "P1 (2.00 ct blue sapphire) could be from R1 or R2."),
  ]
}

test "a low yield isn't raised while the other half may be on the table" {
  var parcel = parcel_of([gem(1000)], [gem(150), gem(180)])
  parcel.confirm(1, 1)
  expect asked(parcel).is_empty()
  parcel.remove_polished(2)
  expect asked(parcel)
    == [(:low_yield, "R1 (10.00 ct blue sapphire) came back as P1, at 15.0% of its weight.")]
}

test "a high yield and a new color are asked about once they're confirmed" {
  var parcel = parcel_of([gem(1000, color: :milky)], [gem(600)])
  parcel.confirm(1, 1)
  expect asked(parcel) == [
    (:high_yield, "R1 (10.00 ct geuda) came back as P1, at 60.0% of its weight."),
    (:new_color, "R1 (10.00 ct geuda) came back as P1 (6.00 ct blue sapphire)."),
  ]
}

test "a sawn piece counts once in the totals, and an unpaired one isn't part of the yield" {
  var parcel = parcel_of([gem(1000), gem(700)], [gem(150), gem(180), gem(40)])
  parcel.confirm(1, 1)
  parcel.confirm(2, 1)
  expect totals(parcel)
    == Totals { out: 1700, back: 370, paired_out: 1000, paired_back: 330, paired_count: 2 }
}

test "a crowd of look-alikes gets one question, and no piece is called missing" {
  parcel = parcel_of(List.filled(20, gem(500)) + [gem(5000)], List.filled(20, gem(200)))
  expect asked(parcel).map(it => it.0) == [Topic.maybe_unmatched, :crowded]
}

type Few = List<Stone> where it.size <= 5

test "no parcel gets an accusing question" (rough: Few, polished: Few) {
  var parcel = parcel_of(rough, polished)
  for number in 1..=3 {
    _ = parcel.confirm(number, number) catch _ {}
  }

  for question in questions(parcel, rank(parcel)) {
    expect not is_accusing(question.text()) and question.text().ends_with("?")
  }
}
