// The weights and the yield of the parcel as a whole. Only confirmed pairs and lots count as yield.
import ./account { fate, may_rise }
import ./counting { is_counted, may_be_cut }
import ./lot_account { is_lot_so_far, lot_yield }
import ./parcel { Parcel }
import ./ranking { Ranking }
import ./weights { weight_handed_back, weight_kept, weight_out, weight_polished }
import ./yields { percent_text, yield_of }

// The paired weights leave out pieces with no confirmed stone, which would make a yield look low.
// They have the pieces that a lot counts, and nothing that was handed back.
pub data Totals {
  out: Int,
  handed_back: Int = 0,
  polished: Int,
  paired_out: Int,
  paired_polished: Int,
  paired_count: Int,
}

pub fn totals(parcel: Parcel) -> Totals {
  claim result.out == parcel.rough.values().sum(piece => Int(piece.weight))
  claim result.paired_out == parcel.rough.keys().sum(piece => {
    is_placed = parcel.confirmed_weight(piece) > 0 or parcel.lot_of_piece(piece) is not none
    if is_placed and may_be_cut(parcel, piece) { parcel.rough[piece].net_weight() } else { 0 }
  })

  (pieces, stones) = (parcel.rough.keys(), parcel.polished.keys())
  paired = stones.filter(number => {
    parcel.polished[number].origin is not none or parcel.lot_of_stone(number) is not none
  })

  Totals {
    out: weight_out(parcel, pieces),
    handed_back: weight_handed_back(parcel, pieces),
    polished: weight_polished(parcel, stones),
    paired_out: weight_kept(parcel, pieces.filter(piece => is_counted(parcel, piece))),
    paired_polished: weight_polished(parcel, paired),
    paired_count: paired.size,
  }
}

// The yield of all the confirmed pairs and lots together, if there are any.
pub fn parcel_yield(parcel: Parcel, ranking: Ranking) -> Text? {
  spec is_unsettled = any piece, _ in parcel.rough {
    parcel.lot_of_piece(piece) is none
      and parcel.confirmed_weight(piece) > 0
      and may_rise(parcel, ranking, piece)
  }

  spec has_unsettled_lot = any lot, _ in parcel.lots { is_lot_so_far(parcel, ranking, lot) }
  claim if result is some(text) {
    text.ends_with(if is_unsettled or has_unsettled_lot { " so far" } else { "%" })
  }

  sums = totals(parcel)
  if sums.paired_out == 0 { return none }
  figure = percent_text(yield_of(sums.paired_polished, sums.paired_out))
  is_partial = parcel.rough.any(
    (piece, _) => fate(parcel, ranking, piece) is :cut(it) and it.is_so_far
  ) or parcel.lots.any((lot, _) => lot_yield(parcel, ranking, lot).is_so_far)
  if is_partial { "{figure} so far" } else { figure }
}
