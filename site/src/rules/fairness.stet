// Proofs that nothing is judged too soon, from the ranking through to the words that are shown.
// None of this runs.
import ./account { fate }
import ./cluster { is_waiting }
import ./lot_account { is_lot_so_far, lot_yield, may_join }
import ./parcel { Parcel }
import ./ranking { Ranking, rank }
import ./remarks { gauge_remark, yield_remark }
import ./standing { has_room_for, is_suggestible }
import ./status { yield_status }
import ./verdict { names }
import ./yields { Level }

// A piece is never called finished or missing while the page suggests it for a stone, or hasn't
// been able to work out whether it should.
pub proof fn nothing_is_final_too_soon(parcel: Parcel, number: Int, piece: Int) {
  require is_waiting(parcel, number) and is_suggestible(parcel, number, piece)
  claim if rank(parcel) returns ranking {
    finding = ranking.findings[number]
    if names(finding.verdict, piece) or not finding.is_weighed_fully {
      if fate(parcel, ranking, piece) returns its_fate {
        if its_fate is :cut(it) { it.is_so_far } else { its_fate != :unmatched }
      }
    }
  }
}

// The cutter isn't held to weight that may be lying on the table. While the page finds no origin
// for a stone that the digger could give to a piece, or hasn't been able to look for one, that
// piece's yield isn't called low.
pub proof fn no_stray_is_overlooked(parcel: Parcel, number: Int, piece: Int) {
  require is_waiting(parcel, number) and has_room_for(parcel, number, piece)
  require not parcel.polished[number].not_from.has(piece)
  claim if rank(parcel) returns ranking {
    if ranking.findings[number].verdict == :unexplained
        or not ranking.findings[number].is_weighed_fully {
      if fate(parcel, ranking, piece) returns its_fate and its_fate is :cut(it) {
        yield_remark(it) != Level.low.label and not gauge_remark(it).starts_with(Level.low.label)
      }
    }
  }
}

// The same holds for a lot that such a stone could be added to.
pub proof fn no_lot_overlooks_a_stray(parcel: Parcel, number: Int, lot: Int) {
  require is_waiting(parcel, number) and parcel.lots.has(lot)
  claim if rank(parcel) returns ranking and may_join(parcel, lot, number) returns true {
    if ranking.findings[number].verdict == :unexplained
        or not ranking.findings[number].is_weighed_fully {
      if lot_yield(parcel, ranking, lot) returns it { yield_remark(it) != Level.low.label }
    }
  }
}

// Nor is a lot called low or high, in the report or on its card, while stones may be missing from
// it.
pub proof fn no_lot_is_judged_too_soon(parcel: Parcel, ranking: Ranking, lot: Int) {
  require parcel.lots.has(lot)
  claim if lot_yield(parcel, ranking, lot) returns it {
    if is_lot_so_far(parcel, ranking, lot) {
      yield_status(it).text.ends_with(" so far")
        and yield_remark(it) == "It could still rise"
        and gauge_remark(it).starts_with("The usual range is ")
    }
  }
}
