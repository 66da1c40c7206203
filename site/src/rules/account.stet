// What became of each rough piece.
import ./confirmed_yield { Yield, awaited_strays }
import ./counting { is_counted, may_be_cut }
import ./doubt { Outcome, is_below_range, outcome }
import ./parcel { Parcel }
import ./ranking { Ranking, is_stray }
import ./standing { has_room_for, standing }
import ./stories { gems_with }
import ./verdict { names }

pub type Fate =
  // It has a confirmed stone, and is in no lot.
  | cut(Yield)
  // Some stone is from it in every plausible arrangement, but none is confirmed.
  | awaiting(likely_stones: List<Int>)
  | maybe_unmatched
  | unmatched
  // It counts in the lot's yield, and has none of its own.
  | in_lot(Int)
  // All of it came back uncut, whether or not it's in a lot.
  | handed_back

pub fn Fate.own_yield(self) -> Yield? {
  if self is :cut(it) { it } else { none }
}

// An unpaired stone may be from the piece.
pub spec fn may_give_more(ranking: Ranking, piece: Int) -> Bool {
  any _, finding in ranking.findings { names(finding.verdict, piece) }
}

// A low yield waits for a stray that could be confirmed from its piece, unless that pair was turned
// down.
pub spec fn waits_for(parcel: Parcel, ranking: Ranking, piece: Int, number: Int) -> Bool {
  confirmed_outcome(parcel, piece) is some(it)
    and is_below_range(it)
    and is_stray(ranking, number)
    and has_room_for(parcel, number, piece)
    and not parcel.polished[number].not_from.has(piece)
}

pub spec fn may_rise(parcel: Parcel, ranking: Ranking, piece: Int) -> Bool {
  may_give_more(ranking, piece)
    or any number, _ in parcel.polished { waits_for(parcel, ranking, piece, number) }
}

fn confirmed_outcome(parcel: Parcel, piece: Int) -> Outcome? {
  claim (result is none) == (parcel.confirmed_weight(piece) == 0)

  gems = gems_with(parcel, piece, [])
  if gems.is_empty() { none } else { outcome(parcel.norms, parcel.rough[piece], gems) }
}

pub fn fate(parcel: Parcel, ranking: Ranking, piece: Int) -> Fate {
  spec is_handed_back = parcel.rough.get(piece) is some(it) and it.handed_back == it.weight
  spec is_loose = not is_handed_back and parcel.lot_of_piece(piece) is none
  spec is_cut = is_loose and parcel.confirmed_weight(piece) > 0
  claim (result == :handed_back) == is_handed_back
  claim every lot: Int {
    (result == :in_lot(lot)) == (parcel.lot_of_piece(piece) == lot and may_be_cut(parcel, piece))
  }

  claim (result is :cut(_)) == is_cut
  claim if result is :cut(it) {
    it.source == :piece and it.is_so_far == may_rise(parcel, ranking, piece)
  }

  claim if result is :cut(it) {
    every number: Int {
      it.strays.has(number) == waits_for(parcel, ranking, piece, number)
    }
  }

  claim (result is :unmatched)
    == if is_loose {
      not (is_cut or may_give_more(ranking, piece) or ranking.spoken_for.has(piece))
    } else {
      not is_handed_back and not may_be_cut(parcel, piece)
    }

  if parcel.rough.get(piece) is some(it) and it.is_handed_back_whole() { return :handed_back }
  if parcel.lot_of_piece(piece) is some(lot) {
    return if is_counted(parcel, piece) { :in_lot(lot) } else { :unmatched }
  }

  is_in_running = ranking.findings.any((_, finding) => finding.front_runners().has(piece))
  if confirmed_outcome(parcel, piece) is some(it) {
    strays = awaited_strays(parcel, ranking, it, number => {
      standing(parcel, number, piece) is :open | :far_color | :third_stone
    })

    prove every number: Int {
      strays.has(number) == waits_for(parcel, ranking, piece, number)
    }

    prove if not strays.is_empty() { waits_for(parcel, ranking, piece, strays[0]) }
    is_so_far = is_in_running or not strays.is_empty()
    return :cut(Yield { source: :piece, outcome: it, is_so_far, strays })
  }

  if ranking.spoken_for.has(piece) { return :awaiting(ranking.likely_stones(piece)) }

  if is_in_running { :maybe_unmatched } else { :unmatched }
}
