// What came back from a lot: its yield, whether that's final, and which stones changed color.
import ./confirmed_yield { Yield, awaited_strays }
import ./counting { counted_pieces, is_possible_in_lot, may_be_cut }
import ./doubt { Outcome, is_below_range, outcome_of }
import ./parcel { Parcel }
import ./ranking { Ranking, is_stray }
import ./weights { weight_handed_back, weight_kept, weight_out, weight_polished }
import ./yields { spares_handed_back }

pub fn lot_outcome(parcel: Parcel, lot: Int) -> Outcome {
  claim if counted_pieces(parcel, lot) returns counted
      and weight_polished(parcel, parcel.lots[lot].stones()) returns polished {
    spares_handed_back(
      result.tenths,
      polished,
      weight_out(parcel, counted),
      weight_handed_back(parcel, counted),
    )
  }

  stones = parcel.lots[lot].stones()
  gems = stones.map(number => parcel.polished[number])
  prove if weight_polished(parcel, stones) returns polished {
    gems.sum(gem => Int(gem.stone.weight)) == polished
  }

  outcome_of(parcel.norms, weight_kept(parcel, counted_pieces(parcel, lot)), gems)
}

pub fn is_short_of_stones(parcel: Parcel, lot: Int) -> Bool {
  claim result == has_fewer_stones(parcel, lot)

  parcel.lots[lot].stones().size < counted_pieces(parcel, lot).size
}

// The stone could be added to the lot, or the page can't tell that it couldn't.
pub fn may_join(parcel: Parcel, lot: Int, number: Int) -> Bool {
  members = parcel.lots[lot].members().with_stone(number)
  parcel.refusal_of(lot, members) is none | some(:undecided)
}

// A low yield waits for each stray that may join the lot.
pub spec fn lot_waits_for(parcel: Parcel, ranking: Ranking, lot: Int, number: Int) -> Bool {
  is_below_range(lot_outcome(parcel, lot))
    and parcel.polished.has(number)
    and is_stray(ranking, number)
    and may_join(parcel, lot, number)
}

pub spec fn has_fewer_stones(parcel: Parcel, lot: Int) -> Bool {
  parcel.lots[lot].stones().size
    < parcel.lots[lot].pieces.keys().count(piece => may_be_cut(parcel, piece))
}

pub spec fn is_lot_so_far(parcel: Parcel, ranking: Ranking, lot: Int) -> Bool {
  has_fewer_stones(parcel, lot)
    or any number, _ in parcel.polished { lot_waits_for(parcel, ranking, lot, number) }
}

pub fn lot_yield(parcel: Parcel, ranking: Ranking, lot: Int) -> Yield {
  require parcel.lots.has(lot)
  claim result.source == :lot and result.outcome == lot_outcome(parcel, lot)
  claim result.is_so_far == is_lot_so_far(parcel, ranking, lot)
  claim every number: Int {
    result.strays.has(number) == lot_waits_for(parcel, ranking, lot, number)
  }

  outcome = lot_outcome(parcel, lot)
  strays = awaited_strays(parcel, ranking, outcome, number => may_join(parcel, lot, number))
  is_so_far = is_short_of_stones(parcel, lot) or not strays.is_empty()
  Yield { source: :lot, outcome, is_so_far, strays }
}

// The lot's unpaired stones that differ in color from every piece that could have given them.
pub fn recolored_stones(parcel: Parcel, lot: Int) -> List<Int> {
  pieces = parcel.lots[lot].pieces.keys()
  parcel.lots[lot].stones().filter(number => {
    gem = parcel.polished[number]
    gem.origin is none and not pieces.any(piece => {
      parcel.rough[piece].color == gem.stone.color and is_possible_in_lot(parcel, number, piece)
    })
  })
}
