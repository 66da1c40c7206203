// What became of each rough piece, and of the parcel as a whole. Only confirmed pairs count as
// yield.
import ./doubt { Outcome, outcome }
import ./parcel { Parcel }
import ./ranking { Ranking }
import ./stories { gems_with }

pub type Fate =
  | cut(Outcome)
  // It has a confirmed stone, and an unpaired one may be from it too.
  | cut_so_far(Outcome)
  // Some stone is from it in every plausible arrangement, but none is confirmed.
  | awaiting(likely_stones: List<Int>)
  | maybe_unmatched
  | unmatched

pub fn fate(parcel: Parcel, ranking: Ranking, piece: Int) -> Fate {
  is_in_running = ranking.findings.any((_, finding) => {
    if finding.is_weighed_fully { return finding.front_runners().has(piece) }
    finding.leads.any(lead => lead.piece == piece)
  })

  gems = gems_with(parcel, piece, [])
  if not gems.is_empty() {
    so_far = outcome(parcel.norms, parcel.rough[piece], gems)
    return if is_in_running { :cut_so_far(so_far) } else { :cut(so_far) }
  }

  if ranking.spoken_for.has(piece) { return :awaiting(ranking.likely_stones(piece)) }

  if is_in_running { :maybe_unmatched } else { :unmatched }
}

pub fn Fate.outcome(self) -> Outcome? {
  match self {
    :cut(it) | :cut_so_far(it) => it
    else => none
  }
}

// The paired weights leave out pieces with no confirmed stone, which would make a yield look low.
pub data Totals { out: Int, back: Int, paired_out: Int, paired_back: Int, paired_count: Int }

pub fn totals(parcel: Parcel) -> Totals {
  gems = parcel.polished.values()
  paired = gems.filter(gem => gem.origin is not none)
  cut_pieces = parcel.rough.keys().filter(piece => parcel.weight_back(piece) > 0)
  Totals {
    out: parcel.rough.values().sum(piece => Int(piece.weight)),
    back: gems.sum(gem => Int(gem.stone.weight)),
    paired_out: cut_pieces.sum(piece => Int(parcel.rough[piece].weight)),
    paired_back: paired.sum(gem => Int(gem.stone.weight)),
    paired_count: paired.size,
  }
}
