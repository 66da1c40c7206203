// The lots that the page offers, for stones that the numbers can't tell apart.
import ./lot { Members }
import ./parcel { Parcel }
import ./ranking { Ranking }

pub fn offers(parcel: Parcel, ranking: Ranking) -> List<Members> {
  claim every offer in result { parcel.refusal_of(parcel.next_lot, offer) is none }

  tied_pieces(ranking)
    .map(pieces => with_their_stones(parcel, ranking, pieces))
    .sorted_by(offer => offer.pieces.first() else 0)
    .filter(offer => parcel.refusal_of(parcel.next_lot, offer) is none)
}

// Two pieces are in one group if some stone is tied between them, or a chain of stones is.
fn tied_pieces(ranking: Ranking) -> List<Set<Int>> {
  var groups = List<Set<Int>>()
  for _, finding in ranking.findings {
    if finding.verdict is not :uncertain(_) { continue }
    var joined = Set.of(finding.front_runners())
    for group in replace(edit groups, []) {
      if group.has_any(joined) { joined.add_all(group) } else { groups.push(group) }
    }

    groups.push(joined)
  }

  groups
}

// The stones that are tied for these pieces, likely from them or confirmed from them.
fn with_their_stones(parcel: Parcel, ranking: Ranking, pieces: Set<Int>) -> Members {
  stones = parcel.polished.keys().filter(number => {
    if parcel.polished[number].origin is some(piece) { return pieces.has(piece) }
    ranking.findings.get(number) is some(finding)
      and finding.front_runners().any(piece => pieces.has(piece))
  })

  Members { pieces: parcel.rough.keys().filter(piece => pieces.has(piece)), stones }
}
